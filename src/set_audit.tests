import ./samples { norms_of, set_frequency, to_depth }
import ./set_plan { SetPlan }

const chains: Str = "d0>t0 n0>m0>t0 u0 d1>t1 n1>m1>t1 u1"

// Its lists show d0 and n1, then n0 and u1, and then u0 and d1.
const two_items = Design {
  plan: SetPlan { targets: 2, distances: [1, 2] },
  items: List.filled_by(2, i => Item { target: "t{i}", primes: ["d{i}", "n{i}", "u{i}"] }),
  orders: [[0, 1], [0, 1], [0, 1]],
}

fn report(norms: Norms) -> Text {
  problems(two_items, norms, to_depth(2))
    .map(problem => "{problem.list} {problem.kind} {problem.words.join(" ")}")
    .join("; ")
}

expect report(norms_of(chains)) == ""

test "a pair's problem is reported in the list that shows the pair" {
  expect report(norms_of(chains.replace("d1>", "d1 "))) == "3 no_path_at_distance d1 t1"
  expect report(norms_of("{chains} t1>n1")) == "1 path_too_short t1 n1"
  expect report(norms_of("{chains} t1>x>u1")) == "2 related_control t1 x u1"
}

test "a target and its control word have to be cues" {
  expect report(norms_of(chains, never_asked: "t0 u1")) == "2 never_a_cue u1; 3 never_a_cue t0"
}

test "two words are only neighbors in the lists that show both" {
  expect report(norms_of("{chains} u1>x>n0")) == "2 related_neighbors u1 x n0"
  expect report(norms_of("{chains} u1>x>u0")) == ""
  expect report(norms_of("{chains} t0>x>t1")).count("related_neighbors t0 x t1") == 3
}

test "a control word is reported for each prime of its own item that it doesn't match" {
  var norms = norms_of(chains)
  set_frequency(edit norms, "u0", 11)
  expect report(norms) == ""
  set_frequency(edit norms, "n0", 9.9999)
  expect report(norms) == "3 unmatched_control u0 n0"
  set_frequency(edit norms, "u0", 11.0001)
  expect report(norms) == "3 unmatched_control u0 d0; 3 unmatched_control u0 n0"
}
