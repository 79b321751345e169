import ./audit
import ./plan { Indirect }
import ./samples { norms_of, to_depth }

fn pairs(trials: [Trial]) -> List<Text> { trials.map(trial => "{trial.prime} {trial.target}") }

test "the search finds the one way to fill a plan" {
  norms = norms_of("leeuw>tijger>strepen zon>maan tafel wolk")
  plan = Plan {
    direct: 1,
    indirect: [Indirect { distance: 2, count: 1 }],
    unrelated: 1,
    seed: each(0, 1, 2),
  }

  trials = propose(plan, norms, to_depth(2))

  expect trials.size == 3 and audit.problems(trials, norms, to_depth(2)).is_empty()
  expect pairs(trials).has("leeuw strepen") and pairs(trials).has("zon maan")
}

test "two linked pairs share a list only with another trial between them" {
  norms = norms_of("kat>hond>bot>vlees zon wolk")
  expect propose(Plan { direct: 2 }, norms, to_depth(3)).size == 1

  trials = propose(Plan { direct: 2, unrelated: 1 }, norms, to_depth(3))
  expect trials.size == 3 and pairs(trials)[1] == "zon wolk"
}

test "a control word that's just outside a tolerance is left out" {
  var norms = norms_of("kat>hond wolk tafel zon")
  norms.add_usable_word("zon", 11.0001)
  expect pairs(propose(Plan { direct: 1, unrelated: 1 }, norms, to_depth(2))) == ["kat hond"]
}

test "a shortcut in either direction rules out an indirect pair" {
  norms = norms_of(each("a>b>c a>c", "a>b>c>a"))
  expect propose(Plan { indirect: [Indirect { distance: 2, count: 1 }] }, norms, to_depth(2))
    .is_empty()
}

test "control words are spread over the primes, and get a similar target where there is one" {
  norms = norms_of("kat>hond zon>sterren pen mes wolk kapstok olifantje appelboom")
  trials = propose(Plan { direct: 2, unrelated: 2, seed: each(0, 1, 2) }, norms, to_depth(2))

  expect trials.any(trial => trial.relation == :unrelated("kat") and trial.target == "wolk")
  expect trials.any(trial => trial.relation == :unrelated("zon") and trial.target == "kapstok")
}

expect propose(Plan { direct: 1, unrelated: 1 }, norms_of(""), to_depth(2)).is_empty()

test "direct pairs don't use up the chains that indirect pairs need" {
  chains = List.filled_by(20, i => "a{i}>b{i}>c{i} d{i}>e{i}").join(" ")
  plan = Plan { direct: 20, indirect: [Indirect { distance: 2, count: 20 }] }
  expect propose(plan, norms_of(chains), to_depth(2)).size == 40
}
