import random
import ./attempts { Attempt }
import ./audit
import ./model { Few, Model, Sample, pair_of, plan_for, roomy_sample }
import ./norms { Frequency }
import ./plan { Count, Indirect }
import ./samples { norms_from, norms_of, set_frequency, to_depth }

fn pairs(trials: [Trial]) -> List<Text> { trials.map(trial => "{trial.prime} {trial.target}") }

test "the search finds the one way to fill a plan" {
  norms = norms_of("leeuw>tijger>strepen zon>maan tafel wolk")
  plan = Plan {
    direct: 1,
    indirect: [Indirect { distance: 2, count: 1 }],
    unrelated: 1,
    seed: each(0, 1, 2),
  }

  trials = propose(plan, norms, to_depth(2))

  expect trials.size == 3 and audit.problems(trials, norms, to_depth(2)).is_empty()
  expect pairs(trials).has("leeuw strepen") and pairs(trials).has("zon maan")
}

test "two linked pairs share a list only with another trial between them" {
  norms = norms_of("kat>hond>bot>vlees zon wolk")
  expect propose(Plan { direct: 2 }, norms, to_depth(3)).size == 1

  trials = propose(Plan { direct: 2, unrelated: 1 }, norms, to_depth(3))
  expect trials.size == 3 and pairs(trials)[1] == "zon wolk"
}

test "a control word that's just outside a tolerance is left out" {
  var norms = norms_of("kat>hond wolk tafel zon")
  set_frequency(edit norms, "zon", 11.0001)
  expect pairs(propose(Plan { direct: 1, unrelated: 1 }, norms, to_depth(2))) == ["kat hond"]
}

test "a shortcut in either direction rules out an indirect pair" {
  norms = norms_of(each("a>b>c a>c", "a>b>c>a"))
  expect propose(Plan { indirect: [Indirect { distance: 2, count: 1 }] }, norms, to_depth(2))
    .is_empty()
}

test "control words are spread over the primes, and get a similar target where there is one" {
  norms = norms_of("kat>hond zon>sterren pen mes wolk kapstok olifantje appelboom")
  trials = propose(Plan { direct: 2, unrelated: 2, seed: each(0, 1, 2) }, norms, to_depth(2))

  expect trials.any(trial => trial.relation == :unrelated("kat") and trial.target == "wolk")
  expect trials.any(trial => trial.relation == :unrelated("zon") and trial.target == "kapstok")
}

expect propose(Plan { direct: 1, unrelated: 1 }, norms_of(""), to_depth(2)).is_empty()

test "direct pairs don't use up the chains that indirect pairs need" {
  chains = List.filled_by(20, i => "a{i}>b{i}>c{i} d{i}>e{i}").join(" ")
  plan = Plan { direct: 20, indirect: [Indirect { distance: 2, count: 20 }] }
  expect propose(plan, norms_of(chains), to_depth(2)).size == 40
}

// ## The order in which pairs are added

// With either placement, an unrelated pair is only added while no missing related pair fits.
fn check_turns(sample: Sample, wanted: [Few; 4], placement: Placement, seed: u32) {
  (norms, rules) = (sample.norms(), Model(sample))
  pool = Pool.new(norms, sample.criteria())
  var draft = Draft.new(Attempt.new(pool, random.new(seed)))
  var dead_ends = List.filled(4, BitSet.new())
  loop {
    size_before = draft.size()
    add_missing_pairs(edit draft, plan_for(wanted, seed), placement, edit dead_ends)

    for added in draft.list.pairs.sorted_by(pair => pair.number)[size_before..] {
      placed = draft.list.pairs.filter(pair => pair.number < added.number)
      turn = rules.next_turn(placed.map(pair => pair_of(pair.trial)), wanted)
      distance = pair_of(added.trial).distance
      expect distance == turn or (placement is :longest_first and distance > 0)
    }

    if not share_controls(edit draft) { return }
  }
}

test "each pair is added in its turn" (sample: Sample, wanted: [Few; 4], seed: u32) {
  for placement in Placement.all { check_turns(sample, wanted, placement, seed) }
}

test "each pair is added in its turn in a list whose control words have to be shared out" (
  seed: u32,
) {
  var rng = random.new(seed)
  for _ in 0..5 {
    sample = roomy_sample(edit rng)
    wanted: [Few; 4] = [3, rng.between(1, 3), rng.below(2), 0]
    for placement in Placement.all { check_turns(sample, wanted, placement, seed) }
  }
}

// ## A study on one theme

const theme_criteria = Criteria { depth: 2, length_tolerance: 2, frequency_tolerance_percent: 0 }

fn all_alike(_word: Str) -> Frequency { 10 }

// It has 20 direct pairs, p1>t1 to p20>t20, and only a pair of f words can stand next to one.
fn themed_norms(f_words: Size = 800, frequency_of: fn(Str) -> Frequency = all_alike) -> Norms {
  themed = List.filled_by(20, i => ["p{i + 1}", "t{i + 1}"]).flat_map(pair => copy pair[..])
  others = List.filled_by(f_words, j => "f{j + 1}")

  links = themed.chunks(2).map(pair => (pair[0], pair[1]))
    + others.map(word => (word, word.replace("f", "x")))
    + themed.flat_map(word => [(word, "dier"), ("dier", word)])
  norms_from((themed + others).map(word => (word, frequency_of(word))), links, themed + others)
}

fn themed_list(norms: Norms, unrelated: Count, seed: u32) -> List<Trial> {
  trials = propose(Plan { direct: 20, unrelated, seed }, norms, theme_criteria)
  expect audit.problems(trials, norms, theme_criteria).is_empty()
  trials
}

// How many control words each related prime has, from the fewest to the most.
fn shares(trials: [Trial]) -> List<Int> {
  trials
    .filter(trial => trial.relation is :related(_))
    .map(pair => trials.count(trial => trial.relation == :unrelated(pair.prime)))
    .sorted()
}

test "primes that join a list late get their share of its control words" {
  expect shares(themed_list(themed_norms(), 20, u32(each(0..20)))) == List.filled(20, 1)
}

test "primes that join a list late get their share of more control words than there are primes" {
  trials = themed_list(themed_norms(), 50, u32(each(0..20)))
  expect shares(trials) == List.filled(10, 2) + List.filled(10, 3)
}

test "related pairs join a list as soon as unrelated ones make room, and bring their own matches" {
  norms = themed_norms(frequency_of: word => {
    number = word[1..].to_int() else panic("each word is a letter and a number")
    Frequency.units(
      10_000 * match word[0] {
        'p' => 100 + number
        'f' => 101 + number % 20
        else => 10
      }
    )
  })

  expect shares(themed_list(norms, 20, u32(each(0..20)))) == List.filled(20, 1)
}

test "each unrelated pair makes room for another direct one" {
  norms = themed_norms(frequency_of: word => if word.starts_with("t") { 99 } else { 10 })
  seed = u32(each(0..20))
  expect shares(themed_list(norms, 20, seed)) == List.filled(20, 1)

  trials = themed_list(norms, 5, seed)
  expect trials.size == 11
  expect every at, trial in trials { (trial.distance() == 1) == (at % 2 == 0) }
}

test "unrelated pairs don't take the words of direct pairs that fit" {
  trials = themed_list(themed_norms(f_words: 40), 20, u32(each(0..20)))
  expect shares(trials) == List.filled(20, 1)
}
