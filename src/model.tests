// A slow, plain reading of SPEC.md, to compare the search and the audit with on small studies.
import random { Rng }
import ./audit
import ./criteria { Criteria }
import ./norms { Frequency, Norms }
import ./plan { Indirect, Plan }
import ./list_search
import ./samples { norms_from }
import ./trials { Trial }

pub const word_count = 12
pub const names: List<Text> = ["a", "b", "c", "d", "e", "f", "gg", "hh", "ii", "jj", "kkk", "lll"]
const no_path = 99

pub type Word = Int where 0 <= it < word_count
pub type Few = Int where 0 <= it <= 3
pub type Depth = Int where 1 <= it <= 3

pub data Sample {
  links: List<(Word, Word)>,
  has_rare_responses: [Bool; word_count],  // These make it a cue, but are too few for a link.
  frequencies: [Few; word_count],
  depth: Depth,
  length_tolerance: Few,
  frequency_tolerance_in_halves: Few,
}

fn Sample.is_cue(self, word: Word) -> Bool {
  @has_rare_responses[word] or @links.any(((cue, _)) => cue == word)
}

// Most words are cues, and a few of them are linked, so there's often room for several unrelated
// pairs, but not everywhere. A generated Sample seldom has that.
pub fn roomy_sample(edit rng: Rng) -> Sample {
  var frequencies: [Few; word_count] = [0; word_count], has_rare_responses = [false; word_count]
  for word in 0..word_count {
    frequencies[word] = rng.between(1, 2)
    has_rare_responses[word] = rng.chance(0.9)
  }

  linked = rng.between(4, 9)
  Sample {
    links: List.filled_by(
      rng.between(2, 7),
      _ => (Word(rng.below(linked)), Word(rng.below(linked))),
    ),
    has_rare_responses,
    frequencies,
    depth: rng.between(2, 3),
    length_tolerance: rng.between(1, 2),
    frequency_tolerance_in_halves: rng.below(3),
  }
}

// A control word has the prime that it's matched to, and a distance of 0.
pub data Pair { prime: Word, target: Word, distance: Few, matched_to: Word }

// ## The model

// A path may pass through an unusable word, but a list may not show it.
pub data Model { sample: Sample, unusable: List<Word>, distances: List<List<Int>> }

pub fn Model.new(sample: Sample, unusable: [Word] = []) -> Model {
  var distances = List.filled(word_count, List.filled(word_count, no_path))
  for word in 0..word_count { distances[word][word] = 0 }
  for _ in 0..word_count {
    for edit row in distances {
      for (cue, response) in sample.links { row[response] = min(row[response], row[cue] + 1) }
    }
  }

  Model { sample, unusable, distances }
}

fn Model.are_apart(self, one: Word, other: Word) -> Bool {
  min(@distances[one][other], @distances[other][one]) > @sample.depth
}

fn Model.allows_pair(self, pair: Pair, list: [Pair]) -> Bool {
  Pair { prime, target, distance, matched_to } = pair
  if @unusable.has(prime) or @unusable.has(target) { return false }
  if distance > 0 {
    return @distances[prime][target] == distance <= @distances[target][prime]
  }

  frequencies = @sample.frequencies
  @sample.is_cue(prime)
    and @sample.is_cue(target)
    and @are_apart(prime, target)
    and list.any(other => other.distance > 0 and other.prime == matched_to)
    and (names[prime].size - names[matched_to].size).abs() <= @sample.length_tolerance
    and 2 * (frequencies[prime] - frequencies[matched_to]).abs()
      <= frequencies[matched_to] * @sample.frequency_tolerance_in_halves
}

pub fn Model.allows(self, list: [Pair]) -> Bool {
  var words = List<Word>()
  for pair in list { words.extend([pair.prime, pair.target]) }
  for i, word in words {
    for j, earlier in words[..i] {
      if word == earlier or (i / 2 == j / 2 + 1 and not @are_apart(word, earlier)) { return false }
    }
  }

  list.all(pair => @allows_pair(pair, list))
}

pub fn Model.has_room(self, list: [Pair], distance: Few) -> Bool {
  for prime in 0..word_count {
    for target in 0..word_count {
      for matched_to in 0..if distance == 0 { word_count } else { 1 } {
        pair = Pair { prime, target, distance, matched_to }
        if not @allows_pair(pair, list) { continue }
        if any gap in 0..=list.size { @allows(list[..gap] + [pair] + list[gap..]) } { return true }
      }
    }
  }

  false
}

fn controls_of(list: [Pair], prime: Word) -> Int {
  list.count(pair => pair.distance == 0 and pair.matched_to == prime)
}

// Whether some unrelated pair could give its place to one for a prime that has at least two control
// words fewer.
fn Model.could_share_better(self, list: [Pair]) -> Bool {
  for at, old_pair in list {
    if old_pair.distance > 0 { continue }
    for matched_to in list.filter(pair => pair.distance > 0).map(pair => pair.prime) {
      if controls_of(list, old_pair.matched_to) - controls_of(list, matched_to) < 2 { continue }
      for prime in 0..word_count {
        for target in 0..word_count {
          pair = Pair { prime, target, distance: 0, matched_to }
          if @allows(list[..at] + [pair] + list[at + 1..]) { return true }
        }
      }
    }
  }

  false
}

fn found_at(list: [Pair], distance: Int) -> Int { list.count(pair => pair.distance == distance) }

// Of the distances that have room for a missing pair, returns the one with the smallest share of
// its count, and the longest on a tie. If there's none, returns 0, for an unrelated pair.
pub fn Model.next_turn(self, list: [Pair], wanted: [Few; 4]) -> Few {
  var turn: Few = 0
  for distance in 1..=3 {
    found = found_at(list, distance)
    if found == wanted[distance] or not @has_room(list, distance) { continue }
    if turn == 0 or found * wanted[turn] <= found_at(list, turn) * wanted[distance] {
      turn = distance
    }
  }

  turn
}

// Whether the rest of the list's pairs could have been added in some order that gives each distance
// its turn. If an unrelated pair may have been replaced since, the list doesn't show what happened
// from there on, and list_search.tests watches the draft instead.
fn Model.could_take_turns(self, list: [Pair], wanted: [Few; 4], placed: [Pair] = []) -> Bool {
  turn = @next_turn(placed, wanted)
  if turn == 0 and 2 <= found_at(list, 0) <= list.size - 2 { return true }

  placed.size == list.size or list.any(pair => {
    grown = list.filter(each => each == pair or placed.has(each))
    not placed.has(pair)
      and pair.distance == turn
      and @allows(grown)
      and @could_take_turns(list, wanted, grown)
  })
}

// ## To and from the code's types

pub fn Sample.norms(self) -> Norms {
  norms_from(
    List.filled_by(word_count, word => (names[word], Frequency.units(@frequencies[word]))),
    @links.map(((cue, response)) => (names[cue], names[response])),
    cues: names.filter(name => @is_cue(word_named(name))),
  )
}

pub fn Sample.criteria(self) -> Criteria {
  Criteria {
    depth: @depth,
    length_tolerance: @length_tolerance,
    frequency_tolerance_percent: 50 * @frequency_tolerance_in_halves,
  }
}

fn Pair.trial(self) -> Trial {
  Trial {
    prime: names[@prime],
    target: names[@target],
    relation: if @distance > 0 { :related(@distance) } else { :unrelated(names[@matched_to]) },
  }
}

pub fn word_named(name: Text) -> Word { names.find(name) else panic("the study has no such word") }

pub fn pair_of(trial: Trial) -> Pair {
  Pair {
    prime: word_named(trial.prime),
    target: word_named(trial.target),
    distance: trial.distance() else 0,
    matched_to: if trial.relation is :unrelated(prime) { word_named(prime) } else { 0 },
  }
}

// `wanted` has the number of pairs at each distance.
pub fn plan_for(wanted: [Few; 4], seed: u32) -> Plan {
  Plan {
    unrelated: wanted[0],
    direct: wanted[1],
    indirect: [
      Indirect { distance: 2, count: wanted[2] },
      Indirect { distance: 3, count: wanted[3] },
    ],
    seed,
  }
}

// ## Tests

fn check_list(sample: Sample, wanted: [Few; 4], seed: u32) {
  plan = plan_for(wanted, seed)
  trials = list_search.propose(plan, sample.norms(), sample.criteria())
  (model, list) = (Model(sample), trials.map(pair_of))

  expect model.allows(list)
  expect not model.could_share_better(list)
  expect trials.size + plan.shortfalls(trials).sum(each => each.wanted - each.found) == wanted.sum()
  for distance, count in wanted {
    found = found_at(list, distance)
    expect found == count or (found < count and not model.has_room(list, distance))
  }
}

test "a list keeps the rules, shares out its control words, and is short only if nothing fits" (
  sample: Sample,
  wanted: [Few; 4],
  seed: u32,
) {
  check_list(sample, wanted, seed)
}

test "a list with room for several control words keeps the rules, and shares them out" (seed: u32) {
  var rng = random.new(seed)
  for _ in 0..5 {
    check_list(roomy_sample(edit rng), [3, rng.between(1, 3), rng.below(2), 0], seed)
  }
}

test "a list has all of its related pairs, or else its distances took turns" (
  sample: Sample,
  wanted: [Few; 4],
  seed: u32,
) {
  list = list_search.propose(plan_for(wanted, seed), sample.norms(), sample.criteria()).map(pair_of)
  is_full = every distance in 1..=3 { found_at(list, distance) == wanted[distance] }
  expect is_full or Model(sample).could_take_turns(list, wanted)
}

test "the audit agrees with the model when a pair is slipped into a list" (
  sample: Sample,
  extra: Pair,
  gap: Few,
) {
  (norms, criteria) = (sample.norms(), sample.criteria())
  var list = list_search.propose(Plan { direct: 1, unrelated: 1 }, norms, criteria).map(pair_of)
  list.insert(gap % (list.size + 1), extra)

  trials = list.map(pair => pair.trial())
  expect audit.problems(trials, norms, criteria).is_empty() == Model(sample).allows(list)
}

// The list is drafted before `new_links` are uploaded, so it may have problems already.
test "a trial may be taken out just if that gives the list no new problem" (
  sample: Sample,
  new_links: [(Word, Word); 2],
  new_frequencies: [Few; word_count]?,
  wanted: [Few; 4],
) {
  trials = list_search.propose(plan_for(wanted, 0), sample.norms(), sample.criteria())
  frequencies = new_frequencies else sample.frequencies
  current = Sample { ..sample, links: sample.links + new_links[..each(0, 2)], frequencies }
  (norms, criteria, model) = (current.norms(), current.criteria(), Model(current))
  known = audit.problems(trials, norms, criteria)

  for at in 0..trials.size {
    rest = trials[..at] + trials[at + 1..]
    may_go = audit.obstacle_to_removal(trials, at, norms, criteria) is none
    expect may_go == audit.problems(rest, norms, criteria).all(problem => known.has(problem))
    if model.allows(trials.map(pair_of)) { expect may_go == model.allows(rest.map(pair_of)) }
  }
}
