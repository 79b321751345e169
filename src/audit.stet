// The rules of a list, and the check that finds where a list breaks them.
import json { Json }
import ./criteria { Criteria, Distance }
import ./norms { Norms, is_match }
import ./spelling
import ./trials { Trial }

// ## The rules

pub spec fn is_sound(trials: [Trial], norms: Norms, criteria: Criteria) -> Bool {
  has_no_repeats(trials)
    and (every trial in trials { is_sound_trial(trial, trials, norms, criteria) })
    and every i in 1..trials.size {
      may_be_neighbors(trials[i - 1], trials[i], norms, criteria.depth)
    }
}

spec fn has_no_repeats(trials: [Trial]) -> Bool {
  every i, trial in trials {
    trial.prime != trial.target and every j in 0..i {
      not shows(trials[j], trial.prime) and not shows(trials[j], trial.target)
    }
  }
}

spec fn shows(trial: Trial, word: Str) -> Bool { trial.prime == word or trial.target == word }

spec fn is_sound_trial(trial: Trial, trials: [Trial], norms: Norms, criteria: Criteria) -> Bool {
  is_sound_pair(trial, norms, criteria.depth)
    and if trial.relation is :unrelated(prime) {
      (any other in trials { other.prime == prime and other.relation is :related(_) })
        and is_control_for(trial.prime, prime, norms, criteria)
    }
}

// All of a pair's rules but matching, which differs in a set.
pub spec fn is_sound_pair(trial: Trial, norms: Norms, depth: Int) -> Bool {
  has_sound_words(trial, norms) and has_sound_paths(trial, norms, depth)
}

spec fn has_sound_words(trial: Trial, norms: Norms) -> Bool {
  norms.frequencies.has(trial.prime)
    and norms.frequencies.has(trial.target)
    and if trial.relation is :unrelated(_) {
      norms.cues.has(trial.prime) and norms.cues.has(trial.target)
    }
}

spec fn has_sound_paths(trial: Trial, norms: Norms, depth: Int) -> Bool {
  match trial.relation {
    :related(distance) => is_at_distance(trial, distance, norms)
    :unrelated(_) => are_unrelated(trial.prime, trial.target, norms, depth)
  }
}

pub spec fn is_at_distance(trial: Trial, distance: Int, norms: Norms) -> Bool {
  norms.reaches(trial.prime, trial.target, distance)
    and are_unrelated(trial.prime, trial.target, norms, distance - 1)
}

spec fn are_unrelated(one: Str, other: Str, norms: Norms, depth: Int) -> Bool {
  not norms.reaches(one, other, depth) and not norms.reaches(other, one, depth)
}

pub spec fn is_control_for(control: Str, prime: Str, norms: Norms, criteria: Criteria) -> Bool {
  (spelling.length(control) - spelling.length(prime)).abs() <= criteria.length_tolerance
    and norms.frequencies.get(control) is some(actual)
    and norms.frequencies.get(prime) is some(ideal)
    and ideal.units * (100 - criteria.frequency_tolerance_percent) <= actual.units * 100
    and actual.units * 100 <= ideal.units * (100 + criteria.frequency_tolerance_percent)
}

pub spec fn may_be_neighbors(first: Trial, second: Trial, norms: Norms, depth: Int) -> Bool {
  are_unrelated(first.prime, second.prime, norms, depth)
    and are_unrelated(first.prime, second.target, norms, depth)
    and are_unrelated(first.target, second.prime, norms, depth)
    and are_unrelated(first.target, second.target, norms, depth)
}

// ## The check

pub type ProblemKind =
  | repeated_word
  | unusable_word
  | path_too_short
  | no_path_at_distance
  | never_a_cue
  | related_control
  | unmatched_control
  | related_neighbors

// If a path is at fault, `words` is that path.
pub data Problem { kind: ProblemKind, words: List<Text> }
pub Problem is Json

spec fn has_real_paths(found: [Problem], norms: Norms) -> Bool {
  every problem in found {
    if problem.kind is :path_too_short | :related_control | :related_neighbors {
      problem.words.size > 0 and every i in 1..problem.words.size {
        norms.lexicon.has_link(problem.words[i - 1], problem.words[i])
      }
    }
  }
}

pub fn problems(trials: [Trial], norms: Norms, criteria: Criteria) -> List<Problem> {
  claim result.is_empty() == is_sound(trials, norms, criteria)
  claim has_real_paths(result, norms)

  var found = repeats(trials)
  for i, trial in trials {
    invariant found.is_empty()
      == (has_no_repeats(trials)
        and (every j in 0..i { is_sound_trial(trials[j], trials, norms, criteria) })
        and every j in 1..i {
          may_be_neighbors(trials[j - 1], trials[j], norms, criteria.depth)
        })

    found += trial_problems(trial, trials, norms, criteria)
    if i > 0 {
      found += neighbor_problems(trials[i - 1], trial, norms, criteria.depth)
    }
  }

  found
}

fn repeats(trials: [Trial]) -> List<Problem> {
  claim result.is_empty() == has_no_repeats(trials)
  claim every problem in result { problem.kind is :repeated_word }

  var found = List<Problem>(), seen = Set<Text>()
  for i, trial in trials {
    invariant every word: Text {
      seen.has(word) == any j in 0..i { shows(trials[j], word) }
    }

    found += unless(seen.add(trial.prime), :repeated_word, [trial.prime])
    found += unless(seen.add(trial.target), :repeated_word, [trial.target])
  }

  found
}

fn trial_problems(
  trial: Trial,
  trials: [Trial],
  norms: Norms,
  criteria: Criteria,
) -> List<Problem> {
  claim result.is_empty() == is_sound_trial(trial, trials, norms, criteria)
  claim has_real_paths(result, norms)

  var found = word_problems(trial, norms)
  if trial.relation is :unrelated(prime) {
    is_matched = trials.any(other => other.prime == prime and other.relation is :related(_))
      and matches(trial.prime, prime, norms, criteria)
    found += unless(is_matched, :unmatched_control, [trial.prime, prime])
  }

  found + path_problems(trial, norms, criteria.depth)
}

pub fn word_problems(trial: Trial, norms: Norms) -> List<Problem> {
  claim result.is_empty() == has_sound_words(trial, norms)
  claim has_real_paths(result, norms)

  is_related = trial.relation is :related(_)
  unless(norms.frequencies.has(trial.prime), :unusable_word, [trial.prime])
    + unless(norms.frequencies.has(trial.target), :unusable_word, [trial.target])
    + unless(is_related or norms.cues.has(trial.prime), :never_a_cue, [trial.prime])
    + unless(is_related or norms.cues.has(trial.target), :never_a_cue, [trial.target])
}

pub fn matches(control: Str, prime: Str, norms: Norms, criteria: Criteria) -> Bool {
  claim result == is_control_for(control, prime, norms, criteria)

  norms.measures(control) is some(actual)
    and norms.measures(prime) is some(ideal)
    and is_match(actual, ideal, criteria)
}

pub fn path_problems(trial: Trial, norms: Norms, depth: Distance) -> List<Problem> {
  claim result.is_empty() == has_sound_paths(trial, norms, depth)
  claim has_real_paths(result, norms)

  match trial.relation {
    :related(distance) => {
      is_reached = norms.shortest_path(trial.prime, trial.target, distance) is not none
      unless(is_reached, :no_path_at_distance, [trial.prime, trial.target])
        + paths_between(trial.prime, trial.target, norms, distance - 1, :path_too_short)
    }
    :unrelated(_) => paths_between(trial.prime, trial.target, norms, depth, :related_control)
  }
}

pub fn neighbor_problems(
  first: Trial,
  second: Trial,
  norms: Norms,
  depth: Distance,
) -> List<Problem> {
  claim result.is_empty() == may_be_neighbors(first, second, norms, depth)
  claim has_real_paths(result, norms)

  paths_between(first.prime, second.prime, norms, depth, :related_neighbors)
    + paths_between(first.prime, second.target, norms, depth, :related_neighbors)
    + paths_between(first.target, second.prime, norms, depth, :related_neighbors)
    + paths_between(first.target, second.target, norms, depth, :related_neighbors)
}

// Returns a problem for each direction in which a path joins the two words.
fn paths_between(
  one: Str,
  other: Str,
  norms: Norms,
  depth: Size,
  kind: ProblemKind,
) -> List<Problem> {
  claim result.is_empty() == are_unrelated(one, other, norms, depth)
  claim has_real_paths(result, norms)

  var found = List<Problem>()
  if norms.shortest_path(one, other, depth) is some(words) { found.push(Problem { kind, words }) }
  if norms.shortest_path(other, one, depth) is some(words) { found.push(Problem { kind, words }) }
  found
}

fn unless(is_fine: Bool, kind: ProblemKind, take words: List<Text>) -> List<Problem> {
  if is_fine { [] } else { [Problem { kind, words }] }
}

// ## Taking a trial out

// A control word is known by the position of its trial.
pub type Obstacle = matched_control(at: Size) | related_neighbors

// What's left without this trial has no new problem. Each other trial that keeps its rules still
// does, and the two that become neighbors may be.
pub spec fn may_be_removed(trials: [Trial], at: Int, norms: Norms, criteria: Criteria) -> Bool {
  if not (0 <= at < trials.size) { return false }

  rest = trials[..at] + trials[at + 1..]
  (every trial in rest {
    if is_sound_trial(trial, trials, norms, criteria) {
      is_sound_trial(trial, rest, norms, criteria)
    }
  })
    and if 0 < at < rest.size {
      may_be_neighbors(rest[at - 1], rest[at], norms, criteria.depth)
    }
}

// Returns why the list would have a new problem without this trial, or none if it wouldn't.
pub fn obstacle_to_removal(
  trials: [Trial],
  at: Size,
  norms: Norms,
  criteria: Criteria,
) -> Obstacle? {
  require at < trials.size
  claim if result is none { may_be_removed(trials, at, norms, criteria) }

  // A list that keeps the rules is never spoiled, and never refused a removal that keeps them.
  claim if is_sound(trials, norms, criteria) {
    (result is none) == is_sound(trials[..at] + trials[at + 1..], norms, criteria)
  }

  Trial { prime, target: _, relation } = trials[at]
  control = trials.find_where(trial => {
    relation is :related(_)
      and trial.relation is :unrelated(matched_to)
      and matched_to == prime
      and matches(trial.prime, prime, norms, criteria)
  })

  if control is some(position) { return :matched_control(position) }
  if not (0 < at < trials.size - 1) { return none }

  links = neighbor_problems(trials[at - 1], trials[at + 1], norms, criteria.depth)
  if links.is_empty() { none } else { :related_neighbors }
}
