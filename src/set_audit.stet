// A set's rules that depend on its study's data, and the check that finds where it breaks them.
import json { Json }
import ./audit { Problem, ProblemKind }
import ./criteria { Criteria }
import ./design { Design, Item }
import ./norms { Norms }
import ./trials { Trial }

// ## The rules

pub spec fn is_sound(design: Design, norms: Norms, criteria: Criteria) -> Bool {
  every list in 0..design.orders.size { is_sound_list(design, list, norms, criteria) }
}

spec fn is_sound_list(design: Design, list: Size, norms: Norms, criteria: Criteria) -> Bool {
  require list < design.orders.size

  order = design.orders[list]
  (every item in order {
    is_sound_trial(design.trial(item, list), design.items[item], norms, criteria)
  })
    and every at in 1..order.size {
      (before, after) = (design.trial(order[at - 1], list), design.trial(order[at], list))
      audit.may_be_neighbors(before, after, norms, criteria.depth)
    }
}

spec fn is_sound_trial(trial: Trial, item: Item, norms: Norms, criteria: Criteria) -> Bool {
  audit.is_sound_pair(trial, norms, criteria.depth)
    and if trial.relation is :unrelated(_) {
      matches_related_primes(trial.prime, item, norms, criteria)
    }
}

spec fn matches_related_primes(control: Str, item: Item, norms: Norms, criteria: Criteria) -> Bool {
  every i in 0..item.primes.size - 1 {
    audit.is_control_for(control, item.primes[i], norms, criteria)
  }
}

// ## The check

// `list` is the number of the list that shows the problem, from 1.
pub data SetProblem { kind: ProblemKind, words: List<Text>, list: Int }
pub SetProblem is Json

pub fn problems(design: Design, norms: Norms, criteria: Criteria) -> List<SetProblem> {
  claim result.is_empty() == is_sound(design, norms, criteria)

  var found = List<SetProblem>()
  for list in 0..design.orders.size {
    found += list_problems(design, list, norms, criteria)
      .map(each => SetProblem { kind: each.kind, words: each.words, list: list + 1 })
  }

  found
}

fn list_problems(design: Design, list: Size, norms: Norms, criteria: Criteria) -> List<Problem> {
  require list < design.orders.size
  claim result.is_empty() == is_sound_list(design, list, norms, criteria)

  trials = design.trials(list)
  var found = List<Problem>()
  for at, item in design.orders[list] {
    found += trial_problems(trials[at], design.items[item], norms, criteria)
    if at > 0 {
      found += audit.neighbor_problems(trials[at - 1], trials[at], norms, criteria.depth)
    }
  }

  found
}

fn trial_problems(trial: Trial, item: Item, norms: Norms, criteria: Criteria) -> List<Problem> {
  claim result.is_empty() == is_sound_trial(trial, item, norms, criteria)

  var found = audit.word_problems(trial, norms)
  if trial.relation is :unrelated(_) { found += mismatches(trial.prime, item, norms, criteria) }
  found + audit.path_problems(trial, norms, criteria.depth)
}

fn mismatches(control: Str, item: Item, norms: Norms, criteria: Criteria) -> List<Problem> {
  claim result.is_empty() == matches_related_primes(control, item, norms, criteria)

  var found = List<Problem>()
  for i in 0..item.primes.size - 1 {
    if not audit.matches(control, item.primes[i], norms, criteria) {
      found.push(Problem { kind: :unmatched_control, words: [control, item.primes[i]] })
    }
  }

  found
}
