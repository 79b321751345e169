// Proposes a list for a plan. Finding the longest list is NP-hard, so this is greedy: it takes the
// words in a seeded random order, and puts each pair into any gap whose neighbors allow it. It
// stops when no missing pair fits into any gap, and no control word can be shared out better.
import bitset { BitSet }
import ./attempts { Outcome, best_of, max_attempts }
import ./criteria { Criteria }
import ./list_controls { Round, share_controls }
import ./list_draft { Draft }
import ./list_related_pairs { DeadEnds, Placement, Turns }
import ./norms { Norms }
import ./plan { Plan }
import ./pool { Pool }
import ./trials { Trial }

pub fn propose(plan: Plan, norms: Norms, criteria: Criteria) -> List<Trial> {
  pool = Pool.new(norms, criteria)
  longest = plan.indirect.map(each => each.distance).max() else 1
  var dead_ends = List.filled(longest + 1, BitSet.new())
  trials = best_attempt(plan, pool, :longest_first, edit dead_ends)
  if has_all_related(plan, trials) { return trials }
  best_attempt(plan, pool, :in_turns, edit dead_ends)
}

fn best_attempt(
  plan: Plan,
  pool: Pool,
  placement: Placement,
  edit dead_ends: DeadEnds,
) -> List<Trial> {
  best_of(max_attempts, pool, plan.seed, attempt => {
    var draft = Draft.new(attempt)
    fill(edit draft, plan, placement, edit dead_ends)

    // A list that has all of its related pairs is better than a longer one that doesn't.
    trials = draft.trials()
    Outcome {
      found: trials,
      rank: (has_all_related(plan, trials), trials.size),
      is_full: trials.size == plan.size(),
      searches: draft.attempt.searches,
    }
  })
}

fn has_all_related(plan: Plan, trials: [Trial]) -> Bool {
  plan.shortfalls(trials).all(each => each.condition is :unrelated)
}

// Sharing frees words and changes gaps, so a missing pair may fit afterward. This ends, since pairs
// are never lost, and each replacement makes the shares more even.
fn fill(edit draft: Draft, plan: Plan, placement: Placement, edit dead_ends: DeadEnds) {
  loop {
    add_missing_pairs(edit draft, plan, placement, edit dead_ends)
    if not share_controls(edit draft) { return }
  }
}

// Each new trial opens two gaps, which may suit a pair that had no place before. So the related
// pairs get their turn again after each unrelated one, and the primes get another round.
fn add_missing_pairs(
  edit draft: Draft,
  plan: Plan,
  placement: Placement,
  edit dead_ends: DeadEnds,
) {
  var turns = Turns.start(edit draft, plan, placement, edit dead_ends)
  turns.add_all_that_fit(edit draft, edit dead_ends)

  loop {
    size_before = draft.size()
    var round = Round.new()
    while draft.found_at(none) < plan.unrelated and round.add_pair(edit draft) {
      turns.add_all_that_fit(edit draft, edit dead_ends)
    }

    if draft.size() == size_before { return }
  }
}
