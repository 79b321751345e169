// Proposes a set for a plan. Like the search for a list, it's greedy: it takes the targets in a
// seeded random order, and adds each one that has primes whose trials fit into a gap of each list.
// It stops when the plan is filled, or when every target has been tried for the next item.
import bitset { BitSet }
import ./attempts { Attempt, Outcome, best_of, max_attempts }
import ./criteria { Criteria }
import ./design { Design, Item, condition_of }
import ./network { Node }
import ./norms { Norms, is_match }
import ./pool { Pool }
import ./sequence { Sequence }
import ./set_controls { Controls }
import ./set_plan { SetPlan }

pub fn propose(
  plan: SetPlan,
  norms: Norms,
  criteria: Criteria,
  attempt_count: Int = max_attempts,
) -> Design {
  require plan.distances.all(distance => distance <= criteria.depth)
  claim result.plan == plan

  pool = Pool.new(norms, criteria)
  controls = Controls.new(pool)
  (items, orders) = best_of(attempt_count, pool, plan.seed, attempt => {
    var draft = Draft.new(plan, controls, attempt)
    while draft.items.size < plan.targets and draft.add_next_item() {}

    Outcome {
      found: (draft.items, draft.lists.map(list => list.pairs.map(pair => pair.item))),
      rank: draft.items.size,
      is_full: draft.items.size == plan.targets,
      searches: draft.attempt.searches,
    }
  })

  Design { plan, items, orders }
}

// ## Items

// An item's target, with its prime for one condition.
data Pair { item: Size, condition: Size }

type Draft {
  plan: SetPlan,
  controls: read Controls,
  attempt: Attempt,
  targets: Deque<Node>,  // The cues that may still be the target of an item.
  lists: List<Sequence<Pair>>,
  items: List<Item> = [],
}

fn Draft.new(take plan: SetPlan, controls: Controls, take attempt: Attempt) -> Draft {
  var targets = attempt.pool.cues.list()
  attempt.rng.shuffle(edit targets)
  lists = List.filled(plan.condition_count(), Sequence<Pair>.new())
  Draft { plan, controls, attempt, targets: Deque.of(targets), lists }
}

// A target is blocked if the free words make items for it, but none that fits into the lists as
// they are. If they make none, they never will.
type Verdict = added | blocked | dead_end

// Returns false if no item fits.
fn Draft.add_next_item(edit self) -> Bool {
  openings = @openings()
  for _ in 0..@targets.size {
    target = @targets.pop_front() else break
    match @try_target(target, openings) {
      :added => return true
      :blocked => @targets.push_back(target)
      :dead_end => {}
    }
  }

  false
}

// Each of an item's trials is in another list, so only its control word ties its primes together.
fn Draft.try_target(edit self, target: Node, openings: [Opening]) -> Verdict {
  if not @attempt.is_free(target) { return :dead_end }
  if not openings.all(opening => @is_open_to(target, opening)) { return :blocked }

  var primes = @free_primes(target)
  if primes.any(choices => choices.is_empty()) { return :dead_end }

  related = @attempt.related_to(target)
  if not @controls.matching_each(primes).iter().any(at => @free_control(at, related) is not none) {
    return :dead_end
  }

  places = openings.map(opening => @narrowed_for(target, opening))
  for condition in 0..primes.size {
    primes[condition].retain(prime => @is_open_to(prime, places[condition]))
  }

  controls = @controls.matching_each(primes).iter().filter_map(at => @free_control(at, related))
  fitting = controls.filter(word => @is_open_to(word, places[primes.size]))
  control = @attempt.rng.choice(fitting) else return :blocked

  chosen = primes.map(choices => @prime_for(control, choices)) + [control]
  @add_item(target, related, chosen, places)
  :added
}

fn Draft.free_control(self, position: Size, near_target: BitSet) -> Node? {
  word = @controls.word_at(position)
  if @attempt.is_free(word) and not near_target.has(word) { word } else { none }
}

// For each distance, the free words that are that far from the target, with no shorter way back.
fn Draft.free_primes(edit self, target: Node) -> List<List<Node>> {
  @attempt.searches += 1
  longest = @plan.distances.max() else panic("a plan has a distance")
  behind = @attempt.rings_behind(target, longest)
  ahead = @attempt.rings_ahead(target, longest - 1)

  var primes = List<List<Node>>(), closer = BitSet.new()
  for distance in 1..=longest {
    for word in ahead[distance - 1] { closer.add(word) }
    if @plan.distances.has(distance) {
      primes.push(behind[distance].filter(word => @attempt.is_free(word) and not closer.has(word)))
    }
  }

  primes
}

fn Draft.prime_for(edit self, control: Node, choices: [Node]) -> Node {
  pool = @attempt.pool
  actual = pool.measures_of(control)
  matching = choices.filter(prime => is_match(actual, pool.measures_of(prime), pool.criteria))
  @attempt.rng.choice(matching)
    else panic("a control word is only chosen if it matches a prime of each condition")
}

fn Draft.add_item(edit self, target: Node, near_target: BitSet, primes: [Node], places: [Opening]) {
  for condition, prime in primes {
    Opening { list, gaps } = @narrowed_for(prime, places[condition])
    gap = @attempt.rng.choice(gaps) else panic("a prime is only chosen if it fits into a gap")

    var related = @attempt.related_to(prime)
    related.add_all(near_target)
    @lists[list].insert(gap, Pair { item: @items.size, condition }, related)
    @attempt.take_word(prime)
  }

  @attempt.take_word(target)
  words = @attempt.pool.norms.lexicon.words
  @items.push(Item { target: words[target], primes: primes.map(prime => words[prime]) })
}

// ## Gaps

// Where one of the next item's trials may go.
data Opening { list: Size, gaps: List<Size> }

// Returns an opening for each condition, with the gaps in which it makes no run too long.
fn Draft.openings(self) -> List<Opening> {
  List
    .filled_by(@lists.size, list => {
      condition = condition_of(@items.size, list, @plan)
      Opening { list, gaps: gaps_for(@lists[list], condition, @plan.max_run) }
    })
    .sorted_by(opening => condition_of(@items.size, opening.list, @plan))
}

fn gaps_for(list: Sequence<Pair>, condition: Size, max_run: Int) -> List<Size> {
  list.gaps_where(gap => {
    var start = gap, end = gap
    while start > 0 and list.pairs[start - 1].condition == condition { start -= 1 }
    while end < list.pairs.size and list.pairs[end].condition == condition { end += 1 }
    end - start < max_run
  })
}

fn Draft.is_open_to(self, word: Node, opening: Opening) -> Bool {
  @lists[opening.list].fits_any(word, opening.gaps)
}

fn Draft.narrowed_for(self, word: Node, opening: Opening) -> Opening {
  Opening { list: opening.list, gaps: @lists[opening.list].narrow(opening.gaps, word) }
}
