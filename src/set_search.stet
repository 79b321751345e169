// Proposes a set for a plan. Like the search for a list, it's greedy: it takes the targets in a
// seeded random order, and adds each one that has primes whose trials fit into a gap of each list.
// It stops when the plan is filled, or when every target has been tried for the next item.
import bitset { BitSet }
import random { Rng }
import ./set_controls { Controls }
import ./criteria { Criteria }
import ./design { Design, Item, condition_of }
import ./network { Network, Node, Scratch }
import ./norms { Norms, is_match }
import ./pool { Pool }
import ./list_search { max_attempts, max_searches_before_retry }
import ./set_plan { SetPlan }

pub fn propose(
  plan: SetPlan,
  norms: Norms,
  criteria: Criteria,
  attempts: Int = max_attempts,
) -> Design {
  require plan.distances.all(distance => distance <= criteria.depth)
  claim result.plan == plan

  pool = Pool.new(norms, criteria)
  controls = Controls.new(pool)

  // A seed's set depends on the order of these links, and `norms.backward` has them in another.
  backward = norms.network.reversed()
  var items = List<Item>(), orders = List.filled(plan.condition_count(), List<Size>()), searches = 0
  for attempt in 0..attempts {
    var draft = Draft.new(plan, pool, controls, backward, random.stream(plan.seed, attempt))
    while draft.items.size < plan.targets and draft.add_next_item() {}

    if draft.items.size > items.size {
      items = draft.items
      orders = draft.lists.map(list => list.slots.map(slot => slot.item))
    }

    searches += draft.searches
    if items.size == plan.targets or searches > max_searches_before_retry { break }
  }

  Design { plan, items, orders }
}

// ## Items

type Draft {
  plan: SetPlan,
  pool: read Pool,
  controls: read Controls,
  backward: read Network,
  rng: Rng,
  targets: Deque<Node>,  // The cues that may still be the target of an item.
  is_free: List<Bool>,   // By node: whether it can be shown, and isn't in an item yet.
  lists: List<Sequence>,
  items: List<Item> = [],
  scratch: Scratch = Scratch.new(),
  searches: Int = 0,
}

fn Draft.new(
  take plan: SetPlan,
  pool: Pool,
  controls: Controls,
  backward: Network,
  take rng: Rng,
) -> Draft {
  var targets = pool.cues.list()
  rng.shuffle(edit targets)
  is_free = pool.measures.map(measures => measures is not none)
  lists = List.filled(plan.condition_count(), Sequence {})
  Draft { plan, pool, controls, backward, rng, targets: Deque.of(targets), is_free, lists }
}

// A target is blocked if the free words make items for it, but none that fits into the lists as
// they are. If they make none, they never will.
type Outcome = added | blocked | dead_end

// Returns false if no item fits.
fn Draft.add_next_item(edit self) -> Bool {
  openings = @openings()
  for _ in 0..@targets.size {
    target = @targets.pop_front() else break
    match @try_target(target, openings) {
      :added => return true
      :blocked => @targets.push_back(target)
      :dead_end => {}
    }
  }

  false
}

// Each of an item's trials is in another list, so only its control word ties its primes together.
fn Draft.try_target(edit self, target: Node, openings: [Opening]) -> Outcome {
  if not @is_free[target] { return :dead_end }
  if not openings.all(opening => @fits(target, opening)) { return :blocked }

  var primes = @free_primes(target)
  if primes.any(choices => choices.is_empty()) { return :dead_end }

  related = @related_to(target)
  if not @controls.matching_each(primes).iter().any(at => @free_control(at, related) is not none) {
    return :dead_end
  }

  places = openings.map(opening => @narrowed_for(target, opening))
  for condition in 0..primes.size {
    primes[condition].retain(prime => @fits(prime, places[condition]))
  }

  controls = @controls.matching_each(primes).iter().filter_map(at => @free_control(at, related))
  fitting = controls.filter(word => @fits(word, places[primes.size]))
  control = @rng.choice(fitting) else return :blocked

  chosen = primes.map(choices => @prime_for(control, choices)) + [control]
  @add_item(target, related, chosen, places)
  :added
}

fn Draft.free_control(self, position: Size, near_target: BitSet) -> Node? {
  word = @controls.word_at(position)
  if @is_free[word] and not near_target.has(word) { word } else { none }
}

// For each distance, the free words that are that far from the target, with no shorter way back.
fn Draft.free_primes(edit self, target: Node) -> List<List<Node>> {
  @searches += 1
  longest = @plan.distances.max() else panic("a plan has a distance")
  behind = @backward.rings(target, longest, edit @scratch)
  ahead = @pool.norms.network.rings(target, longest - 1, edit @scratch)

  var primes = List<List<Node>>(), closer = BitSet.new()
  for distance in 1..=longest {
    for word in ahead[distance - 1] { closer.add(word) }
    if @plan.distances.has(distance) {
      primes.push(behind[distance].filter(word => @is_free[word] and not closer.has(word)))
    }
  }

  primes
}

fn Draft.prime_for(edit self, control: Node, choices: [Node]) -> Node {
  actual = @pool.measures_of(control)
  @rng.choice(choices.filter(prime => is_match(actual, @pool.measures_of(prime), @pool.criteria)))
    else panic("a control word is only chosen if it matches a prime of each condition")
}

fn Draft.add_item(edit self, target: Node, near_target: BitSet, primes: [Node], places: [Opening]) {
  for condition, prime in primes {
    Opening { list, gaps } = @narrowed_for(prime, places[condition])
    gap = @rng.choice(gaps) else panic("a prime is only chosen if it fits into a gap")

    var related = @related_to(prime)
    related.add_all(near_target)
    @lists[list].slots.insert(gap, Slot { item: @items.size, condition, related })
    @is_free[prime] = false
  }

  @is_free[target] = false
  words = @pool.norms.words
  @items.push(Item { target: words[target], primes: primes.map(prime => words[prime]) })
}

fn Draft.related_to(edit self, word: Node) -> BitSet {
  @searches += 2
  @pool.related_to(word, edit @scratch)
}

// ## Gaps

// Where one of the next item's trials may go.
data Opening { list: Size, gaps: List<Size> }

// Returns an opening for each condition, with the gaps in which it makes no run too long.
fn Draft.openings(self) -> List<Opening> {
  List
    .filled_by(@lists.size, list => {
      condition = condition_of(@items.size, list, @plan)
      Opening { list, gaps: @lists[list].gaps_for(condition, @plan.max_run) }
    })
    .sorted_by(opening => condition_of(@items.size, opening.list, @plan))
}

fn Draft.fits(self, word: Node, opening: Opening) -> Bool {
  opening.gaps.any(gap => @lists[opening.list].fits(word, gap))
}

fn Draft.narrowed_for(self, word: Node, opening: Opening) -> Opening {
  Opening { list, gaps } = opening
  Opening { list, gaps: gaps.filter(gap => @lists[list].fits(word, gap)) }
}

// A trial that's in the draft. Its neighbors may not have a word of `related`.
data Slot { item: Size, condition: Size, related: BitSet }

// One list. Gap n is just before `slots[n]`, and one more gap is at the end.
data Sequence { slots: List<Slot> = [] }

fn Sequence.fits(self, word: Node, gap: Size) -> Bool {
  (gap == 0 or not @slots[gap - 1].related.has(word))
    and (gap == @slots.size or not @slots[gap].related.has(word))
}

fn Sequence.gaps_for(self, condition: Size, max_run: Int) -> List<Size> {
  var gaps = List<Size>()
  for gap in 0..=@slots.size {
    var start = gap, end = gap
    while start > 0 and @slots[start - 1].condition == condition { start -= 1 }
    while end < @slots.size and @slots[end].condition == condition { end += 1 }
    if end - start < max_run { gaps.push(gap) }
  }

  gaps
}
