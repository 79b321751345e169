// Proposes a list for a plan. Finding the longest list is NP-hard, so this is greedy: it takes the
// words in a seeded random order, and puts each pair into any gap whose neighbors allow it. It
// stops when the plan is filled, or when no missing pair fits into any gap.
import bitset { BitSet }
import random { Rng }
import ./criteria { Criteria, Distance }
import ./network { Network, Node, Scratch }
import ./norms { Measures, Norms, is_match }
import ./plan { Count, Plan, Quota }
import ./pool { Candidate, Pool }
import ./trials { Relation, Trial }

// An unlucky early pair can block the rest, so a short list is started afresh while that's cheap.
// The work is counted and not timed, so that a seed always gives the same list.
pub const max_attempts = 50
pub const max_searches_before_retry = 5_000

// Longer chains go first, since each of their links could be taken for a shorter pair. But if
// there aren't enough to go round, that may leave nothing for a shorter distance.
type Order = longest_first | in_turns

pub fn propose(plan: Plan, norms: Norms, criteria: Criteria) -> List<Trial> {
  pool = Pool.new(norms, criteria)
  longest = plan.indirect.map(each => each.distance).max() else 1
  var dead_ends = List.filled(longest + 1, BitSet.new())
  trials = best_attempt(plan, pool, :longest_first, edit dead_ends)
  if has_all_related(plan, trials) { return trials }
  best_attempt(plan, pool, :in_turns, edit dead_ends)
}

fn best_attempt(plan: Plan, pool: Pool, order: Order, edit dead_ends: DeadEnds) -> List<Trial> {
  var best = List<Trial>(), searches = 0
  for attempt in 0..max_attempts {
    var draft = Draft.new(pool, random.stream(plan.seed, attempt), dead_ends)
    match order {
      :longest_first => draft.fill_longest_first(plan)
      :in_turns => draft.fill_in_turns(plan)
    }

    trials = draft.slots.map(slot => slot.trial)
    if rank(plan, trials) > rank(plan, best) { best = trials }

    dead_ends = draft.dead_ends
    searches += draft.searches
    if best.size == plan.size() or searches > max_searches_before_retry { break }
  }

  best
}

// A list that has all of its related pairs is better than a longer one that doesn't.
fn rank(plan: Plan, trials: [Trial]) -> (Bool, Int) { (has_all_related(plan, trials), trials.size) }

fn has_all_related(plan: Plan, trials: [Trial]) -> Bool {
  plan.shortfalls(trials).all(each => each.condition is :unrelated)
}

// The primes that searches have shown to have no target at some distance, whatever is in the list.
// To learn that can take minutes, so each attempt passes it on to the next.
type DeadEnds = List<BitSet>  // By distance.

// A trial that's in the draft.
type Slot {
  trial: Trial,
  prime: Node,
  target: Node,
  number: Int,                    // How many trials were added before it.
  related: BitSet,                // The words that its neighbors may not have.
  controls: Int = 0,              // How many control words are matched to its prime.
  may_get_control: Bool = false,  // It's related, and this round hasn't run out of its matches.
}

// Gap n is just before `slots[n]`, and one more gap is at the end.
type Draft {
  pool: read Pool,
  rng: Rng,
  candidates: List<Candidate>,  // Shuffled.
  cues: List<Candidate>,        // In the same order.
  is_free: List<Bool>,          // By node: whether it can be shown, and isn't in a slot yet.
  dead_ends: DeadEnds,
  scratch: Scratch = Scratch.new(),
  slots: List<Slot> = [],
  searches: Int = 0,
}

fn Draft.new(pool: Pool, take rng: Rng, take dead_ends: DeadEnds) -> Draft {
  is_free = pool.measures.map(measures => measures is not none)
  var candidates = copy pool.candidates
  rng.shuffle(edit candidates)
  cues = candidates.filter(each => pool.cues.has(each.word))
  Draft { pool, rng, candidates, cues, is_free, dead_ends }
}

// Each new trial opens two gaps, which may suit a pair that had no place in the round before.
fn Draft.fill_longest_first(edit self, plan: Plan) {
  quotas = plan.quotas().sorted_by(quota => -(quota.distance else 0))
  loop {
    size_before = @slots.size
    for quota in quotas {
      goal = @size_when_full(quota)
      match quota.distance {
        some(distance) => @add_related_pairs(distance, goal)
        none => @add_unrelated_pairs(goal)
      }
    }

    if @slots.size == size_before { return }
  }
}

fn Draft.fill_in_turns(edit self, plan: Plan) {
  words = @candidates.map(each => each.word).filter(word => @pool.linked.has(word))
  var queues = plan.quotas().filter_map(quota => {
    distance = try quota.distance
    primes = words.filter(word => not @dead_ends[distance].has(word))
    Queue { distance, count: quota.count, primes: Deque.of(primes) }
  })

  loop {
    while @take_turn(edit queues) {}

    size_before = @slots.size
    @add_unrelated_pairs(@size_when_full(Quota { distance: none, count: plan.unrelated }))
    if @slots.size == size_before { return }
  }
}

// The draft's size once it has the pairs that this quota is missing.
fn Draft.size_when_full(self, quota: Quota) -> Int {
  @slots.size + quota.count - @slots.count(slot => slot.trial.distance() == quota.distance)
}

// ## Related pairs

fn Draft.add_related_pairs(edit self, distance: Distance, goal: Int) {
  for i in 0..@candidates.size {
    if @slots.size == goal { return }
    prime = @candidates[i].word
    if @is_available(prime) {
      _ = @add_related_pair(prime, @free_targets(prime, distance), distance)
    }
  }
}

// The free words that are at this distance from the prime, with no shorter way back.
fn Draft.free_targets(edit self, prime: Node, distance: Distance) -> List<Node> {
  if not @pool.linked.has(prime) { return [] }

  @searches += 1
  if @dead_ends[distance].has(prime) { return [] }

  rings = @pool.norms.network.rings(prime, distance, edit @scratch)
  for steps, ring in rings {
    if not ring.any(word => @pool.can_show(word)) { @dead_ends[steps].add(prime) }
  }

  if not rings[distance].any(word => @is_free[word]) { return [] }

  closer_backward = BitSet.of(@pool.backward.rings(prime, distance - 1, edit @scratch).join([]))
  targets = rings[distance].filter(word => @pool.can_show(word) and not closer_backward.has(word))
  if targets.is_empty() { @dead_ends[distance].add(prime) }
  targets.filter(word => @is_free[word])
}

// Returns false if none of the targets fits into a gap with the prime.
fn Draft.add_related_pair(edit self, prime: Node, targets: [Node], distance: Distance) -> Bool {
  if targets.is_empty() { return false }

  gaps = @gaps_for(prime)
  target = @rng.choice(targets.filter(word => @fits_any(word, gaps))) else return false
  @insert(prime, target, :related(distance))
  true
}

// ## Taking turns

// The search for one distance's pairs, which carries on from one of its turns to the next.
type Queue {
  distance: Distance,
  count: Count,
  found: Int = 0,
  primes: Deque<Node>,  // Those that may still have a pair, unless they're blocked.
  stuck_at: Int = 0,    // The draft's size when no pair last fitted anywhere.
  // A prime is blocked if it fitted but none of its targets did. To search it again at every turn
  // would be slow, so it waits until one of these targets fits.
  blocked_primes: List<Node> = [],
  blocked_targets: BitSet = BitSet.new(),
}

// Adds a pair at the distance that has the smallest share of its count, and the longest on a tie,
// passing over any for which no pair fits. Returns false if that's all of them.
fn Draft.take_turn(edit self, edit queues: List<Queue>) -> Bool {
  queues.retain(queue => queue.found < queue.count)
  queues.sort_by(queue => (F64(queue.found) / F64(queue.count), -queue.distance))
  for edit queue in queues {
    if @add_next_pair(edit queue) { return true }
  }

  false
}

fn Draft.add_next_pair(edit self, edit queue: Queue) -> Bool {
  gaps = @gaps_opened_since(queue.stuck_at)
  if queue.blocked_targets.iter().any(word => @is_free[word] and @fits_any(word, gaps)) {
    for prime in replace(edit queue.blocked_primes, []) { queue.primes.push_back(prime) }
    queue.blocked_targets.clear()
  }

  for _ in 0..queue.primes.size {
    prime = queue.primes.pop_front() else break
    if not @is_free[prime] { continue }
    if not @fits_any(prime, gaps) {
      queue.primes.push_back(prime)
      continue
    }

    targets = @free_targets(prime, queue.distance)
    if @add_related_pair(prime, targets, queue.distance) {
      queue.found += 1
      return true
    }

    if not targets.is_empty() { queue.blocked_primes.push(prime) }
    for target in targets { queue.blocked_targets.add(target) }
  }

  queue.stuck_at = @slots.size
  false
}

// ## Unrelated pairs

// The related pairs take turns, so one gets a second control word only when no other can get a
// first.
fn Draft.add_unrelated_pairs(edit self, goal: Int) {
  for edit slot in @slots { slot.may_get_control = slot.trial.relation is :related(_) }

  var tried = BitSet.new()
  while @slots.size < goal {
    at = @slots.find_min_by(slot => (not slot.may_get_control, slot.controls)) else return
    if not @slots[at].may_get_control { return }

    if @unrelated_pair(@slots[at].prime, @slots[at].target, edit tried) is some((control, target)) {
      @slots[at].controls += 1
      @insert(control, target, :unrelated(@slots[at].trial.prime))
    } else {
      @slots[at].may_get_control = false
    }
  }
}

// Finds a control word like `prime`. Its target is like `target` too, if there is such a one, since
// it's the target that participants are timed on.
fn Draft.unrelated_pair(edit self, prime: Node, target: Node, edit tried: BitSet) -> (Node, Node)? {
  (ideal_control, ideal_target) = (@pool.measures_of(prime), @pool.measures_of(target))

  // The scan below would have to read every word to learn that none matches.
  has_free_match = @pool.near_in_frequency(ideal_control).any(each => {
    is_match(each.measures, ideal_control, @pool.criteria) and @is_free[each.word]
  })

  if not has_free_match { return none }

  for i in 0..@cues.size {
    if not is_match(@cues[i].measures, ideal_control, @pool.criteria) { continue }
    control = @cues[i].word
    if not (tried.add(control) and @is_available(control)) { continue }

    (gaps, related) = (@gaps_for(control), @related_to(control))
    var fallback: Node? = none
    for Candidate { word, measures } in @cues {
      if not @is_free[word] or related.has(word) { continue }
      if is_match(measures, ideal_target, @pool.criteria) and @fits_any(word, gaps) {
        return (control, word)
      }

      if fallback is none and @fits_any(word, gaps) { fallback = word }
    }

    if fallback is some(word) { return (control, word) }
  }

  none
}

fn Draft.related_to(edit self, word: Node) -> BitSet {
  @searches += 2
  @pool.related_to(word, edit @scratch)
}

// ## Gaps

fn Draft.fits(self, word: Node, gap: Size) -> Bool {
  (gap == 0 or not @slots[gap - 1].related.has(word))
    and (gap == @slots.size or not @slots[gap].related.has(word))
}

fn Draft.fits_any(self, word: Node, gaps: [Size]) -> Bool { gaps.any(gap => @fits(word, gap)) }

fn Draft.is_available(self, word: Node) -> Bool {
  @is_free[word] and any gap in 0..=@slots.size { @fits(word, gap) }
}

fn Draft.gaps_for(self, word: Node) -> List<Size> {
  var gaps = List<Size>()
  for gap in 0..=@slots.size {
    if @fits(word, gap) { gaps.push(gap) }
  }

  gaps
}

// The gaps that a draft of this size didn't have yet. An empty draft's one gap is always new.
fn Draft.gaps_opened_since(self, size: Int) -> List<Size> {
  var gaps: List<Size> = if @slots.is_empty() { [0] } else { [] }
  for at, slot in @slots {
    if slot.number >= size { gaps.extend([at, at + 1]) }
  }

  gaps.dedup()
  gaps
}

fn Draft.insert(edit self, prime: Node, target: Node, take relation: Relation) {
  gaps = @gaps_for(prime).filter(gap => @fits(target, gap))
  gap = @rng.choice(gaps) else panic("a pair is only chosen if it fits into a gap")

  var related = @related_to(prime)
  related.add_all(@related_to(target))

  trial = Trial { prime: @pool.norms.words[prime], target: @pool.norms.words[target], relation }
  @slots.insert(gap, Slot { trial, prime, target, number: @slots.size, related })
  @is_free[prime] = false
  @is_free[target] = false
}
