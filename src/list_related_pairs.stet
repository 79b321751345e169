// Chooses a single list's direct and indirect pairs, and decides which distance gets the next.
import bitset { BitSet }
import ./attempts { Attempt }
import ./criteria { Distance }
import ./list_draft { Draft, Room }
import ./network { Node }
import ./plan { Count, Plan, Quota }

// Longer chains go first, since each of their links could be taken for a shorter pair. But if
// there aren't enough to go round, that may leave nothing for a shorter distance.
pub type Placement = longest_first | in_turns

// The primes that searches have shown to have no target at some distance, whatever is in the list.
// To learn that can take minutes, so each attempt passes it on to the next.
pub type DeadEnds = List<BitSet>  // By distance.

// The distances that still miss pairs. The one with the lowest rank has the next turn.
pub type Turns { queues: List<Queue>, rank: fn(Queue) -> (F64, Int) }

fn by_distance(queue: Queue) -> (F64, Int) { (0, -queue.distance) }

fn by_share(queue: Queue) -> (F64, Int) { (F64(queue.found) / F64(queue.count), -queue.distance) }

// A queue drops a prime that's taken, or whose targets are. So once words are freed, the turns have
// to start again to find their pairs.
pub fn Turns.start(
  edit draft: Draft,
  plan: Plan,
  placement: Placement,
  edit dead_ends: DeadEnds,
) -> Turns {
  match placement {
    :longest_first => {
      // No pair fits after this, so the queues only look at the gaps that are opened later.
      add_longest_first(edit draft, plan, edit dead_ends)
      Turns {
        queues: new_queues(draft, plan, dead_ends, stuck_at: draft.size()),
        rank: by_distance,
      }
    }
    :in_turns => Turns { queues: new_queues(draft, plan, dead_ends, stuck_at: 0), rank: by_share }
  }
}

// ## Longest first

// Goes through all of the primes for each distance, until no missing related pair fits.
//
// The queues alone would fill a list too, but with other pairs: they go back to the longest
// distance after every pair, and carry on from the prime where they stopped. A researcher may have
// cited a seed, so its list has to be placed in this way.
fn add_longest_first(edit draft: Draft, plan: Plan, edit dead_ends: DeadEnds) {
  quotas = plan.quotas().sorted_by(quota => -(quota.distance else 0))
  loop {
    size_before = draft.size()
    for Quota { distance, count } in quotas {
      add_pairs_at(edit draft, distance else continue, count, edit dead_ends)
    }

    if draft.size() == size_before { return }
  }
}

fn add_pairs_at(edit draft: Draft, distance: Distance, count: Count, edit dead_ends: DeadEnds) {
  goal = draft.size() + count - draft.found_at(distance)
  for i in 0..draft.candidates.size {
    if draft.size() == goal { return }
    prime = draft.candidates[i].word
    if draft.is_available(prime) {
      targets = free_targets(edit draft.attempt, prime, distance, edit dead_ends)
      _ = add_with_any_target(edit draft, prime, targets, distance)
    }
  }
}

// ## Taking turns

// The search for one distance's pairs, which carries on from one of its turns to the next.
type Queue {
  distance: Distance,
  count: Count,
  found: Int,
  primes: Deque<Node>,  // Those that may still have a pair, unless they're blocked.
  stuck_at: Int,        // The draft's size when no pair last fitted anywhere.
  // A prime is blocked if it fitted but none of its targets did. To search it again at every turn
  // would be slow, so it waits until one of these targets fits.
  blocked_primes: List<Node> = [],
  blocked_targets: BitSet = BitSet.new(),
}

fn new_queues(draft: Draft, plan: Plan, dead_ends: DeadEnds, stuck_at: Int) -> List<Queue> {
  linked = draft.attempt.pool.linked
  words = draft.candidates.map(each => each.word).filter(word => linked.has(word))
  plan.quotas().filter_map(quota => {
    distance = try quota.distance
    found = draft.found_at(distance)
    if found == quota.count { return none }

    primes = words.filter(word => not dead_ends[distance].has(word))
    Queue { distance, count: quota.count, found, primes: Deque.of(primes), stuck_at }
  })
}

pub fn Turns.add_all_that_fit(edit self, edit draft: Draft, edit dead_ends: DeadEnds) {
  while @take_turn(edit draft, edit dead_ends) {}
}

// Adds a pair at the distance whose turn it is, passing over any for which no pair fits. Returns
// false if that's all of them.
fn Turns.take_turn(edit self, edit draft: Draft, edit dead_ends: DeadEnds) -> Bool {
  @queues.retain(queue => queue.found < queue.count)
  @queues.sort_by(@rank)
  for edit queue in @queues {
    if queue.add_next_pair(edit draft, edit dead_ends) { return true }
  }

  false
}

fn Queue.add_next_pair(edit self, edit draft: Draft, edit dead_ends: DeadEnds) -> Bool {
  room = Room.gaps(draft.gaps_opened_since(@stuck_at))
  if @blocked_targets.iter().any(word => draft.admits(word, room)) {
    for prime in replace(edit @blocked_primes, []) { @primes.push_back(prime) }
    @blocked_targets.clear()
  }

  for _ in 0..@primes.size {
    prime = @primes.pop_front() else break
    if not draft.attempt.is_free(prime) { continue }
    if not draft.admits(prime, room) {
      @primes.push_back(prime)
      continue
    }

    targets = free_targets(edit draft.attempt, prime, @distance, edit dead_ends)
    if add_with_any_target(edit draft, prime, targets, @distance) {
      @found += 1
      return true
    }

    if not targets.is_empty() { @blocked_primes.push(prime) }
    for target in targets { @blocked_targets.add(target) }
  }

  @stuck_at = draft.size()
  false
}

// ## Finding a target

// The free words that are at this distance from the prime, with no shorter way back.
fn free_targets(
  edit attempt: Attempt,
  prime: Node,
  distance: Distance,
  edit dead_ends: DeadEnds,
) -> List<Node> {
  pool = attempt.pool
  if not pool.linked.has(prime) { return [] }

  attempt.searches += 1
  if dead_ends[distance].has(prime) { return [] }

  rings = attempt.rings_ahead(prime, distance)
  for steps, ring in rings {
    if not ring.any(word => pool.can_show(word)) { dead_ends[steps].add(prime) }
  }

  if not rings[distance].any(word => attempt.is_free(word)) { return [] }

  closer_backward = BitSet.of(attempt.rings_behind(prime, distance - 1).join([]))
  targets = rings[distance].filter(word => pool.can_show(word) and not closer_backward.has(word))
  if targets.is_empty() { dead_ends[distance].add(prime) }
  targets.filter(word => attempt.is_free(word))
}

// Returns false if none of the targets fits into a gap with the prime.
fn add_with_any_target(
  edit draft: Draft,
  prime: Node,
  targets: [Node],
  distance: Distance,
) -> Bool {
  if targets.is_empty() { return false }

  gaps = draft.gaps_for(prime)
  fitting = targets.filter(word => draft.list.fits_any(word, gaps))
  target = draft.attempt.rng.choice(fitting) else return false
  draft.add_related(prime, target, distance)
  true
}
