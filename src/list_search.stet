// Proposes a list for a plan. Finding the longest list is NP-hard, so this is greedy: it takes the
// words in a seeded random order, and puts each pair into any gap whose neighbors allow it. It
// stops when no missing pair fits into any gap, and no control word can be shared out better.
import bitset { BitSet }
import ./attempts { Attempt, Outcome, best_of, max_attempts }
import ./criteria { Criteria, Distance }
import ./network { Node }
import ./norms { Measures, Norms, is_match }
import ./plan { Count, Plan, Quota }
import ./pool { Candidate, Pool }
import ./sequence { Sequence, Slot }
import ./trials { Relation, Trial }

pub fn propose(plan: Plan, norms: Norms, criteria: Criteria) -> List<Trial> {
  pool = Pool.new(norms, criteria)
  longest = plan.indirect.map(each => each.distance).max() else 1
  var dead_ends = List.filled(longest + 1, BitSet.new())
  trials = best_attempt(plan, pool, :longest_first, edit dead_ends)
  if has_all_related(plan, trials) { return trials }
  best_attempt(plan, pool, :in_turns, edit dead_ends)
}

fn best_attempt(
  plan: Plan,
  pool: Pool,
  placement: Placement,
  edit dead_ends: DeadEnds,
) -> List<Trial> {
  best_of(max_attempts, pool, plan.seed, attempt => {
    var draft = Draft.new(attempt)
    fill(edit draft, plan, placement, edit dead_ends)

    // A list that has all of its related pairs is better than a longer one that doesn't.
    trials = draft.list.slots.map(slot => slot.pair.trial)
    Outcome {
      found: trials,
      rank: (has_all_related(plan, trials), trials.size),
      is_full: trials.size == plan.size(),
      searches: draft.attempt.searches,
    }
  })
}

fn has_all_related(plan: Plan, trials: [Trial]) -> Bool {
  plan.shortfalls(trials).all(each => each.condition is :unrelated)
}

// Sharing frees words and changes gaps, so a missing pair may fit afterward. This ends, since pairs
// are never lost, and each replacement makes the shares more even.
fn fill(edit draft: Draft, plan: Plan, placement: Placement, edit dead_ends: DeadEnds) {
  loop {
    add_missing_pairs(edit draft, plan, placement, edit dead_ends)
    if not share_controls(edit draft) { return }
  }
}

// Each new trial opens two gaps, which may suit a pair that had no place before. So the related
// pairs get their turn again after each unrelated one, and the primes get another round.
fn add_missing_pairs(
  edit draft: Draft,
  plan: Plan,
  placement: Placement,
  edit dead_ends: DeadEnds,
) {
  var turns = Turns.start(edit draft, plan, placement, edit dead_ends)
  turns.add_all_that_fit(edit draft, edit dead_ends)

  loop {
    size_before = draft.size()
    var round = Round.new()
    while draft.found_at(none) < plan.unrelated and round.add_pair(edit draft) {
      turns.add_all_that_fit(edit draft, edit dead_ends)
    }

    if draft.size() == size_before { return }
  }
}

// A trial that's in the draft.
type Pair {
  trial: Trial,
  prime: Node,
  target: Node,
  number: Int,        // How many trials were added before it.
  controls: Int = 0,  // How many control words are matched to its prime.
}

type Draft {
  attempt: Attempt,
  candidates: List<Candidate>,  // Shuffled.
  cues: List<Candidate>,        // In the same order.
  list: Sequence<Pair> = Sequence {},
}

fn Draft.new(take attempt: Attempt) -> Draft {
  var candidates = copy attempt.pool.candidates
  attempt.rng.shuffle(edit candidates)
  cues = candidates.filter(each => attempt.pool.cues.has(each.word))
  Draft { attempt, candidates, cues }
}

fn Draft.size(self) -> Size { @list.slots.size }

fn Draft.pair(self, at: Size) -> read Pair { @list.slots[at].pair }

fn Draft.found_at(self, distance: Distance?) -> Int {
  @list.slots.count(slot => slot.pair.trial.distance() == distance)
}

// ## Related pairs

// Longer chains go first, since each of their links could be taken for a shorter pair. But if
// there aren't enough to go round, that may leave nothing for a shorter distance.
type Placement = longest_first | in_turns

// The primes that searches have shown to have no target at some distance, whatever is in the list.
// To learn that can take minutes, so each attempt passes it on to the next.
type DeadEnds = List<BitSet>  // By distance.

// The distances that still miss pairs. The one with the lowest rank has the next turn.
type Turns { queues: List<Queue>, rank: fn(Queue) -> (F64, Int) }

fn by_distance(queue: Queue) -> (F64, Int) { (0, -queue.distance) }

fn by_share(queue: Queue) -> (F64, Int) { (F64(queue.found) / F64(queue.count), -queue.distance) }

// A queue drops a prime that's taken, or whose targets are. So once words are freed, the turns have
// to start again to find their pairs.
fn Turns.start(
  edit draft: Draft,
  plan: Plan,
  placement: Placement,
  edit dead_ends: DeadEnds,
) -> Turns {
  match placement {
    :longest_first => {
      // No pair fits after this, so the queues only look at the gaps that are opened later.
      add_longest_first(edit draft, plan, edit dead_ends)
      Turns {
        queues: new_queues(draft, plan, dead_ends, stuck_at: draft.size()),
        rank: by_distance,
      }
    }
    :in_turns => Turns { queues: new_queues(draft, plan, dead_ends, stuck_at: 0), rank: by_share }
  }
}

// ## Longest first

// Goes through all of the primes for each distance, until no missing related pair fits.
//
// The queues alone would fill a list too, but with other pairs: they go back to the longest
// distance after every pair, and carry on from the prime where they stopped. A researcher may have
// cited a seed, so its list has to be placed in this way.
fn add_longest_first(edit draft: Draft, plan: Plan, edit dead_ends: DeadEnds) {
  quotas = plan.quotas().sorted_by(quota => -(quota.distance else 0))
  loop {
    size_before = draft.size()
    for Quota { distance, count } in quotas {
      add_pairs_at(edit draft, distance else continue, count, edit dead_ends)
    }

    if draft.size() == size_before { return }
  }
}

fn add_pairs_at(edit draft: Draft, distance: Distance, count: Count, edit dead_ends: DeadEnds) {
  goal = draft.size() + count - draft.found_at(distance)
  for i in 0..draft.candidates.size {
    if draft.size() == goal { return }
    prime = draft.candidates[i].word
    if draft.is_available(prime) {
      targets = free_targets(edit draft.attempt, prime, distance, edit dead_ends)
      _ = add_with_any_target(edit draft, prime, targets, distance)
    }
  }
}

// ## Taking turns

// The search for one distance's pairs, which carries on from one of its turns to the next.
type Queue {
  distance: Distance,
  count: Count,
  found: Int,
  primes: Deque<Node>,  // Those that may still have a pair, unless they're blocked.
  stuck_at: Int,        // The draft's size when no pair last fitted anywhere.
  // A prime is blocked if it fitted but none of its targets did. To search it again at every turn
  // would be slow, so it waits until one of these targets fits.
  blocked_primes: List<Node> = [],
  blocked_targets: BitSet = BitSet.new(),
}

fn new_queues(draft: Draft, plan: Plan, dead_ends: DeadEnds, stuck_at: Int) -> List<Queue> {
  linked = draft.attempt.pool.linked
  words = draft.candidates.map(each => each.word).filter(word => linked.has(word))
  plan.quotas().filter_map(quota => {
    distance = try quota.distance
    found = draft.found_at(distance)
    if found == quota.count { return none }

    primes = words.filter(word => not dead_ends[distance].has(word))
    Queue { distance, count: quota.count, found, primes: Deque.of(primes), stuck_at }
  })
}

fn Turns.add_all_that_fit(edit self, edit draft: Draft, edit dead_ends: DeadEnds) {
  while @take_turn(edit draft, edit dead_ends) {}
}

// Adds a pair at the distance whose turn it is, passing over any for which no pair fits. Returns
// false if that's all of them.
fn Turns.take_turn(edit self, edit draft: Draft, edit dead_ends: DeadEnds) -> Bool {
  @queues.retain(queue => queue.found < queue.count)
  @queues.sort_by(@rank)
  for edit queue in @queues {
    if queue.add_next_pair(edit draft, edit dead_ends) { return true }
  }

  false
}

fn Queue.add_next_pair(edit self, edit draft: Draft, edit dead_ends: DeadEnds) -> Bool {
  room = Room.gaps(draft.gaps_opened_since(@stuck_at))
  if @blocked_targets.iter().any(word => draft.admits(word, room)) {
    for prime in replace(edit @blocked_primes, []) { @primes.push_back(prime) }
    @blocked_targets.clear()
  }

  for _ in 0..@primes.size {
    prime = @primes.pop_front() else break
    if not draft.attempt.is_free(prime) { continue }
    if not draft.admits(prime, room) {
      @primes.push_back(prime)
      continue
    }

    targets = free_targets(edit draft.attempt, prime, @distance, edit dead_ends)
    if add_with_any_target(edit draft, prime, targets, @distance) {
      @found += 1
      return true
    }

    if not targets.is_empty() { @blocked_primes.push(prime) }
    for target in targets { @blocked_targets.add(target) }
  }

  @stuck_at = draft.size()
  false
}

// ## Finding a target

// The free words that are at this distance from the prime, with no shorter way back.
fn free_targets(
  edit attempt: Attempt,
  prime: Node,
  distance: Distance,
  edit dead_ends: DeadEnds,
) -> List<Node> {
  pool = attempt.pool
  if not pool.linked.has(prime) { return [] }

  attempt.searches += 1
  if dead_ends[distance].has(prime) { return [] }

  rings = attempt.rings_ahead(prime, distance)
  for steps, ring in rings {
    if not ring.any(word => pool.can_show(word)) { dead_ends[steps].add(prime) }
  }

  if not rings[distance].any(word => attempt.is_free(word)) { return [] }

  closer_backward = BitSet.of(attempt.rings_behind(prime, distance - 1).join([]))
  targets = rings[distance].filter(word => pool.can_show(word) and not closer_backward.has(word))
  if targets.is_empty() { dead_ends[distance].add(prime) }
  targets.filter(word => attempt.is_free(word))
}

// Returns false if none of the targets fits into a gap with the prime.
fn add_with_any_target(
  edit draft: Draft,
  prime: Node,
  targets: [Node],
  distance: Distance,
) -> Bool {
  if targets.is_empty() { return false }

  gaps = draft.gaps_for(prime)
  fitting = targets.filter(word => draft.list.fits_any(word, gaps))
  target = draft.attempt.rng.choice(fitting) else return false
  draft.add_related(prime, target, distance)
  true
}

// ## Control words

// In a round, the related primes take turns to get a control word, until none can get another.
type Round {
  passed_over: BitSet = BitSet.new(),  // The primes that couldn't get one.
  placeless: BitSet = BitSet.new(),  // The control words that had no place, wherever they could go.
}

fn Round.new() -> Round { Round {} }

// The position of the related pair whose turn it is, which has the fewest control words.
fn Round.next_turn(self, draft: Draft) -> Size? {
  slots = draft.list.slots
  at = try slots.find_min_by(slot => (not @includes(slot.pair), slot.pair.controls))
  if @includes(slots[at].pair) { at } else { none }
}

fn Round.includes(self, pair: Pair) -> Bool {
  pair.trial.relation is :related(_) and not @passed_over.has(pair.prime)
}

// Gives out turns until `serve` finds a prime a control word. Returns false if the round is over.
fn Round.serve_next(
  edit self,
  edit draft: Draft,
  serve: fn(edit Round, edit Draft, Size) -> Bool,
) -> Bool {
  while @next_turn(draft) is some(owner) {
    if serve(edit self, edit draft, owner) { return true }
    @passed_over.add(draft.pair(owner).prime)
  }

  false
}

// Adds an unrelated pair. Returns false if the round is over.
fn Round.add_pair(edit self, edit draft: Draft) -> Bool { @serve_next(edit draft, add_pair_for) }

// A prime may have joined the draft late, or had no match that fitted when it was its turn. Returns
// false if no prime could take a place from one that has at least two control words more.
fn share_controls(edit draft: Draft) -> Bool {
  var round = Round.new(), has_changed = false
  while round.serve_next(edit draft, take_place_for) { has_changed = true }
  has_changed
}

// ## Finding a pair

// Tries the control words in the draft's order, each in every gap.
fn add_pair_for(edit round: Round, edit draft: Draft, owner: Size) -> Bool {
  pool = draft.attempt.pool
  ideal = pool.measures_of(draft.pair(owner).prime)

  // The scan below would have to read every word to learn that none matches.
  has_free_match = pool.cues_near_in_frequency(ideal).any(each => {
    is_match(each.measures, ideal, pool.criteria) and draft.attempt.is_free(each.word)
  })

  if not has_free_match { return false }

  for i in 0..draft.cues.size {
    if not is_match(draft.cues[i].measures, ideal, pool.criteria) { continue }
    control = draft.cues[i].word
    if round.placeless.has(control) or not draft.attempt.is_free(control) { continue }

    if find_target(edit draft, control, owner, :gaps(draft.gaps_for(control))) is some(target) {
      draft.add_unrelated(control, target, owner)
      return true
    }

    round.placeless.add(control)
  }

  false
}

// Tries the places of the richer primes' unrelated pairs, each with every control word. The poorest
// primes come first in a round, so a control word that had no place for one has none for the rest.
fn take_place_for(edit round: Round, edit draft: Draft, poor: Size) -> Bool {
  places = places_to_spare(draft, draft.pair(poor).controls + 2)
  if places.is_empty() { return false }

  pool = draft.attempt.pool
  ideal = pool.measures_of(draft.pair(poor).prime)
  var matches = pool.cues_near_in_frequency(ideal)
    .filter(each => is_match(each.measures, ideal, pool.criteria))
    .map(each => each.word)
    .filter(word => not round.placeless.has(word))

  draft.attempt.rng.shuffle(edit matches)
  for place in places {
    for control in matches {
      target = find_target(edit draft, control, poor, :instead_of(place.at)) else continue
      draft.replace_unrelated(place, control, target, poor)
      return true
    }
  }

  for control in matches { round.placeless.add(control) }
  false
}

// The places of the primes that have at least this many control words, starting with the richest.
fn places_to_spare(draft: Draft, controls: Int) -> List<Place> {
  var owners = Map<Text, Size>(), places = List<Place>()
  for at, slot in draft.list.slots {
    if slot.pair.controls >= controls { owners[slot.pair.trial.prime] = at }
  }

  for at, slot in draft.list.slots {
    if slot.pair.trial.relation is :unrelated(prime) and owners.get(prime) is some(owner) {
      places.push(Place { at, owner })
    }
  }

  places.sorted_by(place => -draft.pair(place.owner).controls)
}

// Finds a target that's unrelated to the control word, if the room admits them both. It's like the
// target of the pair at `owner` if there is such a one, since participants are timed on the target.
inline fn find_target(edit draft: Draft, control: Node, owner: Size, room: Room) -> Node? {
  if not draft.admits(control, room) { return none }

  related = draft.attempt.related_to(control)
  ideal = draft.attempt.pool.measures_of(draft.pair(owner).target)
  cue_like(draft, ideal, word => draft.admits(word, room) and not related.has(word))
}

// Returns the first allowed cue that matches, or else the first that's allowed.
fn cue_like(draft: Draft, ideal: Measures, is_allowed: fn(Node) -> Bool) -> Node? {
  var fallback: Node? = none
  for Candidate { word, measures } in draft.cues {
    if is_match(measures, ideal, draft.attempt.pool.criteria) and is_allowed(word) { return word }
    if fallback is none and is_allowed(word) { fallback = word }
  }

  fallback
}

// ## Where a word fits

// A new pair goes into one of these gaps, or takes the place of the pair at this position.
type Room = gaps(List<Size>) | instead_of(Size)

// Whether a new pair could show the word there. It may keep a word of the pair that it replaces.
fn Draft.admits(self, word: Node, room: Room) -> Bool {
  match room {
    :gaps(gaps) => @attempt.is_free(word) and @list.fits_any(word, gaps)
    :instead_of(at) => (@attempt.is_free(word)
        or word == @pair(at).prime
        or word == @pair(at).target)
      and @list.fits_instead_of(word, at, at + 1)
  }
}

fn Draft.is_available(self, word: Node) -> Bool {
  @attempt.is_free(word) and any gap in 0..=@list.slots.size { @list.fits(word, gap) }
}

fn Draft.gaps_for(self, word: Node) -> List<Size> { @list.gaps_where(gap => @list.fits(word, gap)) }

// The gaps that a draft of this size didn't have yet. An empty draft's one gap is always new.
fn Draft.gaps_opened_since(self, size: Int) -> List<Size> {
  var gaps: List<Size> = if @list.slots.is_empty() { [0] } else { [] }
  for at, slot in @list.slots {
    if slot.pair.number >= size { gaps.extend([at, at + 1]) }
  }

  gaps.dedup()
  gaps
}

// ## Changes

fn Draft.add_related(edit self, prime: Node, target: Node, distance: Distance) {
  @insert(prime, target, :related(distance))
}

// `owner` is the position of the related pair that the control word is matched to.
fn Draft.add_unrelated(edit self, control: Node, target: Node, owner: Size) {
  @list.slots[owner].pair.controls += 1
  @insert(control, target, :unrelated(@pair(owner).trial.prime))
}

// The positions of an unrelated pair, and of the related pair that it's matched to.
data Place { at: Size, owner: Size }

fn Draft.replace_unrelated(edit self, place: Place, control: Node, target: Node, new_owner: Size) {
  Place { at, owner } = place
  @attempt.give_back(@pair(at).prime)
  @attempt.give_back(@pair(at).target)
  @list.slots[owner].pair.controls -= 1
  @list.slots[new_owner].pair.controls += 1
  @list.slots[at] =
    @take_words(control, target, :unrelated(@pair(new_owner).trial.prime), @pair(at).number)
}

fn Draft.insert(edit self, prime: Node, target: Node, take relation: Relation) {
  gaps = @list.narrow(@gaps_for(prime), target)
  gap = @attempt.rng.choice(gaps) else panic("a pair is only chosen if it fits into a gap")
  slot = @take_words(prime, target, relation, @list.slots.size)
  @list.slots.insert(gap, slot)
}

fn Draft.take_words(
  edit self,
  prime: Node,
  target: Node,
  take relation: Relation,
  number: Int,
) -> Slot<Pair> {
  @attempt.take_word(prime)
  @attempt.take_word(target)

  var related = @attempt.related_to(prime)
  related.add_all(@attempt.related_to(target))

  trial = Trial {
    prime: @attempt.pool.norms.words[prime],
    target: @attempt.pool.norms.words[target],
    relation,
  }

  Slot { pair: Pair { trial, prime, target, number }, related }
}
