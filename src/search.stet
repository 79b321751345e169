// Proposes a list for a plan. Finding the longest list is NP-hard, so this is greedy: it takes the
// words in a seeded random order, and puts each pair into any gap whose neighbors allow it. It
// stops when the plan is filled, or when no missing pair fits into any gap.
import bitset { BitSet }
import random { Rng }
import ./criteria { Criteria, Distance }
import ./network { Network, Node, Scratch }
import ./norms { Measures, Norms, is_match }
import ./plan { Plan }
import ./trials { Relation, Trial }

// An unlucky early pair can block the rest, so a short list is started afresh while that's cheap.
// The work is counted and not timed, so that a seed always gives the same list.
const max_attempts = 50
const max_searches_before_retry = 5_000

pub fn propose(plan: Plan, norms: Norms, criteria: Criteria) -> List<Trial> {
  pool = Pool.new(norms, criteria)
  var best = List<Trial>(), searches = 0, dead_ends = DeadEnds {}
  for attempt in 0..max_attempts {
    var draft = Draft.new(pool, random.stream(plan.seed, attempt), dead_ends)
    draft.fill(plan)
    dead_ends = draft.dead_ends
    if draft.slots.size > best.size { best = draft.slots.map(slot => slot.trial) }

    searches += draft.searches
    if best.size == plan.size() or searches > max_searches_before_retry { break }
  }

  best
}

type Pool {
  norms: read Norms,
  criteria: Criteria,
  backward: Network,
  measures: List<Measures?>,    // By node. It's none for a word that can't be shown.
  candidates: List<Candidate>,  // In the order of their nodes.
  cues_by_frequency: List<Candidate>,
}

fn Pool.new(norms: Norms, criteria: Criteria) -> Pool {
  measures = norms.words.map(word => norms.measures(word))
  var candidates = List<Candidate>()
  for word, measured in measures {
    if measured is some(known) { candidates.push(Candidate { word, measures: known }) }
  }

  cues_by_frequency = cues_among(candidates, norms).sorted_by(each => each.measures.frequency)
  backward = norms.network.reversed()
  Pool { norms, criteria, backward, measures, candidates, cues_by_frequency }
}

fn cues_among(candidates: [Candidate], norms: Norms) -> List<Candidate> {
  candidates.filter(each => norms.cues.has(norms.words[each.word]))
}

// The cues that would match if they had the right length.
fn Pool.near_in_frequency(self, ideal: Measures) -> [Candidate] {
  start = @cues_by_frequency.partition_point(each => @frequency_side(each, ideal) < 0)
  end = @cues_by_frequency.partition_point(each => @frequency_side(each, ideal) <= 0)
  @cues_by_frequency[start..end]
}

// Returns -1 if the word is too rare to match, 1 if it's too common, and otherwise 0.
fn Pool.frequency_side(self, candidate: Candidate, ideal: Measures) -> Int {
  frequency = candidate.measures.frequency
  if is_match(Measures { ..ideal, frequency }, ideal, @criteria) { return 0 }
  if frequency < ideal.frequency { -1 } else { 1 }
}

fn Pool.can_show(self, word: Node) -> Bool { @measures[word] is not none }

fn Pool.measures_of(self, word: Node) -> Measures {
  @measures[word] else panic("a trial only has words that can be shown")
}

// A word that can be shown. Its measures are beside it, so that a scan for a match is quick.
data Candidate { word: Node, measures: Measures }

// The primes that searches have shown to have no target at some distance, whatever is in the list.
// To learn that can take minutes, so each attempt passes it on to the next.
type DeadEnds { by_distance: Map<Int, BitSet> = Map() }

fn DeadEnds.has(self, prime: Node, distance: Int) -> Bool {
  @by_distance.get(distance) is some(primes) and primes.has(prime)
}

fn DeadEnds.add(edit self, prime: Node, distance: Int) {
  @by_distance.get_or_insert(distance, BitSet.new()).add(prime)
}

// A trial that's in the draft.
type Slot {
  trial: Trial,
  prime: Node,
  target: Node,
  related: BitSet,                // The words that its neighbors may not have.
  controls: Int = 0,              // How many control words are matched to its prime.
  may_get_control: Bool = false,  // It's related, and this round hasn't run out of its matches.
}

// Gap n is just before `slots[n]`, and one more gap is at the end.
type Draft {
  pool: read Pool,
  rng: Rng,
  candidates: List<Candidate>,  // Shuffled.
  cues: List<Candidate>,        // Those of them that an unrelated pair may have.
  is_free: List<Bool>,          // By node: whether it can be shown, and isn't in a slot yet.
  dead_ends: DeadEnds,
  scratch: Scratch = Scratch.new(),
  slots: List<Slot> = [],
  searches: Int = 0,
}

fn Draft.new(pool: Pool, take rng: Rng, take dead_ends: DeadEnds) -> Draft {
  is_free = pool.measures.map(measures => measures is not none)
  var candidates = copy pool.candidates
  rng.shuffle(edit candidates)
  cues = cues_among(candidates, pool.norms)
  Draft { pool, rng, candidates, cues, is_free, dead_ends }
}

// Each new trial opens two gaps, which may suit a pair that had no place in the round before.
fn Draft.fill(edit self, plan: Plan) {
  // Longer chains go first, since each of their links could be taken for a shorter pair.
  quotas = plan.quotas().sorted_by(quota => -(quota.distance else 0))
  loop {
    size_before = @slots.size
    for quota in quotas {
      found = @slots.count(slot => slot.trial.distance() == quota.distance)
      goal = @slots.size + quota.count - found
      match quota.distance {
        some(distance) => @add_related_pairs(distance, goal)
        none => @add_unrelated_pairs(goal)
      }
    }

    if @slots.size == size_before { return }
  }
}

// ## Related pairs

fn Draft.add_related_pairs(edit self, distance: Distance, goal: Int) {
  for i in 0..@candidates.size {
    if @slots.size == goal { return }
    prime = @candidates[i].word
    if @is_available(prime) {
      _ = @add_related_pair(prime, @free_targets(prime, distance), distance)
    }
  }
}

// The free words that are at this distance from the prime, with no shorter way back.
fn Draft.free_targets(edit self, prime: Node, distance: Distance) -> List<Node> {
  if @pool.norms.network.links[prime].is_empty() { return [] }

  @searches += 1
  if @dead_ends.has(prime, distance) { return [] }

  rings = @pool.norms.network.rings(prime, distance, edit @scratch)
  for steps, ring in rings {
    if not ring.any(word => @pool.can_show(word)) { @dead_ends.add(prime, steps) }
  }

  if not rings[distance].any(word => @is_free[word]) { return [] }

  closer_backward = BitSet.of(@pool.backward.rings(prime, distance - 1, edit @scratch).join([]))
  targets = rings[distance].filter(word => @pool.can_show(word) and not closer_backward.has(word))
  if targets.is_empty() { @dead_ends.add(prime, distance) }
  targets.filter(word => @is_free[word])
}

// Returns false if none of the targets fits into a gap with the prime.
fn Draft.add_related_pair(edit self, prime: Node, targets: [Node], distance: Distance) -> Bool {
  if targets.is_empty() { return false }

  gaps = @gaps_for(prime)
  target = @rng.choice(targets.filter(word => @fits_any(word, gaps))) else return false
  @insert(prime, target, :related(distance))
  true
}

// ## Unrelated pairs

// The related pairs take turns, so one gets a second control word only when no other can get a
// first.
fn Draft.add_unrelated_pairs(edit self, goal: Int) {
  for edit slot in @slots { slot.may_get_control = slot.trial.relation is :related(_) }

  var tried = BitSet.new()
  while @slots.size < goal {
    at = @slots.find_min_by(slot => (not slot.may_get_control, slot.controls)) else return
    if not @slots[at].may_get_control { return }

    if @unrelated_pair(@slots[at].prime, @slots[at].target, edit tried) is some((control, target)) {
      @slots[at].controls += 1
      @insert(control, target, :unrelated(@slots[at].trial.prime))
    } else {
      @slots[at].may_get_control = false
    }
  }
}

// Finds a control word like `prime`. Its target is like `target` too, if there is such a one, since
// it's the target that participants are timed on.
fn Draft.unrelated_pair(edit self, prime: Node, target: Node, edit tried: BitSet) -> (Node, Node)? {
  (ideal_control, ideal_target) = (@pool.measures_of(prime), @pool.measures_of(target))

  // The scan below would have to read every word to learn that none matches.
  has_free_match = @pool.near_in_frequency(ideal_control).any(each => {
    is_match(each.measures, ideal_control, @pool.criteria) and @is_free[each.word]
  })

  if not has_free_match { return none }

  for i in 0..@cues.size {
    if not is_match(@cues[i].measures, ideal_control, @pool.criteria) { continue }
    control = @cues[i].word
    if not (tried.add(control) and @is_available(control)) { continue }

    (gaps, related) = (@gaps_for(control), @related_to(control))
    var fallback: Node? = none
    for Candidate { word, measures } in @cues {
      if not @is_free[word] or related.has(word) { continue }
      if is_match(measures, ideal_target, @pool.criteria) and @fits_any(word, gaps) {
        return (control, word)
      }

      if fallback is none and @fits_any(word, gaps) { fallback = word }
    }

    if fallback is some(word) { return (control, word) }
  }

  none
}

// The words that can be shown and are within the study's depth of this one, including itself.
fn Draft.related_to(edit self, word: Node) -> BitSet {
  @searches += 2
  depth = @pool.criteria.depth
  ahead = @pool.norms.network.rings(word, depth, edit @scratch)
  behind = @pool.backward.rings(word, depth, edit @scratch)

  var related = BitSet.new()
  for ring in ahead + behind {
    for node in ring {
      if @pool.can_show(node) { related.add(node) }
    }
  }

  related
}

// ## Gaps

fn Draft.fits(self, word: Node, gap: Size) -> Bool {
  (gap == 0 or not @slots[gap - 1].related.has(word))
    and (gap == @slots.size or not @slots[gap].related.has(word))
}

fn Draft.fits_any(self, word: Node, gaps: [Size]) -> Bool { gaps.any(gap => @fits(word, gap)) }

fn Draft.is_available(self, word: Node) -> Bool {
  @is_free[word] and any gap in 0..=@slots.size { @fits(word, gap) }
}

fn Draft.gaps_for(self, word: Node) -> List<Size> {
  var gaps = List<Size>()
  for gap in 0..=@slots.size {
    if @fits(word, gap) { gaps.push(gap) }
  }

  gaps
}

fn Draft.insert(edit self, prime: Node, target: Node, take relation: Relation) {
  gaps = @gaps_for(prime).filter(gap => @fits(target, gap))
  gap = @rng.choice(gaps) else panic("a pair is only chosen if it fits into a gap")

  var related = @related_to(prime)
  related.add_all(@related_to(target))

  trial = Trial { prime: @pool.norms.words[prime], target: @pool.norms.words[target], relation }
  @slots.insert(gap, Slot { trial, prime, target, related })
  @is_free[prime] = false
  @is_free[target] = false
}
