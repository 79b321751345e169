// Chooses a single list's unrelated pairs, and shares their control words among its related primes.
import bitset { BitSet }
import ./list_draft { Draft, Pair, Place, Room }
import ./network { Node }
import ./norms { Measures, is_match }
import ./pool { Candidate }

// In a round, the related primes take turns to get a control word, until none can get another.
pub type Round {
  passed_over: BitSet = BitSet.new(),  // The primes that couldn't get one.
  placeless: BitSet = BitSet.new(),    // The control words that were tried everywhere, in vain.
}

pub fn Round.new() -> Round { Round {} }

// The position of the related pair whose turn it is, which has the fewest control words.
fn Round.next_turn(self, draft: Draft) -> Size? {
  var next: Size? = none, fewest = Int.max_value()
  for at, pair in draft.list.pairs {
    if pair.controls < fewest and @includes(pair) {
      next = at
      fewest = pair.controls
    }
  }

  next
}

fn Round.includes(self, pair: Pair) -> Bool {
  pair.trial.relation is :related(_) and not @passed_over.has(pair.prime)
}

// Gives out turns until `serve` finds a prime a control word. Returns false if the round is over.
fn Round.serve_next(
  edit self,
  edit draft: Draft,
  serve: fn(edit Round, edit Draft, Size) -> Bool,
) -> Bool {
  while @next_turn(draft) is some(owner) {
    if serve(edit self, edit draft, owner) { return true }
    @passed_over.add(draft.pair(owner).prime)
  }

  false
}

// Adds an unrelated pair. Returns false if the round is over.
pub fn Round.add_pair(edit self, edit draft: Draft) -> Bool {
  @serve_next(edit draft, add_pair_for)
}

// A prime may have joined the draft late, or had no match that fitted when it was its turn. Returns
// false if no prime could take a place from one that has at least two control words more.
pub fn share_controls(edit draft: Draft) -> Bool {
  var round = Round.new(), has_changed = false
  while round.serve_next(edit draft, take_place_for) { has_changed = true }
  has_changed
}

// ## Finding a pair

// Tries the control words in the draft's order, each in every gap.
fn add_pair_for(edit round: Round, edit draft: Draft, owner: Size) -> Bool {
  pool = draft.attempt.pool
  ideal = pool.measures_of(draft.pair(owner).prime)

  // The scan below would have to read every word to learn that none matches.
  has_free_match = pool.cues_near_in_frequency(ideal).any(each => {
    is_match(each.measures, ideal, pool.criteria) and draft.attempt.is_free(each.word)
  })

  if not has_free_match { return false }

  for i in 0..draft.cues.size {
    if not is_match(draft.cues[i].measures, ideal, pool.criteria) { continue }
    control = draft.cues[i].word
    if round.placeless.has(control) or not draft.attempt.is_free(control) { continue }

    if find_target(edit draft, control, owner, :gaps(draft.gaps_for(control))) is some(target) {
      draft.add_unrelated(control, target, owner)
      return true
    }

    round.placeless.add(control)
  }

  false
}

// Tries the places of the richer primes' unrelated pairs, each with every control word. The poorest
// primes come first in a round, so a control word that had no place for one has none for the rest.
fn take_place_for(edit round: Round, edit draft: Draft, poor: Size) -> Bool {
  places = places_to_spare(draft, draft.pair(poor).controls + 2)
  if places.is_empty() { return false }

  pool = draft.attempt.pool
  ideal = pool.measures_of(draft.pair(poor).prime)
  var matches = pool.cues_near_in_frequency(ideal)
    .filter(each => is_match(each.measures, ideal, pool.criteria))
    .map(each => each.word)
    .filter(word => not round.placeless.has(word))

  draft.attempt.rng.shuffle(edit matches)
  for place in places {
    for control in matches {
      target = find_target(edit draft, control, poor, :instead_of(place.at)) else continue
      draft.replace_unrelated(place, control, target, poor)
      return true
    }
  }

  for control in matches { round.placeless.add(control) }
  false
}

// The places of the primes that have at least this many control words, starting with the richest.
fn places_to_spare(draft: Draft, controls: Int) -> List<Place> {
  var owners = Map<Text, Size>(), places = List<Place>()
  for at, pair in draft.list.pairs {
    if pair.controls >= controls { owners[pair.trial.prime] = at }
  }

  for at, pair in draft.list.pairs {
    if pair.trial.relation is :unrelated(prime) and owners.get(prime) is some(owner) {
      places.push(Place { at, owner })
    }
  }

  places.sorted_by(place => -draft.pair(place.owner).controls)
}

// Finds a target that's unrelated to the control word, if the room admits them both. It's like the
// target of the pair at `owner` if there is such a one, since participants are timed on the target.
inline fn find_target(edit draft: Draft, control: Node, owner: Size, room: Room) -> Node? {
  if not draft.admits(control, room) { return none }

  related = draft.attempt.related_to(control)
  ideal = draft.attempt.pool.measures_of(draft.pair(owner).target)

  // `related` is asked first, since `admits` may have to try every gap.
  cue_like(draft, ideal, word => not related.has(word) and draft.admits(word, room))
}

// Returns the first allowed cue that matches, or else the first that's allowed.
fn cue_like(draft: Draft, ideal: Measures, is_allowed: fn(Node) -> Bool) -> Node? {
  criteria = draft.attempt.pool.criteria
  var fallback: Node? = none
  for Candidate { word, measures } in draft.cues {
    if is_match(measures, ideal, criteria) and is_allowed(word) { return word }
    if fallback is none and is_allowed(word) { fallback = word }
  }

  fallback
}
