// Finds the control words that could serve an item. A common target has thousands of primes, which
// is too many to try each combination of them, or each of them with each cue.
import bitset { BitSet }
import ./network { Node }
import ./pool { Candidate, Pool }

// The cues are sorted by length and then by frequency, so a prime's matches are in a few ranges.
pub type Controls { pool: read Pool, cues: List<Candidate>, groups: List<Group> }

// The cues of one length are `cues[start..end]`.
data Group { length: Int, start: Size, end: Size }

pub fn Controls.new(pool: Pool) -> Controls {
  cues = pool.cues_by_frequency.sorted_by(each => each.measures.length)
  var groups = List<Group>()
  for group in cues.chunks_by(each => each.measures.length) {
    start = groups.last()?.end else 0
    groups.push(Group { length: group[0].measures.length, start, end: start + group.size })
  }

  Controls { pool, cues, groups }
}

pub fn Controls.word_at(self, position: Size) -> Node { @cues[position].word }

// Returns the positions of the cues that match at least one prime of each condition.
pub fn Controls.matching_each(self, primes: [List<Node>]) -> BitSet {
  require not primes.is_empty()

  var positions = @matching_any(primes[0])
  for others in primes[1..] {
    if positions.is_empty() { break }
    positions.retain_all(@matching_any(others))
  }

  positions
}

fn Controls.matching_any(self, primes: [Node]) -> BitSet {
  var positions = BitSet.new()
  for prime in primes {
    ideal = @pool.measures_of(prime)
    for Group { length, start, end } in @groups {
      if (length - ideal.length).abs() > @pool.criteria.length_tolerance { continue }
      from = @cues[start..end].partition_point(each => @pool.frequency_side(each, ideal) < 0)
      to = @cues[start..end].partition_point(each => @pool.frequency_side(each, ideal) <= 0)
      if from < to { _ = positions.add_range(start + from, start + to) }
    }
  }

  positions
}
