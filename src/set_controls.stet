// Finds the control words that could serve an item of a set. A common target has thousands of
// primes, which is too many to try each combination of them, or each of them with each cue.
import bitset { BitSet }
import ./network { Node }
import ./pool { Pool }

// A cue is known by its position in the pool's `cues_by_frequency`.
pub type Controls {
  pool: read Pool,
  frequency_ranges: List<(Size, Size)?>,  // By a prime's node: where its matches start and end.
  positions_by_length: Map<Int, BitSet>,  // By a prime's length: the cues that match in length.
}

pub fn Controls.new(pool: Pool) -> Controls {
  var positions_by_length = Map<Int, BitSet>()
  for length in Set.of(pool.candidates.map(each => each.measures.length)) {
    edit positions = positions_by_length.get_or_insert(length, BitSet.new())
    for position, cue in pool.cues_by_frequency {
      if (cue.measures.length - length).abs() <= pool.criteria.length_tolerance {
        positions.add(position)
      }
    }
  }

  frequency_ranges = pool.measures.map(measures => some(pool.frequency_range(try measures)))
  Controls { pool, frequency_ranges, positions_by_length }
}

pub fn Controls.word_at(self, position: Size) -> Node { @pool.cues_by_frequency[position].word }

// Returns the positions of the cues that match at least one prime of each condition.
pub fn Controls.matching_each(self, primes: [List<Node>]) -> BitSet {
  require not primes.is_empty()

  var positions = @matching_any(primes[0])
  for others in primes[1..] {
    if positions.is_empty() { break }
    positions.retain_all(@matching_any(others))
  }

  positions
}

fn Controls.matching_any(self, primes: [Node]) -> BitSet {
  var by_length = Map<Int, BitSet>()
  for prime in primes {
    (start, end) = @frequency_ranges[prime] else panic("a prime is a word that can be shown")
    _ = by_length.get_or_insert(@pool.measures_of(prime).length, BitSet.new()).add_range(start, end)
  }

  var positions = BitSet.new()
  for length, edit near in by_length {
    near.retain_all(@positions_by_length[length])
    positions.add_all(near)
  }

  positions
}
