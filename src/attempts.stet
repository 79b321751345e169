// What the searches for a list and for a set have in common. Each is greedy, so it's tried several
// times, with the words in another random order.
import bitset { BitSet }
import random { Rng }
import ./network { Node, Sweep }
import ./pool { Pool }

// An unlucky early choice can block the rest, so a short draft is started afresh while that's
// cheap. The work is counted and not timed, so that a seed always gives the same draft.
pub const max_attempts = 50
const max_searches_before_retry = 5_000

// What one attempt found, and how many searches of the network that took.
pub data Outcome<T, Rank> { found: T, rank: Rank, is_full: Bool, searches: Int }

// Returns what was found by the first attempt that has the highest rank.
pub fn best_of<T: Owned, Rank: Ordered + Owned>(
  count: Int,
  pool: Pool,
  seed: u32,
  search: fn(take Attempt) -> Outcome<T, Rank>,
) -> T {
  require count >= 1

  var best = search(Attempt.new(pool, random.stream(seed, 0))), searches = best.searches
  for number in 1..count {
    if best.is_full or searches > max_searches_before_retry { break }

    outcome = search(Attempt.new(pool, random.stream(seed, number)))
    searches += outcome.searches
    if outcome.rank > best.rank { best = outcome }
  }

  take best.found
}

// One attempt's random numbers, the words that it has left, and the work that it has done.
pub type Attempt {
  pub pool: read Pool,
  pub rng: Rng,
  pub searches: Int = 0,
  free: List<Bool>,  // By node.
  sweep: Sweep = Sweep.new(),
}

pub fn Attempt.new(pool: Pool, take rng: Rng) -> Attempt {
  Attempt { pool, rng, free: pool.measures.map(measures => measures is not none) }
}

// Whether the word can be shown, and isn't in the draft yet.
pub fn Attempt.is_free(self, word: Node) -> Bool { @free[word] }

pub fn Attempt.take_word(edit self, word: Node) { @free[word] = false }

pub fn Attempt.give_back(edit self, word: Node) { @free[word] = true }

// The words that this one leads to, by their distance from it.
pub fn Attempt.rings_ahead(edit self, word: Node, depth: Size) -> List<List<Node>> {
  @pool.norms.lexicon.network.rings(word, depth, edit @sweep)
}

// The words that lead to this one, by their distance to it.
pub fn Attempt.rings_behind(edit self, word: Node, depth: Size) -> List<List<Node>> {
  @pool.norms.backward.rings(word, depth, edit @sweep)
}

// The words that can be shown and are within the study's depth of this one, including itself.
pub fn Attempt.related_to(edit self, word: Node) -> BitSet {
  @searches += 2
  ahead = @rings_ahead(word, @pool.criteria.depth)
  behind = @rings_behind(word, @pool.criteria.depth)

  var related = BitSet.new()
  for ring in ahead + behind {
    for node in ring {
      if @pool.can_show(node) { related.add(node) }
    }
  }

  related
}
