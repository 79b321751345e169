// A study's association norms: which words lead to which, and which of them a list may show.
import ./criteria { Criteria, Distance }
import ./lexicon { Lexicon }
import ./network { Network }
import ./spelling

pub type FourPlaces = Decimal(4)
pub const max_frequency = 1_000_000_000_000

// In any unit that's proportional to how often a word is used, such as uses per million words.
pub type Frequency = FourPlaces where 0 <= it <= max_frequency

pub type Norms {
  pub readonly lexicon: Lexicon,
  // The links from each response to its cues. A seed's set depends on their order.
  pub readonly backward: Network,
  // Only these words may be shown. A path may pass through the others too.
  pub readonly frequencies: Map<Text, Frequency>,
  // The words that someone was asked about. Nobody knows what the others lead to.
  pub readonly cues: Set<Text>,
}
  claim @backward.is_reverse_of(@lexicon.network)
  claim every word, _ in @frequencies { @lexicon.nodes.has(word) }

pub fn Norms.new(
  take lexicon: Lexicon,
  take frequencies: Map<Text, Frequency>,
  take cues: Set<Text>,
) -> Norms {
  proved require every word, _ in frequencies { lexicon.nodes.has(word) }

  backward = lexicon.network.reversed()
  Norms { lexicon, backward, frequencies, cues }
}

// ## Paths between words

// Whether following at most `steps` links leads from one word to the other.
pub spec fn Norms.reaches(self, start: Str, end: Str, steps: Int) -> Bool {
  @lexicon.nodes.get(start) is some(from)
    and @lexicon.nodes.get(end) is some(to)
    and @lexicon.network.reaches(from, to, steps)
}

pub spec fn Norms.is_path(self, path: [Text], start: Str, end: Str) -> Bool {
  path.size > 0
    and path[0] == start
    and path[path.size - 1] == end
    and every i in 1..path.size { @lexicon.has_link(path[i - 1], path[i]) }
}

// `reaches` overlooks no chain of words, however the network numbers them.
pub proof fn Norms.no_path_is_overlooked(self, path: [Text], start: Str, end: Str, steps: Int) {
  require @is_path(path, start, end), 1 <= path.size - 1 <= steps
  claim @reaches(start, end, steps)

  nodes = path.map(word => @lexicon.nodes.get(word) else 0)
  @lexicon.network.no_path_is_overlooked(nodes, nodes[0], nodes[nodes.size - 1], steps)
}

// Returns a path with the fewest links, including both ends, unless it needs more than `depth`.
pub fn Norms.shortest_path(self, start: Str, end: Str, depth: Size) -> List<Text>? {
  claim (result is not none) == @reaches(start, end, depth)
  claim if result is some(path) {
    @is_path(path, start, end)
      and path.size - 1 <= depth
      and (every steps in path.size - 1..=depth { @reaches(start, end, steps) })
      and not @reaches(start, end, path.size - 2)
  }

  path = try @lexicon.network.shortest_path(
    @backward,
    try @lexicon.nodes.get(start),
    try @lexicon.nodes.get(end),
    depth,
  )
  path.map(node => @lexicon.words[node])
}

// ## Matching

pub data Measures { length: Int, frequency: Frequency }

pub fn Norms.measures(self, word: Str) -> Measures? {
  Measures { length: spelling.length(word), frequency: try @frequencies.get(word) }
}

// Both tolerances include their ends, and the percentage is of the prime's frequency.
pub fn is_match(control: Measures, prime: Measures, criteria: Criteria) -> Bool {
  frequency_gap = i128((control.frequency.units - prime.frequency.units).abs())
  (control.length - prime.length).abs() <= criteria.length_tolerance
    and frequency_gap * 100 <= i128(prime.frequency.units) * criteria.frequency_tolerance_percent
}
