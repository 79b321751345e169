// A study's association norms: which words lead to which, and which of them a list may show.
import ./criteria { Criteria, Distance }
import ./network { Network, Node }
import ./spelling

pub type FourPlaces = Decimal(4)
pub const max_frequency = 1_000_000_000_000

// In any unit that's proportional to how often a word is used, such as uses per million words.
pub type Frequency = FourPlaces where 0 <= it <= max_frequency

pub type Norms {
  // Each word of `words` is the node of that number.
  pub readonly words: List<Text> = [],
  pub readonly nodes: Map<Text, Node> = Map(),
  pub readonly network: Network = Network.new(),
  pub readonly backward: Network = Network.new(),
  // Only these words may be shown. A path may pass through the others too.
  pub readonly frequencies: Map<Text, Frequency> = Map(),
  // The words that someone was asked about. Nobody knows what the others lead to.
  pub readonly cues: Set<Text> = Set(),
}
  claim @words.size == @network.size() and @backward.is_reverse_of(@network)
  claim every word, node in @nodes { node < @words.size and @words[node] == word }
  claim every node, word in @words { @nodes.get(word) == node }
  claim every word, _ in @frequencies { @nodes.has(word) }

pub fn Norms.new(take cues: Set<Text>) -> Norms { Norms { cues } }

fn Norms.add_word(edit self, word: Str) -> Node {
  claim @nodes.get(word) == result and @words.size >= (old @words).size
  claim @has_same_links(old self) and identical(@frequencies, old @frequencies)
  claim identical(@cues, old @cues)

  if @nodes.get(word) is some(node) { return node }
  node = @network.add_node()
  _ = @backward.add_node()
  @words.push(word)
  @nodes[word] = node
  node
}

pub fn Norms.add_usable_word(edit self, word: Str, frequency: Frequency) {
  claim @has_same_links(old self) and @frequencies.get(word) == frequency
  claim identical(@cues, old @cues)
  claim every other: Text {
    other == word or @frequencies.get(other) == (old @frequencies).get(other)
  }

  _ = @add_word(word)
  @frequencies[word] = frequency
}

pub fn Norms.add_link(edit self, cue: Str, response: Str) {
  claim identical(@frequencies, old @frequencies) and identical(@cues, old @cues)
  claim every one: Text {
    every other: Text {
      @has_link(one, other)
        == ((old self).has_link(one, other) or (one == cue and other == response))
    }
  }

  from = @add_word(cue)
  to = @add_word(response)
  @network.add_link(from, to)
  @backward.add_link(to, from)
}

// ## Paths between words

pub spec fn Norms.has_link(self, cue: Str, response: Str) -> Bool {
  @nodes.get(cue) is some(from) and @nodes.get(response) is some(to) and @network.has_link(from, to)
}

pub spec fn Norms.has_same_links(self, other: Norms) -> Bool {
  every cue: Text {
    every response: Text { @has_link(cue, response) == other.has_link(cue, response) }
  }
}

// Whether following at most `steps` links leads from one word to the other.
pub spec fn Norms.reaches(self, start: Str, end: Str, steps: Int) -> Bool {
  @nodes.get(start) is some(from)
    and @nodes.get(end) is some(to)
    and @network.reaches(from, to, steps)
}

pub spec fn Norms.is_path(self, path: [Text], start: Str, end: Str) -> Bool {
  path.size > 0
    and path[0] == start
    and path[path.size - 1] == end
    and every i in 1..path.size { @has_link(path[i - 1], path[i]) }
}

// `reaches` overlooks no chain of words, however the network numbers them.
pub proof fn Norms.no_path_is_overlooked(self, path: [Text], start: Str, end: Str, steps: Int) {
  require @is_path(path, start, end), 1 <= path.size - 1 <= steps
  claim @reaches(start, end, steps)

  nodes = path.map(word => @nodes.get(word) else 0)
  @network.no_path_is_overlooked(nodes, nodes[0], nodes[nodes.size - 1], steps)
}

// Returns a path with the fewest links, including both ends, unless it needs more than `depth`.
pub fn Norms.shortest_path(self, start: Str, end: Str, depth: Size) -> List<Text>? {
  claim (result is not none) == @reaches(start, end, depth)
  claim if result is some(path) {
    @is_path(path, start, end)
      and path.size - 1 <= depth
      and (every steps in path.size - 1..=depth { @reaches(start, end, steps) })
      and not @reaches(start, end, path.size - 2)
  }

  path = try @network.shortest_path(@backward, try @nodes.get(start), try @nodes.get(end), depth)
  path.map(node => @words[node])
}

// ## Matching

pub data Measures { length: Int, frequency: Frequency }

pub fn Norms.measures(self, word: Str) -> Measures? {
  Measures { length: spelling.length(word), frequency: try @frequencies.get(word) }
}

// Both tolerances include their ends, and the percentage is of the prime's frequency.
pub fn is_match(control: Measures, prime: Measures, criteria: Criteria) -> Bool {
  frequency_gap = i128((control.frequency.units - prime.frequency.units).abs())
  (control.length - prime.length).abs() <= criteria.length_tolerance
    and frequency_gap * 100 <= i128(prime.frequency.units) * criteria.frequency_tolerance_percent
}
