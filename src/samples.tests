// Small studies for the tests of several modules.
import ./criteria { Criteria, Distance }
import ./lexicon { Lexicon }
import ./norms { Frequency, Norms }

pub fn to_depth(depth: Distance) -> Criteria {
  Criteria { depth, length_tolerance: 0, frequency_tolerance_percent: 10 }
}

// `words` are those that may be shown, and each link is a cue with its response.
pub fn norms_from(words: [(Text, Frequency)], links: [(Text, Text)], cues: [Text]) -> Norms {
  var lexicon = Lexicon.new()
  for (word, _) in words { _ = lexicon.add_word(word) }
  for (cue, response) in links { lexicon.add_link(cue, response) }
  Norms.new(lexicon, Map.of_pairs(words), Set.of(cues))
}

// Reads chains such as "leeuw>tijger>strepen tafel". Every word is usable, with a frequency of 10,
// and is a cue unless it's in `never_asked`.
pub fn norms_of(chains: Str, never_asked: Str = "") -> Norms {
  var words = List<Text>(), links = List<(Text, Text)>()
  for chain in chains.words() {
    linked = chain.split('>').map(word => copy word)
    words += linked
    for i in 1..linked.size { links.push((linked[i - 1], linked[i])) }
  }

  cues = words.filter(word => not never_asked.words().has(word))
  norms_from(words.map(word => (word, Frequency(10))), links, cues)
}

pub fn set_frequency(edit norms: Norms, word: Str, frequency: Frequency) {
  var frequencies = copy norms.frequencies
  frequencies[word] = frequency
  norms = Norms.new(norms.lexicon, frequencies, norms.cues)
}
