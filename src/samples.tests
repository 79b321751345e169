// Small studies for the tests of several modules.
import ./criteria { Criteria, Distance }
import ./norms { Norms }

pub fn to_depth(depth: Distance) -> Criteria {
  Criteria { depth, length_tolerance: 0, frequency_tolerance_percent: 10 }
}

// Reads chains such as "leeuw>tijger>strepen tafel". Every word is usable, with a frequency of 10,
// and is a cue unless it's in `never_asked`.
pub fn norms_of(chains: Str, never_asked: Str = "") -> Norms {
  cues = chains.replace(">", " ").words().filter(word => not never_asked.words().has(word))
  var norms = Norms.new(Set.of(cues.map(word => copy word)))
  for chain in chains.words() {
    words = chain.split('>').list()
    for word in words { norms.add_usable_word(word, 10) }
    for i in 1..words.size { norms.add_link(words[i - 1], words[i]) }
  }

  norms
}
