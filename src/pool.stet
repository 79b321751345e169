// The words that a search may choose from, arranged so that it can find them quickly.
import bitset { BitSet }
import ./criteria { Criteria }
import ./network { Node }
import ./norms { Measures, Norms, is_match }

pub data Pool {
  norms: read Norms,
  criteria: Criteria,
  measures: List<Measures?>,    // By node. It's none for a word that can't be shown.
  candidates: List<Candidate>,  // In the order of their nodes.
  linked: BitSet,               // Those of them that lead to some word.
  cues: BitSet,                 // Those of them that an unrelated pair may have.
  cues_by_frequency: List<Candidate>,
}

pub fn Pool.new(norms: Norms, criteria: Criteria) -> Pool {
  measures = norms.lexicon.words.map(word => norms.measures(word))
  var candidates = List<Candidate>(), linked = BitSet.new(), cues = BitSet.new()
  for word, measured in measures {
    candidates.push(Candidate { word, measures: measured else continue })
    if not norms.lexicon.network.links[word].is_empty() { linked.add(word) }
    if norms.cues.has(norms.lexicon.words[word]) { cues.add(word) }
  }

  cues_by_frequency =
    candidates.filter(each => cues.has(each.word)).sorted_by(each => each.measures.frequency)
  Pool { norms, criteria, measures, candidates, linked, cues, cues_by_frequency }
}

// The cues that would match if they had the right length.
pub fn Pool.cues_near_in_frequency(self, ideal: Measures) -> [Candidate] {
  (start, end) = @frequency_range(ideal)
  @cues_by_frequency[start..end]
}

// Where those cues start and end in `cues_by_frequency`.
pub fn Pool.frequency_range(self, ideal: Measures) -> (Size, Size) {
  start = @cues_by_frequency.partition_point(each => @frequency_side(each, ideal) < 0)
  end = @cues_by_frequency.partition_point(each => @frequency_side(each, ideal) <= 0)
  (start, end)
}

// Returns -1 if the word is too rare to match, 1 if it's too common, and otherwise 0.
fn Pool.frequency_side(self, candidate: Candidate, ideal: Measures) -> Int {
  frequency = candidate.measures.frequency
  if is_match(Measures { ..ideal, frequency }, ideal, @criteria) { return 0 }
  if frequency < ideal.frequency { -1 } else { 1 }
}

pub fn Pool.can_show(self, word: Node) -> Bool { @measures[word] is not none }

pub fn Pool.measures_of(self, word: Node) -> Measures {
  @measures[word] else panic("a trial only has words that can be shown")
}

// A word that can be shown. Its measures are beside it, so that a scan for a match is quick.
pub data Candidate { word: Node, measures: Measures }
