// The trials of one list while it's drafted, and where a word may join them.
import bitset { BitSet }
import ./network { Node }

// Gap n is just before `pairs[n]`, and one more gap is at the end. Each search has its own type for
// a pair.
pub type Sequence<P> {
  pub pairs: List<P> = [],  // A pair may be edited in place, but only `insert` may add one.
  // For each pair, the words that its neighbors may not have. They're kept apart from the pairs, so
  // that a scan of the gaps is quick.
  related: List<BitSet> = [],
}

pub fn Sequence.new() -> Sequence<P> { Sequence {} }

pub fn Sequence.insert(edit self, gap: Size, take pair: P, take related: BitSet) {
  @pairs.insert(gap, pair)
  @related.insert(gap, related)
}

pub fn Sequence.replace(edit self, at: Size, take pair: P, take related: BitSet) {
  @pairs[at] = pair
  @related[at] = related
}

// Whether a trial that shows the word may take the place of `pairs[start..end]`.
pub fn Sequence.fits_instead_of(self, word: Node, start: Size, end: Size) -> Bool {
  (start == 0 or not @related[start - 1].has(word))
    and (end == @related.size or not @related[end].has(word))
}

pub fn Sequence.fits(self, word: Node, gap: Size) -> Bool { @fits_instead_of(word, gap, gap) }

pub fn Sequence.fits_any(self, word: Node, gaps: [Size]) -> Bool {
  gaps.any(gap => @fits(word, gap))
}

// Returns those of the gaps that the word fits.
pub fn Sequence.narrow(self, gaps: [Size], word: Node) -> List<Size> {
  gaps.filter(gap => @fits(word, gap))
}

pub inline fn Sequence.gaps_where(self, is_wanted: fn(Size) -> Bool) -> List<Size> {
  var gaps = List<Size>()
  gaps.reserve(@related.size + 1)
  for gap in 0..=@related.size {
    if is_wanted(gap) { gaps.push(gap) }
  }

  gaps
}
