// The trials of one list while it's drafted, and where a word may join them.
import bitset { BitSet }
import ./network { Node }

// A trial's neighbors may not have a word of `related`. Each search has its own type for a pair.
pub data Slot<P> { pair: P, related: BitSet }

// Gap n is just before `slots[n]`, and one more gap is at the end.
pub data Sequence<P> { slots: List<Slot<P>> = [] }

// Whether a trial that shows the word may take the place of `slots[start..end]`.
pub fn Sequence.fits_instead_of(self, word: Node, start: Size, end: Size) -> Bool {
  (start == 0 or not @slots[start - 1].related.has(word))
    and (end == @slots.size or not @slots[end].related.has(word))
}

pub fn Sequence.fits(self, word: Node, gap: Size) -> Bool { @fits_instead_of(word, gap, gap) }

pub fn Sequence.fits_any(self, word: Node, gaps: [Size]) -> Bool {
  gaps.any(gap => @fits(word, gap))
}

// Returns those of the gaps that the word fits.
pub fn Sequence.narrow(self, gaps: [Size], word: Node) -> List<Size> {
  gaps.filter(gap => @fits(word, gap))
}

pub inline fn Sequence.gaps_where(self, is_wanted: fn(Size) -> Bool) -> List<Size> {
  var gaps = List<Size>()
  gaps.reserve(@slots.size + 1)
  for gap in 0..=@slots.size {
    if is_wanted(gap) { gaps.push(gap) }
  }

  gaps
}
