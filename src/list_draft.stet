// A single list while the search adds to it. This keeps its trials, its free words and each prime's
// count of control words in step, and leaves the choice of pairs to others.
import bitset { BitSet }
import ./attempts { Attempt }
import ./criteria { Distance }
import ./network { Node }
import ./pool { Candidate }
import ./sequence { Sequence }
import ./trials { Relation, Trial }

// A trial that's in the draft.
pub data Pair {
  trial: Trial,
  prime: Node,
  target: Node,
  number: Int,        // How many trials were added before it.
  controls: Int = 0,  // How many control words are matched to its prime.
}

pub type Draft {
  pub attempt: Attempt,
  pub readonly candidates: List<Candidate>,  // Shuffled.
  pub readonly cues: List<Candidate>,        // In the same order.
  pub readonly list: Sequence<Pair> = Sequence.new(),
}

pub fn Draft.new(take attempt: Attempt) -> Draft {
  var candidates = copy attempt.pool.candidates
  attempt.rng.shuffle(edit candidates)
  cues = candidates.filter(each => attempt.pool.cues.has(each.word))
  Draft { attempt, candidates, cues }
}

pub fn Draft.size(self) -> Size { @list.pairs.size }

pub fn Draft.pair(self, at: Size) -> read Pair { @list.pairs[at] }

pub fn Draft.trials(self) -> List<Trial> { @list.pairs.map(pair => pair.trial) }

// The unrelated pairs have no distance.
pub fn Draft.found_at(self, distance: Distance?) -> Int {
  @list.pairs.count(pair => pair.trial.distance() == distance)
}

// ## Where a word fits

// A new pair goes into one of these gaps, or takes the place of the pair at this position.
pub type Room = gaps(List<Size>) | instead_of(Size)

// Whether a new pair could show the word there. It may keep a word of the pair that it replaces.
pub inline fn Draft.admits(self, word: Node, room: Room) -> Bool {
  match room {
    :gaps(gaps) => @attempt.is_free(word) and @list.fits_any(word, gaps)
    :instead_of(at) => {
      may_use = @attempt.is_free(word) or word == @pair(at).prime or word == @pair(at).target
      may_use and @list.fits_instead_of(word, at, at + 1)
    }
  }
}

pub fn Draft.is_available(self, word: Node) -> Bool {
  @attempt.is_free(word) and any gap in 0..=@size() { @list.fits(word, gap) }
}

pub fn Draft.gaps_for(self, word: Node) -> List<Size> {
  @list.gaps_where(gap => @list.fits(word, gap))
}

// The gaps that a draft of this size didn't have yet. An empty draft's one gap is always new.
pub fn Draft.gaps_opened_since(self, size: Int) -> List<Size> {
  var gaps: List<Size> = if @list.pairs.is_empty() { [0] } else { [] }
  for at, pair in @list.pairs {
    if pair.number >= size { gaps.extend([at, at + 1]) }
  }

  gaps.dedup()
  gaps
}

// ## Changes

pub fn Draft.add_related(edit self, prime: Node, target: Node, distance: Distance) {
  @insert(prime, target, :related(distance))
}

// `owner` is the position of the related pair that the control word is matched to.
pub fn Draft.add_unrelated(edit self, control: Node, target: Node, owner: Size) {
  @list.pairs[owner].controls += 1
  @insert(control, target, :unrelated(@pair(owner).trial.prime))
}

// The positions of an unrelated pair, and of the related pair that it's matched to.
pub data Place { at: Size, owner: Size }

pub fn Draft.replace_unrelated(
  edit self,
  place: Place,
  control: Node,
  target: Node,
  new_owner: Size,
) {
  Place { at, owner } = place
  @attempt.give_back(@pair(at).prime)
  @attempt.give_back(@pair(at).target)
  @list.pairs[owner].controls -= 1
  @list.pairs[new_owner].controls += 1
  relation = Relation.unrelated(@pair(new_owner).trial.prime)
  (pair, related) = @take_words(control, target, relation, @pair(at).number)
  @list.replace(at, pair, related)
}

fn Draft.insert(edit self, prime: Node, target: Node, take relation: Relation) {
  gaps = @list.narrow(@gaps_for(prime), target)
  gap = @attempt.rng.choice(gaps) else panic("a pair is only chosen if it fits into a gap")
  (pair, related) = @take_words(prime, target, relation, @size())
  @list.insert(gap, pair, related)
}

// Returns the pair, with the words that its neighbors may not have.
fn Draft.take_words(
  edit self,
  prime: Node,
  target: Node,
  take relation: Relation,
  number: Int,
) -> (Pair, BitSet) {
  @attempt.take_word(prime)
  @attempt.take_word(target)

  var related = @attempt.related_to(prime)
  related.add_all(@attempt.related_to(target))

  words = @attempt.pool.norms.lexicon.words
  trial = Trial { prime: words[prime], target: words[target], relation }
  (Pair { trial, prime, target, number }, related)
}
