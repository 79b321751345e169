// What a study asks of its lists. It's chosen when the study starts, and never changes.
import json { Json }
import sql { Row }

// A number of links. Association networks are only a few links across, so the limit is generous.
pub type Distance = Int where 1 <= it <= 20

type MinCount = Int where it >= 1
type Letters = Int where it >= 0
type Percent = Int where 0 <= it <= 100_000

pub data Criteria {
  // Two words are related if a path of at most this many links leads from either to the other.
  depth: Distance,
  // A cue is linked to a response once this many people have given it.
  min_count: MinCount = 1,
  // How far a control word may be from the prime that it matches.
  length_tolerance: Letters,
  frequency_tolerance_percent: Percent,
}

pub Criteria is Json
pub Criteria is Row
