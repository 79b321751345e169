// What a list is made of. In each trial a participant sees the prime, and then the target.
import json { Json }
import ./criteria { Distance }

// A related pair is direct at a distance of 1, and otherwise indirect. An unrelated pair's prime is
// a control word, which is matched to the prime of a related pair.
pub type Relation = related(distance: Distance) | unrelated(matched_to: Text)

pub data Trial { prime: Text, target: Text, relation: Relation }
pub Trial is Json

pub fn Trial.distance(self) -> Distance? {
  claim match @relation {
    :related(distance) => result == distance
    :unrelated(_) => result is none
  }

  if @relation is :related(distance) { distance } else { none }
}

pub type Condition = direct | indirect | unrelated
pub Condition is Json

pub fn Condition.at(distance: Distance?) -> Condition {
  claim (result is :unrelated) == (distance is none), (result is :direct) == (distance == 1)

  match distance {
    none => :unrelated
    some(1) => :direct
    some(_) => :indirect
  }
}
