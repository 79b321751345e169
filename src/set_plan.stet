// How many targets a set should have, in which conditions, and how far it falls short.
import json { Json }
import ./criteria { Distance }
import ./plan { Count }

type Targets = Count where it >= 1
type RunLength = Int where it >= 1

type Distances = List<Distance>
  where 1 <= it.size == Set.of(it).size, "must name at least one distance, and each only once"

pub data SetPlan {
  targets: Targets,
  distances: Distances,
  max_run: RunLength = 3,  // The most trials of one condition that a list may have in a row.
  seed: u32 = 0,
}

pub SetPlan is Json

// The conditions are numbered from 0: the distances, shortest first, and then unrelated. A set has
// as many lists.
pub fn SetPlan.condition_count(self) -> Int { @distances.size + 1 }

// The unrelated condition has no distance.
pub fn SetPlan.distance_of(self, condition: Int) -> Distance? { @distances.sorted().get(condition) }

pub data SetShortfall { wanted: Int, found: Int }
pub SetShortfall is Json

pub fn SetPlan.shortfalls(self, found: Int) -> List<SetShortfall> {
  if found < @targets { [SetShortfall { wanted: @targets, found }] } else { [] }
}
