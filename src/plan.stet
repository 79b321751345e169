// How many pairs of each kind a list should have, and how far it falls short.
import json { Json }
import ./criteria { Distance }
import ./trials { Condition, Trial }

// This is hours of testing for one participant.
pub const max_trials = 2_000

pub type Count = Int where 0 <= it <= max_trials
type IndirectDistance = Distance where it >= 2

pub data Indirect { distance: IndirectDistance, count: Count }

type IndirectCounts = List<Indirect>
  where has_each_distance_once(it), "must name each distance once"

fn has_each_distance_once(counts: [Indirect]) -> Bool {
  Set.of(counts.map(each => each.distance)).size == counts.size
}

pub data Plan {
  direct: Count = 0,
  indirect: IndirectCounts = [],
  unrelated: Count = 0,
  seed: u32 = 0,
}

pub Plan is Json

// Unrelated pairs have no distance.
pub data Quota { distance: Distance?, count: Count }

pub fn Plan.quotas(self) -> List<Quota> {
  var quotas: List<Quota> = [Quota { distance: 1, count: @direct }]
  quotas += @indirect.map(each => Quota { distance: each.distance, count: each.count })
  quotas.push(Quota { distance: none, count: @unrelated })
  quotas
}

pub fn Plan.size(self) -> Int { @quotas().sum(quota => quota.count) }

pub data Shortfall { condition: Condition, distance: Distance?, wanted: Int, found: Int }
pub Shortfall is Json

pub fn Plan.shortfalls(self, trials: [Trial]) -> List<Shortfall> {
  claim @has_shortfalls(trials, result)

  @quotas()
    .map(quota => Shortfall {
      condition: Condition.at(quota.distance),
      distance: quota.distance,
      wanted: quota.count,
      found: trials.count(trial => trial.distance() == quota.distance),
    })
    .filter(each => each.found < each.wanted)
}

// Each kind of pair that the list has too few of is reported, and nothing else is.
pub spec fn Plan.has_shortfalls(self, trials: [Trial], shortfalls: [Shortfall]) -> Bool {
  is_accounted_for(1, @direct, trials, shortfalls)
    and (every each in @indirect {
      is_accounted_for(each.distance, each.count, trials, shortfalls)
    })
    and is_accounted_for(none, @unrelated, trials, shortfalls)
    and every each in shortfalls {
      @asks_for(each) and each.found == pair_count(trials, each.distance) < each.wanted
    }
}

spec fn Plan.asks_for(self, shortfall: Shortfall) -> Bool {
  Shortfall { condition, distance, wanted, found: _ } = shortfall
  match condition {
    :direct => distance == 1 and wanted == @direct
    :indirect => any each in @indirect { distance == each.distance and wanted == each.count }
    :unrelated => distance is none and wanted == @unrelated
  }
}

spec fn pair_count(trials: [Trial], distance: Distance?) -> Int {
  trials.count(trial => trial.distance() == distance)
}

// The list has the pairs that were wanted, or else a shortfall says how many it has.
spec fn is_accounted_for(
  distance: Distance?,
  wanted: Int,
  trials: [Trial],
  shortfalls: [Shortfall],
) -> Bool {
  found = pair_count(trials, distance)
  found >= wanted or any each in shortfalls {
    each.distance == distance and each.wanted == wanted and each.found == found
  }
}
