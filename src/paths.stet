// The paths that the lead receives with a frozen list, whether it's single or one of a set's.
import json { Json }
import ./audit
import ./norms { Norms }
import ./trials { Trial }

// An unrelated trial has no path.
pub data Paths { by_trial: List<List<Text>?> }
pub Paths is Json { is_saved = true }

pub spec fn is_path_of(trial: Trial, path: List<Text>?, norms: Norms) -> Bool {
  :related(distance) = trial.relation else return path is none
  path is some(words)
    and words.size == distance + 1
    and norms.is_path(words, trial.prime, trial.target)
}

pub fn connecting_paths(trials: [Trial], norms: Norms) -> Paths {
  Paths { by_trial: trials.map(trial => connecting_path(trial, norms)) }
}

fn connecting_path(trial: Trial, norms: Norms) -> List<Text>? {
  claim is_path_of(trial, result, norms)
    or (trial.relation is :related(distance) and not audit.is_at_distance(trial, distance, norms))

  norms.shortest_path(trial.prime, trial.target, try trial.distance())
}
