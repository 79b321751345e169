// How a reply shows the trials of a list, whether it's single or one of a set's.
import json { Json }
import ./criteria { Distance }
import ./paths { Paths }
import ./trials { Condition, Trial }

pub data TrialView {
  prime: Text,
  target: Text,
  condition: Condition,
  distance: Distance?,
  matched_to: Text?,
  path: List<Text>? = none,
}

pub TrialView is Json

pub spec fn TrialView.shows(self, trial: Trial) -> Bool {
  @prime == trial.prime and @target == trial.target and match trial.relation {
    :related(1) => @condition is :direct and @distance == 1 and @matched_to is none
    :related(distance) => @condition is :indirect and @distance == distance and @matched_to is none
    :unrelated(prime) => @condition is :unrelated and @distance is none and @matched_to == prime
  }
}

pub spec fn have_paths(views: [TrialView], paths: Paths) -> Bool {
  views.size == paths.by_trial.size and every at, view in views { view.path == paths.by_trial[at] }
}

pub spec fn have_no_paths(views: [TrialView]) -> Bool {
  every view in views { view.path is none }
}

// A draft has no paths yet.
pub fn views_of(trials: [Trial], frozen_paths: read Paths?) -> List<TrialView> {
  require if frozen_paths is some(paths) { paths.by_trial.size == trials.size }
  claim result.size == trials.size and every at, trial in trials { result[at].shows(trial) }
  claim match frozen_paths {
    some(paths) => have_paths(result, paths)
    none => have_no_paths(result)
  }

  var views = trials.map(view_of)
  if frozen_paths is some(paths) {
    for at, path in paths.by_trial { views[at].path = path }
  }

  views
}

fn view_of(trial: Trial) -> TrialView {
  TrialView {
    prime: trial.prime,
    target: trial.target,
    condition: Condition.at(trial.distance()),
    distance: trial.distance(),
    matched_to: if trial.relation is :unrelated(prime) { prime } else { none },
  }
}

// Writing a reply's trials as JSON loses nothing of them.
pub proof fn trials_read_back(views: List<TrialView>) {
  claim json.try_decode<List<TrialView>>(json.encode(views)) == views
}
