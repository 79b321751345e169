// The routes that audit a list against its study's current data, and freeze it.
import error
import json { Json }
import server/db { Tx }
import server/http { SignedIn }
import server/verbs { Verbs }
import ./access
import ./audit { Problem }
import ./criteria { Criteria }
import ./lists { ListView, Paths }
import ./norms { Norms }
import ./studies
import ./study_data
import ./trials { Trial }

pub fn add_routes(edit router: http.Router<Text>) {
  router.with(studies.long_work, group => {
    group.read("GET /lists/:id/problems", show_problems)
    group.change_after("POST /lists/:id/freeze", review, freeze)
  })
}

data Report is Json { revision: Int, problems: List<Problem> }

fn show_problems(caller: SignedIn<Text>, request: http.Request, id: Int) -> Report {
  (list, loaded) = db.snapshot(tx => {
    found = lists.find(caller, edit tx, id)
    study = studies.find(caller, edit tx, found.study_id)
    (found, study_data.load(caller, edit tx, study))
  })

  trials = list.contents.value.trials
  problems = request.compute(() => audit.problems(trials, loaded.norms(), loaded.study.criteria))
  Report { revision: loaded.study.revision, problems }
}

type Review = already_frozen(id: Int) | approved(id: Int, revision: Int, paths: Paths)

// The audit may take seconds, so it runs before the transaction that saves its result.
fn review(
  caller: SignedIn<Text>,
  take _key: http.CallKey,
  request: http.Request,
  id: Int,
) -> Review {
  (list, data_if_draft) = db.snapshot(tx => {
    found = lists.find(caller, edit tx, id)
    study = studies.find(caller, edit tx, found.study_id)
    if study.lead_id != access.account_id(caller) {
      fail error.forbidden("only the study's lead may freeze a list")
    }

    (found, if found.is_frozen() { none } else { some(study_data.load(caller, edit tx, study)) })
  })

  loaded = data_if_draft else return :already_frozen(id)
  trials = list.contents.value.trials
  paths = request.compute(() => approve(trials, loaded.norms(), loaded.study.criteria))
    else fail error.conflict(
      "the list breaks a rule on the study's current data: see /lists/{id}/problems",
      code: "list_has_problems",
    )
  :approved(id, loaded.study.revision, paths)
}

// Returns the path of each related pair, or none if the list breaks a rule.
fn approve(trials: [Trial], norms: Norms, criteria: Criteria) -> Paths? {
  claim (result is not none) == audit.is_sound(trials, norms, criteria)
  claim if result is some(paths) {
    paths.by_trial.size == trials.size
      and every i, trial in trials { is_path_of(trial, paths.by_trial[i], norms) }
  }

  if not audit.problems(trials, norms, criteria).is_empty() { return none }
  Paths { by_trial: trials.map(trial => connecting_path(trial, norms)) }
}

spec fn is_path_of(trial: Trial, path: List<Text>?, norms: Norms) -> Bool {
  :related(distance) = trial.relation else return path is none
  path is some(words)
    and words.size == distance + 1
    and norms.is_path(words, trial.prime, trial.target)
}

fn connecting_path(trial: Trial, norms: Norms) -> List<Text>? {
  claim is_path_of(trial, result, norms)
    or (trial.relation is :related(distance) and not audit.is_at_distance(trial, distance, norms))

  norms.shortest_path(trial.prime, trial.target, try trial.distance())
}

fn freeze(caller: SignedIn<Text>, edit tx: Tx, outcome: Review) -> ListView {
  match outcome {
    :already_frozen(id) => lists.find(caller, edit tx, id).view()
    :approved(id, revision, paths) => {
      list = lists.find(caller, edit tx, id)
      if list.is_frozen() { return list.view() }

      studies.hold_revision(caller, edit tx, list.study_id, revision)
      tx.must_change("""
        update {access.lists(caller)}
        set frozen_at = now(), revision = {revision}, paths = {json.AsText(paths)} where id = {id}
        """)
      lists.find(caller, edit tx, id).view()
    }
  }
}
