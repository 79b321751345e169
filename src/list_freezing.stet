// The routes that audit a single list against its study's current data, and freeze it.
// src/drafts.stet has what they share with those for sets, and says why each has its own handlers.
import error
import json
import server/db { Db, Tx }
import server/http { SignedIn }
import server/verbs { Verbs }
import ./access
import ./audit { Problem }
import ./criteria { Criteria }
import ./drafts { Approval, Report, Review }
import ./lists { Contents, ListView, SavedList }
import ./norms { Norms }
import ./paths { Paths, connecting_paths, is_path_of }
import ./studies
import ./study_data { StudyData }
import ./trial_views { have_paths }
import ./trials { Trial }

pub fn add_routes(edit router: http.Router<Text>) {
  router.with(studies.long_work, group => {
    group.read("GET /lists/:id/problems", show_problems)
    group.change_after("POST /lists/:id/freeze", review, freeze)
  })
}

fn show_problems(caller: SignedIn<Text>, request: http.Request, id: Int) -> Report<Problem> {
  // It reports what the audit finds in the whole of this list, on its study's data.
  claim before study_data.load(_, _, study) { drafts.is_study_of<SavedList>(id, study) }
  claim before audit.problems(audited, _, _) {
    last drafts.find<SavedList>(_, _, asked) returned list
      and asked == id
      and audited == list.contents.value.trials
  }

  claim before audit.problems(_, norms, criteria) {
    any StudyData.norms(loaded) returned built {
      loaded.was_loaded() and identical(built, norms) and criteria == loaded.study.criteria
    }
  }

  claim if succeeds {
    any audit.problems returned found { result.problems == found }
  }

  study_data.in_turn(() => {
    (list, loaded) = drafts.load<SavedList>(caller, id, _ => {})
    trials = list.contents.value.trials
    problems = request.compute(() => audit.problems(trials, loaded.norms(), loaded.study.criteria))
    Report { revision: loaded.study.revision, problems }
  })
}

// The audit may take seconds, so it runs before the transaction that saves its result.
fn review(
  caller: SignedIn<Text>,
  take _key: http.CallKey,
  request: http.Request,
  id: Int,
) -> Review<Contents, Paths> {
  // It only answers the lead of this list's study.
  claim if succeeds {
    result.id == id
      and last drafts.find<SavedList>(_, _, asked) returned list
      and asked == id
      and last studies.find(_, _, study_id) returned study
      and study_id == list.study_id
      and caller.id.to_int() == study.lead_id
  }

  // What it approves is this list, which keeps the rules on its study's data.
  claim before study_data.load(_, _, study) { drafts.is_study_of<SavedList>(id, study) }
  claim if succeeds and result.approval is some(approval) {
    last drafts.find<SavedList>(_, _, asked) returned list
      and asked == id
      and approval.contents == list.contents.value
  }

  claim if succeeds and result.approval is some(approval) {
    any StudyData.norms(loaded) returned norms {
      loaded.was_loaded()
        and approval.revision == loaded.study.revision
        and audit.is_sound(approval.contents.trials, norms, loaded.study.criteria)
        and are_paths_of(approval.contents.trials, approval.paths, norms)
    }
  }

  study_data.in_turn(() => {
    (list, loaded) = drafts.load_for_lead<SavedList>(caller, id)
      else return Review { id, approval: none }
    contents = list.contents.value
    paths = request.compute(() => approve(contents.trials, loaded.norms(), loaded.study.criteria))
      else fail error.conflict(
        "the list breaks a rule on the study's current data: see /lists/{id}/problems",
        code: "list_has_problems",
      )
    Review { id, approval: Approval { revision: loaded.study.revision, contents, paths } }
  })
}

// Returns the path of each related pair, or none if the list breaks a rule.
fn approve(trials: [Trial], norms: Norms, criteria: Criteria) -> Paths? {
  claim (result is not none) == audit.is_sound(trials, norms, criteria)
  claim if result is some(paths) { are_paths_of(trials, paths, norms) }

  if not audit.problems(trials, norms, criteria).is_empty() { return none }
  connecting_paths(trials, norms)
}

spec fn are_paths_of(trials: [Trial], paths: Paths, norms: Norms) -> Bool {
  paths.by_trial.size == trials.size
    and every i, trial in trials { is_path_of(trial, paths.by_trial[i], norms) }
}

fn freeze(caller: SignedIn<Text>, edit tx: Tx, outcome: Review<Contents, Paths>) -> ListView {
  claim before drafts.find<SavedList>(_, _, id) {
    id == outcome.id and drafts.lock<SavedList>(_, _, id) returned _
  }

  claim if succeeds {
    last drafts.find<SavedList> returned list
      and list.frozen_at is not none
      and result.is_view_of(list)
  }

  // Only the audited draft is changed, and only while its study's data is held at that revision.
  claim never uses Db.write except [Tx.must_change]
  claim before Tx.must_change {
    outcome.approval is some(approval)
      and last drafts.find<SavedList> returned list
      and list.frozen_at is none
      and list.contents.value == approval.contents
      and studies.hold_revision(_, _, list.study_id, approval.revision) returned _
  }

  // The lead then gets the trials that were audited, each with its own path.
  claim if succeeds and Tx.must_change called {
    outcome.approval is some(approval)
      and result.shows(approval.contents)
      and have_paths(result.trials, approval.paths)
  }

  id = outcome.id
  drafts.lock<SavedList>(caller, edit tx, id)
  list = drafts.find<SavedList>(caller, edit tx, id)
  if list.is_frozen() { return list.view() }
  Approval { revision, contents, paths } = outcome.approval else panic("a frozen list stays frozen")
  if list.contents.value != contents {
    fail error.conflict("a pair was struck meanwhile, so try again", code: "list_changed")
  }

  studies.hold_revision(caller, edit tx, list.study_id, revision)
  tx.must_change("""
    update {access.lists(caller)}
    set frozen_at = now(), revision = {revision}, paths = {json.AsText(paths)} where id = {id}
    """)

  // A proof can't see what a statement does, so the row is checked before the commit.
  frozen = drafts.find<SavedList>(caller, edit tx, id)
  if not frozen.is_frozen() or frozen.contents.value != contents or frozen.paths?.value != paths {
    panic("a list wasn't frozen as it was audited")
  }

  frozen.view()
}
