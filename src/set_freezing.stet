// The routes that audit a set against its study's current data, and freeze it. They take the same
// steps as those in src/list_freezing.stet, and src/drafts.stet says why the claims need both.
//
// A set differs in two ways. It has its own audit, and paths for each of its lists. And no route
// edits it, so its freeze needn't check that it's still the draft that was audited.
import error
import json
import server/db { Db, Tx }
import server/http { SignedIn }
import server/verbs { Verbs }
import ./access
import ./criteria { Criteria }
import ./design { Design }
import ./drafts { Approval, Report, Review }
import ./norms { Norms }
import ./paths { connecting_paths, is_path_of }
import ./set_audit { SetProblem }
import ./sets { SavedSet, SetPaths, SetView }
import ./studies
import ./study_data { StudyData }

pub fn add_routes(edit router: http.Router<Text>) {
  router.with(studies.long_work, group => {
    group.read("GET /sets/:id/problems", show_problems)
    group.change_after("POST /sets/:id/freeze", review, freeze)
  })
}

fn show_problems(caller: SignedIn<Text>, request: http.Request, id: Int) -> Report<SetProblem> {
  // It reports what the audit finds in the whole of this set, on its study's data.
  claim before study_data.load(_, _, study) { drafts.is_study_of<SavedSet>(id, study) }
  claim before set_audit.problems(audited, _, _) {
    last drafts.find<SavedSet>(_, _, asked) returned set
      and asked == id
      and audited == set.design.value
  }

  claim before set_audit.problems(_, norms, criteria) {
    any StudyData.norms(loaded) returned built {
      loaded.was_loaded() and identical(built, norms) and criteria == loaded.study.criteria
    }
  }

  claim if succeeds {
    any set_audit.problems returned found { result.problems == found }
  }

  study_data.in_turn(() => {
    (set, loaded) = drafts.load<SavedSet>(caller, id, _ => {})
    (design, criteria) = (set.design.value, loaded.study.criteria)
    problems = request.compute(() => set_audit.problems(design, loaded.norms(), criteria))
    Report { revision: loaded.study.revision, problems }
  })
}

// The audit may take seconds, so it runs before the transaction that saves its result.
fn review(
  caller: SignedIn<Text>,
  take _key: http.CallKey,
  request: http.Request,
  id: Int,
) -> Review<Design, SetPaths> {
  // It only answers the lead of this set's study.
  claim if succeeds {
    result.id == id
      and last drafts.find<SavedSet>(_, _, asked) returned set
      and asked == id
      and last studies.find(_, _, study_id) returned study
      and study_id == set.study_id
      and caller.id.to_int() == study.lead_id
  }

  // What it approves is this set, which keeps the rules on its study's data.
  claim before study_data.load(_, _, study) { drafts.is_study_of<SavedSet>(id, study) }
  claim if succeeds and result.approval is some(approval) {
    last drafts.find<SavedSet>(_, _, asked) returned set
      and asked == id
      and approval.contents == set.design.value
  }

  claim if succeeds and result.approval is some(approval) {
    any StudyData.norms(loaded) returned norms {
      loaded.was_loaded()
        and approval.revision == loaded.study.revision
        and set_audit.is_sound(approval.contents, norms, loaded.study.criteria)
        and are_paths_of(approval.contents, approval.paths, norms)
    }
  }

  study_data.in_turn(() => {
    (set, loaded) = drafts.load_for_lead<SavedSet>(caller, id)
      else return Review { id, approval: none }
    design = set.design.value
    paths = request.compute(() => approve(design, loaded.norms(), loaded.study.criteria))
      else fail error.conflict(
        "the set breaks a rule on the study's current data: see /sets/{id}/problems",
        code: "set_has_problems",
      )
    Review { id, approval: Approval { revision: loaded.study.revision, contents: design, paths } }
  })
}

// Returns the path of each related pair, or none if the set breaks a rule.
fn approve(design: Design, norms: Norms, criteria: Criteria) -> SetPaths? {
  claim (result is not none) == set_audit.is_sound(design, norms, criteria)
  claim if result is some(paths) { are_paths_of(design, paths, norms) }

  if not set_audit.problems(design, norms, criteria).is_empty() { return none }
  by_list = List.filled_by(design.orders.size, list => connecting_paths(design.trials(list), norms))
  SetPaths { by_list }
}

spec fn are_paths_of(design: Design, paths: SetPaths, norms: Norms) -> Bool {
  paths.by_list.size == design.orders.size and every list, order in design.orders {
    by_trial = paths.by_list[list].by_trial
    by_trial.size == order.size
      and every at, item in order { is_path_of(design.trial(item, list), by_trial[at], norms) }
  }
}

fn freeze(caller: SignedIn<Text>, edit tx: Tx, outcome: Review<Design, SetPaths>) -> SetView {
  claim before drafts.find<SavedSet>(_, _, id) {
    id == outcome.id and drafts.lock<SavedSet>(_, _, id) returned _
  }

  claim if succeeds {
    last drafts.find<SavedSet> returned set and set.frozen_at is not none and result.is_view_of(set)
  }

  // Only a draft is changed, and only while its study's data is held at the audited revision.
  claim never uses Db.write except [Tx.must_change]
  claim before Tx.must_change {
    outcome.approval is some(approval)
      and last drafts.find<SavedSet> returned set
      and set.frozen_at is none
      and studies.hold_revision(_, _, set.study_id, approval.revision) returned _
  }

  // The lead then gets the trials that were audited, each with its own path.
  claim if succeeds and Tx.must_change called {
    outcome.approval is some(approval)
      and result.shows(approval.contents)
      and result.has_paths(approval.paths)
  }

  id = outcome.id
  drafts.lock<SavedSet>(caller, edit tx, id)
  set = drafts.find<SavedSet>(caller, edit tx, id)
  if set.is_frozen() { return set.view() }
  Approval { revision, contents: design, paths } =
    outcome.approval else panic("a frozen set stays frozen")

  studies.hold_revision(caller, edit tx, set.study_id, revision)
  tx.must_change("""
    update {access.sets(caller)}
    set frozen_at = now(), revision = {revision}, paths = {json.AsText(paths)} where id = {id}
    """)

  // A proof can't see what a statement does, so the row is checked before the commit.
  frozen = drafts.find<SavedSet>(caller, edit tx, id)
  if not frozen.is_frozen() or frozen.design.value != design or frozen.paths?.value != paths {
    panic("a set wasn't frozen as it was audited")
  }

  frozen.view()
}
