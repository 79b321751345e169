// What the routes for single lists and for sets have in common. Here a draft is either of those,
// frozen or not.
//
// Each kind still has its own handlers, because their claims name its own audit and its own fields.
// In generic code those would be members of a trait, and a claim can't ask about their calls.
import error
import json { Json }
import sql { Row }
import server/db { Page, Tx }
import server/http { SignedIn }
import ./access
import ./criteria { Criteria, Distance }
import ./studies { Paging, Study }
import ./study_data { StudyData }

pub type Kind = list | set

// The row of a list or a set.
pub trait Saved: Row + Owned + Copy {
  const kind: Kind
  type Table: sql.Named
  rows(caller: SignedIn<Text>) -> sql.Writable<Self.Table, sql.Children>
  study(self) -> Int uses nothing
  is_frozen(self) -> Bool uses nothing
}

// ## What the handlers pass on

// What the search found, and the revision of the study's data that it read.
pub data NewDraft<C> { study_id: Int, revision: Int, contents: C }

pub data Report<P> { revision: Int, problems: List<P> }
pub Report<P: Json> is Json

// What the audit passed, and the revision of the study's data that it read.
pub data Approval<C, P> { revision: Int, contents: C, paths: P }

// A draft that's already frozen needs no approval.
pub data Review<C, P> { id: Int, approval: Approval<C, P>? }

// ## Plans

// A pair at a greater distance would count as unrelated too.
pub fn check_depth(distances: [Distance], criteria: Criteria) {
  if distances.any(distance => distance > criteria.depth) {
    fail error.bad_request("a distance can't be over the study's depth, which is {criteria.depth}")
  }
}

// ## Finding

// Fails with 404 if there's no such draft.
pub fn find<D: Saved>(caller: SignedIn<Text>, edit tx: Tx, id: Int) -> D {
  error.found(tx.find<D>(D.rows(caller), id))
}

// Keeps others from changing the draft until the commit. Fails with 404 if there's no such draft.
pub fn lock<D: Saved>(caller: SignedIn<Text>, edit tx: Tx, id: Int) {
  _ = error.found(tx.find_for_update<Summary>(D.rows(caller), id))
}

pub data Summary is Json, Row { id: Int, revision: Int, frozen_at: Moment? }

pub fn summaries<D: Saved>(
  caller: SignedIn<Text>,
  edit tx: Tx,
  study_id: Int,
  paging: Paging,
) -> Page<Summary> {
  _ = studies.find(caller, edit tx, study_id)
  tx.page<Summary>(D.rows(caller).where("study_id = {study_id}"), "id", paging.page())
}

// ## Loading a study's data
// Each of these reads in one snapshot, and has to be called in `study_data.in_turn`. They refuse
// what they can before they load the data, which may take seconds.

// Loads the data for a new draft, once `check_plan` has accepted its plan.
pub fn load_study(
  caller: SignedIn<Text>,
  study_id: Int,
  check_plan: pure fn(Criteria) fails error.Error,
) -> StudyData {
  db.snapshot(tx => {
    study = studies.find(caller, edit tx, study_id)
    check_plan(study.criteria)
    study_data.load(caller, edit tx, study)
  })
}

// For a handler's claims: the draft with this id was found, and then this study was found for it.
pub spec fn is_study_of<D: Saved>(id: Int, study: Study) -> Bool {
  last find<D>(_, _, asked) returned draft
    and asked == id
    and last studies.find(_, _, study_id) returned found
    and study_id == draft.study()
    and found == study
}

// Returns a draft with its study's data, once `check` has accepted it.
pub fn load<D: Saved>(
  caller: SignedIn<Text>,
  id: Int,
  check: pure fn(D) fails error.Error,
) -> (D, StudyData) {
  (draft, loaded) = load_if<D>(caller, id, (found, _) => {
    check(found)
    true
  })

  (draft, loaded else panic("the data was asked for"))
}

// Returns a draft with its study's data, or none if it's already frozen.
pub fn load_for_lead<D: Saved>(caller: SignedIn<Text>, id: Int) -> (D, StudyData)? {
  (draft, loaded) = load_if<D>(caller, id, (found, study) => {
    if study.lead_id != access.account_id(caller) {
      fail error.forbidden("only the study's lead may freeze a {D.kind}")
    }

    not found.is_frozen()
  })

  (draft, try loaded)
}

fn load_if<D: Saved>(
  caller: SignedIn<Text>,
  id: Int,
  needs_data: pure fn(D, Study) -> Bool fails error.Error,
) -> (D, StudyData?) {
  // It reads this draft, its study and that study's data.
  claim before find<D>(_, _, asked) { asked == id }
  claim before studies.find(_, _, study_id) {
    last find<D> returned draft and study_id == draft.study()
  }

  db.snapshot(tx => {
    draft = find<D>(caller, edit tx, id)
    study = studies.find(caller, edit tx, draft.study())
    loaded = if needs_data(draft, study) {
      some(study_data.load(caller, edit tx, study))
    } else {
      none
    }

    (draft, loaded)
  })
}
