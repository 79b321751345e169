// What the routes for single lists and for sets have in common. Here a draft is either of those,
// frozen or not.
import error
import json { Json }
import sql { Row }
import server/db { Page, Tx }
import server/http { SignedIn }
import ./studies { Paging, Study }
import ./study_data { StudyData }

// The row of a list or a set.
pub trait Saved: Row + Owned + Copy {
  type Table: sql.Named
  rows(caller: SignedIn<Text>) -> sql.Writable<Self.Table, sql.Children>
  study(self) -> Int uses nothing
  is_frozen(self) -> Bool uses nothing
}

// ## Finding

// Fails with 404 if there's no such draft.
pub fn find<D: Saved>(caller: SignedIn<Text>, edit tx: Tx, id: Int) -> D {
  error.found(tx.find<D>(D.rows(caller), id))
}

// Keeps others from changing the draft until the commit. Fails with 404 if there's no such draft.
pub fn lock<D: Saved>(caller: SignedIn<Text>, edit tx: Tx, id: Int) {
  _ = error.found(tx.find_for_update<Summary>(D.rows(caller), id))
}

pub data Summary is Json, Row { id: Int, revision: Int, frozen_at: Moment? }

pub fn summaries<D: Saved>(
  caller: SignedIn<Text>,
  edit tx: Tx,
  study_id: Int,
  paging: Paging,
) -> Page<Summary> {
  _ = studies.find(caller, edit tx, study_id)
  tx.page<Summary>(D.rows(caller).where("study_id = {study_id}"), "id", paging.page())
}
