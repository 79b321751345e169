// The routes for studies. The researcher who starts one is its lead.
import error
import json { Json }
import sql { Row }
import server/db { Page, Tx }
import server/http { Created, SignedIn }
import server/owned
import server/row
import server/row_ids { Id }
import server/verbs { Verbs }
import ./access { Researcher, Studies }
import ./criteria { Criteria }

pub fn add_routes(edit router: http.Router<Text>) {
  router.change("POST /studies", add_study)
  router.read("GET /studies", list_studies)
  router.query("GET /studies/:study_id", find)
}

// The limits of a route that reads or writes all of a study's data.
pub const long_work = http.Options { time_limit: 5m, cpu: 60s, memory: 2 << 30 }

// Reads a page's `after` and `limit` from the query string.
pub type Paging = owned.Wanted<100>

// `revision` counts the changes to the study's data.
pub data Study is Json, Row {
  id: Id<Studies>,
  name: Text,
  lead_id: Int,
  criteria: Criteria,
  revision: Int,
}

type Name = Text where 1 <= it.char_count() <= 200
data NewStudy is Json { name: Name, criteria: Criteria }

fn add_study(lead: Researcher, edit tx: Tx, new: NewStudy) -> Created<Study> {
  Criteria { depth, min_count, length_tolerance, frequency_tolerance_percent } = new.criteria
  Created(row.required(tx.execute_one<Study>("""
    insert into {access.studies(lead.caller)}
      (name, lead_id, depth, min_count, length_tolerance, frequency_tolerance_percent)
    values ({new.name}, {access.account_id(lead.caller)}, {depth}, {min_count}, {length_tolerance},
      {frequency_tolerance_percent})
    returning *
    """)))
}

fn list_studies(caller: SignedIn<Text>, paging: Paging) -> Page<Study> {
  db.page<Study>(access.studies(caller), "id", paging.page())
}

// Fails with 404 if there's no such study.
pub fn find(caller: SignedIn<Text>, edit tx: Tx, study_id: Int) -> Study {
  error.found(tx.find<Study>(access.studies(caller), study_id))
}

// Every change to a study's data begins with this, so they take turns, and a freeze can tell
// whether the data that it audited is still current. Fails with 404 if there's no such study.
pub fn start_revision(caller: SignedIn<Text>, edit tx: Tx, study_id: Int) {
  _ = error.found(tx.execute_one<Int>("""
    update {access.studies(caller)} set revision = revision + 1 where id = {study_id}
    returning revision
    """))
}

// Keeps the study's data at this revision until the commit, or fails with 409 if it has moved on.
pub fn hold_revision(caller: SignedIn<Text>, edit tx: Tx, study_id: Int, revision: Int) {
  error.found(tx.find_for_update<Study>(access.studies(caller), study_id)).check_revision(revision)
}

pub fn Study.check_revision(self, revision: Int) {
  if @revision != revision {
    fail error.conflict("the study's data changed meanwhile, so try again", code: "data_changed")
  }
}
