// The routes that change a study's data. Each reads its file first, and then saves it in one
// transaction.
import error
import json { Json }
import sha256
import sql { Row }
import server/db { Page, Tx }
import server/http { Created, SignedIn }
import server/row
import server/verbs { Verbs }
import ./access
import ./files { Association, WordFrequency }
import ./studies { Paging }

pub fn add_routes(edit router: http.Router<Text>) {
  router.with(http.Options { ..studies.long_work, max_body: files.max_bytes }, group => {
    group.change_after("PUT /studies/:study_id/words", read_words, replace_words)
    group.change_after("POST /studies/:study_id/uploads", read_counts, add_upload)
    group.change("DELETE /studies/:study_id/uploads/:id", withdraw_upload)
  })

  router.query("GET /studies/:study_id/uploads", list_uploads)
}

// ## The word list

data WordFile { study_id: Int, words: Frozen<List<WordFrequency>> }
data SavedWords is Json { row_count: Int }

fn read_words(
  _: SignedIn<Text>,
  take _key: http.CallKey,
  request: http.Request,
  study_id: Int,
  body: http.Body,
) -> WordFile {
  WordFile { study_id, words: request.compute(() => Frozen.of(files.read_words(body.bytes))) }
}

fn replace_words(caller: SignedIn<Text>, edit tx: Tx, file: WordFile) -> SavedWords {
  studies.start_revision(caller, edit tx, file.study_id)
  tx.execute("delete from {access.words_to_replace(caller)} where study_id = {file.study_id}")
  SavedWords {
    row_count: tx.insert_all(
      access.words_to_replace(caller).under_parent(file.study_id),
      file.words,
    ),
  }
}

// ## Association counts

type Digest = [u8; 32]

data CountFile { study_id: Int, digest: Digest, byte_count: Int, rows: Frozen<List<Association>> }
data Upload is Json, Row { id: Int, uploaded_by: Int, uploaded_at: Moment, row_count: Int }

fn read_counts(
  _: SignedIn<Text>,
  take _key: http.CallKey,
  request: http.Request,
  study_id: Int,
  body: http.Body,
) -> CountFile {
  request.compute(() => {
    rows = Frozen.of(files.read_counts(body.bytes))
    CountFile { study_id, digest: rows_digest(rows), byte_count: body.bytes.size, rows }
  })
}

// Two files have the same digest if they have the same rows, each as often, in any order. No word
// has a tab. Digests are stored, so a change to this, or to how words are spelled, needs a
// migration.
fn rows_digest(rows: [Association]) -> Digest {
  var digests = rows.map(each => sha256.sha256("{each.cue}\t{each.response}\t{each.count}"))
  digests.sort()

  var whole = sha256.Sha256.new()
  for digest in digests { whole.add(digest) }
  whole.digest()
}

// Uploads add up, so rows that are sent twice would make links out of counts that are too low.
fn add_upload(caller: SignedIn<Text>, edit tx: Tx, file: CountFile) -> Created<Upload> {
  // The study is locked before the search, so no upload can be added between that and the insert.
  claim before find_by_rows { studies.start_revision(_, _, file.study_id) returned _ }
  claim before access.own_uploads { find_by_rows(_, _, file.study_id, file.digest) returned none }

  studies.start_revision(caller, edit tx, file.study_id)
  if find_by_rows(caller, edit tx, file.study_id, file.digest) is some(id) {
    fail error.conflict(
      "the study already has these rows, in upload {id}",
      code: "already_uploaded",
    )
  }

  upload = row.required(tx.execute_one<Upload>("""
    insert into {access.own_uploads(caller).under_parent(file.study_id)}
      (rows_digest, row_count, byte_count)
    values ({file.digest}, {file.rows.size}, {file.byte_count}) returning *
    """))

  check_quota(caller, edit tx, file.study_id)
  _ = tx.insert_all(access.associations(caller).under_parent(upload.id), file.rows)
  Created(upload)
}

// Returns the id of the study's first upload that has these rows.
fn find_by_rows(caller: SignedIn<Text>, edit tx: Tx, study_id: Int, digest: Digest) -> Int? {
  tx.one<Int>("""
    select id from {access.uploads(caller)}
    where study_id = {study_id} and rows_digest = {digest} order by id limit 1
    """)
}

data Usage is Row { row_count: Int, byte_count: Int }

// A study's counts all have to fit in the memory of one request.
fn check_quota(caller: SignedIn<Text>, edit tx: Tx, study_id: Int) {
  usage = row.required(tx.one<Usage>("""
    select coalesce(sum(row_count), 0)::bigint as row_count,
      coalesce(sum(byte_count), 0)::bigint as byte_count
    from {access.uploads(caller)} where study_id = {study_id}
    """))

  if usage.row_count > files.max_associations or usage.byte_count > files.max_bytes {
    fail error.conflict(
      "a study holds at most {files.max_associations} rows and {files.max_bytes} bytes of counts",
      code: "study_full",
    )
  }
}

fn withdraw_upload(caller: SignedIn<Text>, edit tx: Tx, study_id: Int, id: Int) {
  studies.start_revision(caller, edit tx, study_id)
  tx.must_change(
    "delete from {access.uploads_to_withdraw(caller)} where study_id = {study_id} and id = {id}"
  )
}

fn list_uploads(
  caller: SignedIn<Text>,
  edit tx: Tx,
  study_id: Int,
  paging: Paging,
) -> Page<Upload> {
  _ = studies.find(caller, edit tx, study_id)
  tx.page<Upload>(access.uploads(caller).where("study_id = {study_id}"), "id", paging.page())
}
