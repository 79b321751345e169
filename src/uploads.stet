// The routes that change a study's data. Each reads its file first, and then saves it in one
// transaction.
import json { Json }
import server/db { Tx }
import server/http { SignedIn }
import server/verbs { Verbs }
import ./access
import ./files { WordFrequency }
import ./studies

pub fn add_routes(edit router: http.Router<Text>) {
  router.with(http.Options { ..studies.long_work, max_body: files.max_bytes }, group => {
    group.change_after("PUT /studies/:study_id/words", read_words, replace_words)
  })
}

// ## The word list

data WordFile { study_id: Int, words: Frozen<List<WordFrequency>> }
data SavedWords is Json { row_count: Int }

fn read_words(
  _: SignedIn<Text>,
  take _key: http.CallKey,
  request: http.Request,
  study_id: Int,
  body: http.Body,
) -> WordFile {
  WordFile { study_id, words: request.compute(() => Frozen.of(files.read_words(body.bytes))) }
}

fn replace_words(caller: SignedIn<Text>, edit tx: Tx, file: WordFile) -> SavedWords {
  studies.start_revision(caller, edit tx, file.study_id)
  tx.execute("delete from {access.words(caller)} where study_id = {file.study_id}")
  SavedWords {
    row_count: tx.insert_all(access.words(caller).under_parent(file.study_id), file.words),
  }
}
