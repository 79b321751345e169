// Changing a study's word list and its counts.
import keys
import random
import sql
import tasks
import server/scenarios { Reply, wait }
import server/test_db
import ../main { server_keys, with_upgrade }
import ../study_model { Answer, StudyModel, have_same_rows, saved_somehow }
import ./interference { patiently, run_sql }
import ./replies { is_conflict, pairs_in }
import ./requests { admin, draft, put_words, upload }
import ./setups { four_words, new_study, with_study }

with scenarios
with Keys, keys.KeyChecks = server_keys()

// ## Word lists

test "a word list replaces its study's last one, unless it has a bad row" {
  with_study((lead, assistant) => {
    expect put_words(assistant, "zon,1", study_id: 2).status() == 404
    expect lead.post("/studies", new_study).status() == 201
    expect put_words(assistant, "zon,1", study_id: 2).status() == 200

    expect put_words(assistant, "kat,1 hond,2").int_at("row_count") == 2
    expect put_words(assistant, "Leeuw,3").int_at("row_count") == 1
    expect put_words(assistant, "tafel,1 stoel,veel").status() == 400

    expect test_db.rows("select study_id, word from word order by 1")
      == [["1", "leeuw"], ["2", "zon"]]
    expect lead.get("/studies/1").int_at("revision") == 2
  })
}

test "word lists that are sent at once are never mixed" {
  set_time_limit(5m)
  with_study((_, assistant) => {
    statuses = simulate(only: [:slow], () => tasks.map_index(2, i => {
      patiently(() => put_words(assistant, "kat{i},{i} hond{i},{i}")).status()
    }))

    expect statuses == [200, 200]
    expect test_db.rows("select count(*) from word group by frequency") == [["2"]]
  })
}

// ## Counts

fn stored_counts() -> Int { test_db.rows("select * from association").size }

test "an upload is listed until it's withdrawn, and may then be sent again" {
  with_study((lead, assistant) => {
    id = upload(assistant, "kat,hond,5 kat,muis,2").int_at("id")
    listed = lead.get("/studies/1/uploads")
    expect listed.int_at("items.0.uploaded_by") == 3 and listed.int_at("items.0.row_count") == 2

    expect lead.get("/studies/2/uploads").status() == 404
    expect lead.post("/studies", new_study).status() == 201
    expect lead.get("/studies/2/uploads").int_at("items.size") == 0
    expect assistant.delete("/studies/2/uploads/{id}").status() == 404

    expect assistant.delete("/studies/1/uploads/{id}").status() == 204 and stored_counts() == 0
    expect upload(assistant, "kat,hond,5 kat,muis,2").status() == 201
  })
}

test "a file with a bad row saves nothing" {
  with_study((_, assistant) => {
    reply = upload(assistant, "kat,hond,5 kat,muis,-2")
    expect reply.status() == 400 and reply.contains("line 3") and stored_counts() == 0
  })
}

test "a missing response doesn't join a chain as the word na" {
  plan = `{"indirect":[{"distance":2,"count":1}]}`
  with_study((_, assistant) => {
    expect put_words(assistant, "zon,10 later,10").status() == 200
    refusal = upload(assistant, "zon,NA,9 na,later,9")
    expect refusal.status() == 400 and refusal.contains("line 2") and stored_counts() == 0
    expect put_words(assistant, "NA,10").status() == 400

    expect upload(assistant, "zon,Na,9 na,later,9").status() == 201
    expect pairs_in(draft(assistant, plan)) == "zon>later"
  })
}

test "a file that two people send at once counts once" {
  with_study((lead, assistant) => {
    senders = [lead, assistant]
    statuses = tasks.map_index(2, i => upload(senders[i], "kat,hond,5").status())
    expect statuses.sorted() == [201, 409] and stored_counts() == 1
  })
}

fn expect_repeat_of(upload_id: Int, reply: Reply) {
  expect is_conflict(reply, "already_uploaded")
  expect reply.text_at("error").ends_with("upload {upload_id}")
}

test "a file that's saved again is refused, but one that only overlaps adds up" {
  saved_again = "Count;Cue;Response;note\r\n1;Kat;hond;x\r\n2;zon;maan;y\r\n"
  with_study((lead, assistant) => {
    expect put_words(assistant, four_words).status() == 200
    id = upload(assistant, "zon,maan,2 kat,hond,1").int_at("id")
    expect_repeat_of(id, assistant.post("/studies/1/uploads", saved_again, :text))
    expect lead.get("/studies/1").int_at("revision") == 2
    expect pairs_in(draft(assistant, `{"direct":1}`)) == ""

    expect upload(assistant, "zon,maan,2 kat,hond,2").status() == 201
    expect upload(assistant, "zon,maan,2 kat,hond,1 kat,hond,1").status() == 201
    expect lead.post("/studies", new_study).status() == 201
    expect assistant.post("/studies/2/uploads", saved_again, :text).status() == 201
  })
}

test "two columns may have one name, unless the service reads it" {
  with_study((lead, assistant) => {
    path = "/studies/1/uploads"
    first = assistant.post(path, "cue,response,count,note,note\nzon,maan,1,x,y", :text)
    expect first.status() == 201
    expect_repeat_of(first.int_at("id"), upload(assistant, "zon,maan,1"))
    expect assistant.post(path, "cue,response,count,Note,note\nzon,maan,2,x,y", :text).status()
      == 201
    words = "word,pos,frequency,pos\nzon,N,10,N"
    expect assistant.put("/studies/1/words", words, :text).status() == 200

    expect assistant.post(path, "cue,response,count,Count\nzon,maan,3,4", :text).status() == 400
    expect stored_counts() == 2 and lead.get("/studies/1").int_at("revision") == 3
  })
}

// There are so few possible rows that files often overlap, or have the same totals.
test "a file is refused just when an upload has its rows, however it's written" (seed: u32) {
  set_time_limit(5m)
  with_study((lead, assistant) => {
    var rng = random.new(seed), study = StudyModel {}
    for _ in 0..20 {
      answers = List.filled_by(rng.between(1, 2), _ => {
        cue = rng.below(2)
        Answer { cue, response: 1 - cue, count: rng.below(3) }
      })

      reply = assistant.post("/studies/1/uploads", saved_somehow(answers, edit rng), :text)
      if study.uploads.keys().first_where(id => have_same_rows(study.uploads[id], answers))
          is some(id) {
        expect_repeat_of(id, reply)
        if rng.chance(0.5) { continue }
        expect assistant.delete("/studies/1/uploads/{id}").status() == 204
        _ = study.uploads.swap_remove(id)
      } else {
        study.uploads[reply.int_at("id")] = answers
      }

      study.revision += 1
    }

    expect lead.get("/studies/1").int_at("revision") == study.revision
    expect stored_counts() == study.uploads.values().sum(answers => answers.size)
  })
}

test "the same rows count once when they're sent at the same time in different files" {
  set_time_limit(5m)
  files = ["kat,hond,5 zon,maan,1", "Zon,maan,1 kat,hond,5"]
  with_study((lead, assistant) => {
    senders = [lead, assistant]
    replies = simulate(only: [:slow], () => tasks.map_index(2, i => {
      patiently(() => upload(senders[i], files[i]))
    })).sorted_by(reply => reply.status())

    expect_repeat_of(replies[0].int_at("id"), replies[1])
    expect stored_counts() == 2 and lead.get("/studies/1").int_at("revision") == 1
  })
}

test "uploads from before an upgrade are known by their rows, and their duplicates stay" {
  stored: [Sql; 3] = [
    "insert into study values (1, 'old', 1, 2, 3, 0, 0, 30)",
    """
      insert into upload (study_id, digest, uploaded_by, row_count, byte_count)
      select 1, int4send(n), 1, 3, 1 from generate_series(1, 30) as n
      """,
    // Uploads 29 and 30 have the same rows.
    """
      insert into association
      select id, 'zeeën', 'e\u{2010}mail', 0 from upload, generate_series(1, 2)
      union all select id, 'a\\b', 'zon', least(id, 29) from upload
      """,
  ]

  with_upgrade(stored, () => {
    expect stored_counts() == 90 and admin().get("/studies/1/uploads").int_at("items.size") == 30
    for id in [1, 29, 30] {
      rows = "Zeeën,e-mail,0 a\\b,zon,{min(id, 29)} zeeën,e-mail,0"
      expect_repeat_of(id, upload(admin(), rows))
      expect admin().delete("/studies/1/uploads/{id}").status() == 204
    }

    expect upload(admin(), "zeeën,e-mail,0 zeeën,e-mail,0 a\\b,zon,29").status() == 201
  })
}

test "the database itself refuses a second upload of the same rows" {
  with_study((_, assistant) => {
    expect upload(assistant, "kat,hond,5").status() == 201
    expect run_sql("""
      insert into upload (study_id, rows_digest, uploaded_by, row_count, byte_count)
      select study_id, rows_digest, uploaded_by, row_count, byte_count from upload
      """) fails _
  })
}

// ## Faults and limits

test "an upload counts once and in full, whatever fails before it's retried" {
  set_time_limit(5m)
  with_study((_, assistant) => {
    sender = assistant.with_header("idempotency-key", "k")
    _ = simulate(() => upload(sender, "kat,hond,5 kat,muis,2"))

    // A request that lost its database can't free its key, so a retry gets 503 until that lapses.
    wait(30s)
    expect upload(sender, "kat,hond,5 kat,muis,2").status() == 201 and stored_counts() == 2
  })
}

test "a word list is replaced in full, with a new revision, or not at all" {
  set_time_limit(5m)
  with_study((_, assistant) => {
    expect put_words(assistant, "kat,1 hond,2").status() == 200
    reply = simulate(() => put_words(assistant, "maan,3 zon,4"))

    stored = test_db.rows("select word, revision from word, study order by word")
    is_replaced = stored == [["maan", "2"], ["zon", "2"]]
    is_untouched = stored == [["hond", "1"], ["kat", "1"]]
    expect is_replaced or (is_untouched and reply.end is not :status(200))
  })
}

test "a study's counts may reach its own limits, and only one upload gets the last room" {
  is_by_rows = each(true, false)
  with_study((lead, assistant) => {
    expect upload(assistant, "kat,hond,5").status() == 201

    // This stands for a large file, which leaves room for one more with one row and 29 bytes.
    (rows, bytes) = if is_by_rows { (1_999_999, 29) } else { (1, 99_999_971) }
    expect run_sql("update upload set row_count = {rows}, byte_count = {bytes}") == 1

    replies = tasks.map_index(2, i => upload(assistant, "zon,maan,{i}"))
    expect replies.map(reply => reply.status()).sorted() == [201, 409]
    expect replies.any(reply => is_conflict(reply, "study_full"))
    expect stored_counts() == 2 and lead.get("/studies/1").int_at("revision") == 2
    expect lead.get("/studies/1/uploads").int_at("items.size") == 2

    expect lead.post("/studies", new_study).status() == 201
    expect upload(assistant, "kat,hond,5", study_id: 2).status() == 201
  })
}
