// Auditing and freezing a list.
import keys
import sql
import server/scenarios
import ../main { server_keys, with_upgrade }
import ./interference { during_transaction, lock_counts, new_revision, race_freezes, run_sql }
import ./replies { is_conflict, pairs_in }
import ./requests { add_account, add_data, admin, draft, freeze, plan_of, put_words, upload }
import ./setups {
  four_words, new_study, sample_counts, sample_words, with_draft, with_plain_study, with_study,
}

with scenarios
with Keys, keys.KeyChecks = server_keys()

test "only the lead freezes a list, and receives each related pair's path" {
  with_draft((lead, assistant) => {
    for other in [assistant, add_account("ruud", :researcher), admin()] {
      refusal = freeze(other)
      expect refusal.status() == 403
      expect refusal.text_at("error") == "only the study's lead may freeze a list"
    }

    expect not lead.get("/lists/1").contains("frozen_at")
    frozen = freeze(lead)
    expect frozen.status() == 200 and frozen.contains("frozen_at")
    expect frozen.contains(`"distance":1,"path":["zon","maan"]}`)
    expect frozen.contains(`"distance":2,"path":["leeuw","tijger","strepen"]}`)
    expect frozen.contains(`"matched_to":"leeuw"}`)
  })
}

test "a link that's uploaded after a draft stops its freeze, until it's withdrawn" {
  with_draft((lead, assistant) => {
    id = upload(assistant, "regen,tafel,3").int_at("id")
    expect is_conflict(freeze(lead), "list_has_problems")
    expect lead.get("/lists/1/problems").json_at("problems")
      == `[{"kind":"related_control","words":["wolk","regen","tafel"]}]`

    expect assistant.delete("/studies/1/uploads/{id}").status() == 204
    expect lead.get("/lists/1/problems").json_at("problems") == "[]"
    expect freeze(lead).int_at("revision") == 4
  })
}

test "a new word list that spoils a draft stops its freeze, until it's put right" {
  (before, after, kind, words) = each(
    ("tafel,16", "tafel,16.5001", "unmatched_control", `["tafel","leeuw"]`),
    ("tafel,16", "tafel,13.4999", "unmatched_control", `["tafel","leeuw"]`),
    ("leeuw,15", "leeuw,14.5", "unmatched_control", `["tafel","leeuw"]`),
    ("zon,70", "ster,70", "unusable_word", `["zon"]`),
    ("strepen,5", "tijger,5", "unusable_word", `["strepen"]`),
    ("wolk,6", "wólk,6", "unusable_word", `["wolk"]`),
  )

  with_draft((lead, assistant) => {
    drafted = lead.get("/lists/1")
    expect put_words(assistant, sample_words.replace(before, after)).status() == 200

    expect is_conflict(freeze(lead), "list_has_problems")
    expect lead.get("/lists/1").body == drafted.body

    report = lead.get("/lists/1/problems")
    expect report.int_at("problems.size") == 1 and report.int_at("revision") == 3
    expect report.text_at("problems.0.kind") == kind and report.json_at("problems.0.words") == words

    expect put_words(assistant, sample_words).status() == 200
    expect freeze(lead).int_at("revision") == 4
  })
}

test "a control word that leaves the word list or the counts stops a freeze" {
  leaves_word_list = each(true, false)
  with_draft((lead, assistant) => {
    if leaves_word_list {
      expect put_words(assistant, sample_words.replace("tafel", "stoel")).status() == 200
    } else {
      expect assistant.delete("/studies/1/uploads/1").status() == 204
      expect upload(assistant, sample_counts.replace("tafel", "kruk")).status() == 201
    }

    // A cue that only leaves the word list is still a cue.
    never_a_cue = if leaves_word_list { "" } else { `{"kind":"never_a_cue","words":["tafel"]},` }
    expect is_conflict(freeze(lead), "list_has_problems")
    expect lead.get("/lists/1/problems").json_at("problems")
      == `[{"kind":"unusable_word","words":["tafel"]},`
        + never_a_cue
        + `{"kind":"unmatched_control","words":["tafel","leeuw"]}]`
  })
}

test "a new word list in which the control still matches allows a freeze" {
  control = each("tafel,16.5", "tafel,13.5", "TAFEL,16 tijger,9")
  with_draft((lead, assistant) => {
    expect put_words(assistant, sample_words.replace("tafel,16", control)).status() == 200
    frozen = freeze(lead)
    expect frozen.contains("frozen_at") and frozen.int_at("revision") == 3

    expect put_words(assistant, "kat,1").status() == 200
    expect lead.get("/lists/1").body == frozen.body and freeze(lead).body == frozen.body
  })
}

const with_control: Str = `{"direct":1,"unrelated":1}`

test "an unrelated pair is only drafted or frozen while both its words are cues" {
  with_study((lead, assistant) => {
    no_control = `[{"condition":"unrelated","wanted":1,"found":0}]`
    expect put_words(assistant, four_words).status() == 200
    expect upload(assistant, "zon,maan,9 muis,kat,9 bot,hond,9").status() == 201
    short = draft(assistant, with_control)
    expect pairs_in(short) == "zon>maan" and short.json_at("shortfalls") == no_control

    expect upload(assistant, "kat,melk,1 hond,riem,0").status() == 201
    expect draft(assistant, with_control).json_at("shortfalls") == no_control

    id = upload(assistant, "hond,riem,1").int_at("id")
    full = draft(assistant, with_control)
    expect full.json_at("shortfalls") == "[]" and pairs_in(full).contains("zon>maan")
    expect full.contains(`"kat","target":"hond","condition":"unrelated","matched_to":"zon"`)

    expect assistant.delete("/studies/1/uploads/{id}").status() == 204
    expect lead.get("/lists/3/problems").json_at("problems")
      == `[{"kind":"never_a_cue","words":["hond"]}]`
    expect is_conflict(freeze(lead, 3), "list_has_problems")

    expect upload(assistant, "hond,riem,1").status() == 201
    expect freeze(lead, 3).contains("frozen_at")
  })
}

test "a list that was frozen with words that aren't cues stays, and such a draft isn't frozen" {
  stored: [Sql; 6] = [
    "insert into study values (1, 'old', 1, 2, 3, 0, 0, 2)",
    "insert into word select 1, unnest(array['zon', 'maan', 'kat', 'hond']), 10",
    "insert into upload values (1, 1, '', 1, now(), 3, 1)",
    "insert into association values (1, 'zon', 'maan', 9), (1, 'muis', 'kat', 9), (1, 'bot', 'hond', 9)",
    """
      insert into list select id, 1, 2, '\{"plan": \{"direct": 1, "unrelated": 1}, "trials": [
        \{"prime": "zon", "target": "maan", "relation": \{"related": 1}},
        \{"prime": "kat", "target": "hond", "relation": \{"unrelated": "zon"}}]}'
      from generate_series(1, 2) as id
      """,
    `update list set frozen_at = now(), paths = '{"by_trial": [["zon", "maan"], null]}' where id = 1`,
  ]

  with_upgrade(stored, () => {
    frozen = freeze(admin())
    expect frozen.status() == 200 and pairs_in(frozen) == "zon>maan kat>hond"
    expect is_conflict(freeze(admin(), 2), "list_has_problems")
    expect admin().get("/lists/2/problems").json_at("problems")
      == `[{"kind":"never_a_cue","words":["kat"]},{"kind":"never_a_cue","words":["hond"]}]`
  })
}

test "the paths are those of the data at the freeze" {
  with_draft((lead, assistant) => {
    expect assistant.delete("/studies/1/uploads/1").status() == 204
    counts = "zon,maan,3 leeuw,zebra,3 zebra,strepen,3 tafel,wolk,2 wolk,regen,1"
    expect upload(assistant, counts).status() == 201
    expect freeze(lead).contains(`["leeuw","zebra","strepen"]`)
  })
}

test "of two shortest paths, the lead gets the first by spelling, whatever their counts" {
  words = each("leeuw,10 strepen,10", "leeuw,10 strepen,10 zebra,10")
  with_plain_study((lead, assistant) => {
    add_data(assistant, words, "leeuw,zebra,50 zebra,strepen,50 leeuw,tijger,1 tijger,strepen,1")
    expect draft(assistant, plan_of(0, 1)).status() == 201
    expect freeze(lead).json_at("trials.0.path") == `["leeuw","tijger","strepen"]`
  })
}

test "a path may pass through #N/A, and a count may have an exponent" {
  with_study(new_study.replace(":10", ":0").replace(":3", ":10"), (lead, assistant) => {
    add_data(assistant, "zon,10 kat,10", "zon,#N/A,1e+01 #N/A,kat,10")
    expect draft(assistant, plan_of(0, 1)).status() == 201
    expect freeze(lead).json_at("trials.0.path") == `["zon","#n/a","kat"]`
  })
}

test "an odd word comes back from the database as it went in" {
  word = each(
    "null",
    "nan",
    "zeeën",
    "'s ochtends",
    "a\\b",
    "\{a,b}",
    "zeg \"ja\"",
    "a;b;c;d;e;f;g",
    "🦁",
  )
  cell = "\"{word.replace("\"", "\"\"")}\""
  with_study((lead, assistant) => {
    words = "word,frequency\n{cell},1000000000000\nmaan,0"
    expect assistant.put("/studies/1/words", words, :text).status() == 200
    counts = "cue,response,count\n{cell},maan,1000000000"
    expect assistant.post("/studies/1/uploads", counts, :text).status() == 201
    expect draft(assistant).text_at("trials.0.prime") == word
    expect freeze(lead).text_at("trials.0.path.0") == word
  })
}

test "a frozen list stays as it is when the data changes" {
  with_draft((lead, assistant) => {
    frozen = freeze(lead)
    expect assistant.delete("/studies/1/uploads/1").status() == 204
    expect assistant.get("/lists/1").body == frozen.body and freeze(lead).body == frozen.body
    expect lead.get("/lists/1/problems").contains("no_path_at_distance")
  })
}

test "the database itself refuses to change or delete a frozen list" {
  with_draft((lead, _) => {
    expect run_sql("update list set revision = 1") == 1
    expect freeze(lead).status() == 200
    expect run_sql("update list set revision = 1") fails _
    expect run_sql("delete from list") fails _
  })
}

// ## Freezes in races

test "freezes that race with an upload agree, and never approve the data that it spoils" {
  set_time_limit(5m)
  with_draft((lead, assistant) => {
    race_freezes(lead, "/lists/1", () => upload(assistant, "regen,tafel,3"), 201)
  })
}

test "freezes that race with a new word list never approve a word that it leaves out" {
  set_time_limit(5m)
  with_draft((lead, assistant) => {
    race_freezes(lead, "/lists/1", () => put_words(assistant, "zon,70 maan,40"), 200)
  })
}

test "freezes that race with a withdrawal never approve a path that it takes away" {
  set_time_limit(5m)
  with_draft((lead, assistant) => {
    race_freezes(lead, "/lists/1", () => assistant.delete("/studies/1/uploads/1"), 204)
  })
}

test "a freeze is refused if the data changes between its audit and its commit" {
  with_draft((lead, _) => {
    expect is_conflict(during_transaction([new_revision()], () => freeze(lead)), "data_changed")
    expect not lead.get("/lists/1").contains("frozen_at")
  })
}

test "an audit reads all of its study's data at one revision" {
  new_link: sql.Statement = "insert into association values (1, 'regen', 'tafel', 3)"
  with_draft((lead, _) => {
    report = during_transaction(
      [new_revision(), lock_counts(), new_link],
      () => lead.get("/lists/1/problems"),
    )
    expect report.body == `{"revision":2,"problems":[]}`
    expect lead.get("/lists/1/problems").contains("related_control")
  })
}

test "a draft that's altered between its audit and its commit isn't frozen" {
  new_word: sql.Statement =
    "update list set contents = replace(contents::text, 'wolk', 'stoel')::jsonb"
  with_draft((lead, _) => {
    expect is_conflict(during_transaction([new_word], () => freeze(lead)), "list_changed")
    expect not lead.get("/lists/1").contains("frozen_at")
  })
}
