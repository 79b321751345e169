// Auditing and freezing a set.
import keys
import server/scenarios
import ../main { server_keys }
import ./interference { during_transaction, new_revision, race_freezes, run_sql }
import ./replies { is_conflict, lists_in }
import ./requests {
  add_account, add_data, admin, draft_set, freeze_set, one_item, put_words, upload,
}
import ./setups { family_rows, family_words, with_exact_study, with_set }

with scenarios
with Keys, keys.KeyChecks = server_keys()

test "a set's problems are those of the current data, each with the list that shows it" {
  with_set((_, assistant) => {
    expect assistant.get("/sets/1/problems").body == `{"revision":2,"problems":[]}`
    expect assistant.get("/sets/2/problems").status() == 404

    expect put_words(assistant, family_words(1).replace("n1,10", "n1,11")).status() == 200
    expect assistant.get("/sets/1/problems").body
      == `{"revision":3,"problems":[{"kind":"unmatched_control","words":["u1","n1"],"list":3}]}`

    expect put_words(assistant, "d1,10 n1,10 u1,10").status() == 200
    expect assistant.get("/sets/1/problems").json_at("problems")
      == `[{"kind":"unusable_word","words":["t1"],"list":1},`
        + `{"kind":"unusable_word","words":["t1"],"list":2},`
        + `{"kind":"unusable_word","words":["t1"],"list":3}]`

    add_data(assistant, family_words(1), "t1,u1,9")
    expect assistant.get("/sets/1/problems").json_at("problems")
      == `[{"kind":"related_control","words":["t1","u1"],"list":3}]`
  })
}

test "only the lead freezes a set, full or short, and receives each related trial's path" {
  fields = each(`"targets":6,"distances":[2,1]`, `"targets":9,"distances":[1],"max_run":1`)
  with_exact_study((lead, assistant) => {
    add_data(assistant, family_words(6), family_rows(6))
    var expected = lists_in(draft_set(assistant, fields))
    for other in [assistant, add_account("ruud", :researcher), admin()] {
      refusal = freeze_set(other)
      expect refusal.status() == 403
      expect refusal.text_at("error") == "only the study's lead may freeze a set"
    }

    for edit list in expected {
      for edit trial in list {
        path = ["", "d# t#", "n# m# t#"][trial.distance].replace("#", trial.target[1..])
        trial.path = path.words().map(word => copy word)
      }
    }

    expect not lead.get("/sets/1").contains("frozen_at") and freeze_set(lead, 2).status() == 404
    frozen = freeze_set(lead)
    expect frozen.status() == 200 and lists_in(frozen) == expected
    expect lead.get("/studies/1/sets").text_at("items.0.frozen_at") == frozen.text_at("frozen_at")
    expect lead.get("/studies/1/lists").int_at("items.size") == 0
  })
}

test "one list's problem stops a set's freeze, and a frozen set stays as it is" {
  with_set((lead, assistant) => {
    drafted = lead.get("/sets/1")
    id = upload(assistant, "t1,u1,9").int_at("id")
    expect is_conflict(freeze_set(lead), "set_has_problems")
    expect lead.get("/sets/1").body == drafted.body and not drafted.body.contains("path")

    expect assistant.delete("/studies/1/uploads/{id}").status() == 204
    frozen = freeze_set(lead)
    expect frozen.contains("frozen_at") and frozen.int_at("revision") == 4

    expect upload(assistant, "t1,u1,9").status() == 201
    expect lead.get("/sets/1").body == frozen.body and freeze_set(lead).body == frozen.body
    expect lead.get("/sets/1/problems").contains("related_control")
    expect freeze_set(assistant).status() == 403
  })
}

test "an empty set may be frozen" {
  with_exact_study((lead, _) => {
    expect draft_set(lead, one_item).status() == 201
    expect freeze_set(lead).contains("frozen_at")
  })
}

test "the database itself refuses to change or delete a frozen set" {
  with_set((lead, _) => {
    expect run_sql("update list_set set revision = 1") == 1
    expect freeze_set(lead).status() == 200
    expect run_sql("update list_set set revision = 1") fails _
    expect run_sql("delete from list_set") fails _
  })
}

test "a set's freezes that race with an upload agree, and never approve the data that it spoils" {
  set_time_limit(5m)
  with_set((lead, assistant) => {
    race_freezes(lead, "/sets/1", () => upload(assistant, "t1,u1,9"), 201)
  })
}

test "a set isn't frozen if the data changes between its audit and its commit" {
  with_set((lead, _) => {
    drafted = lead.get("/sets/1")
    expect is_conflict(during_transaction([new_revision()], () => freeze_set(lead)), "data_changed")
    expect lead.get("/sets/1").body == drafted.body
  })
}
