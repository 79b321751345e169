// A scene runs the real server beside an empty database, on a simulated network and clock. This
// starts it for the scenes in src/scenes.
import json
import keys { FakeKeys }
import random { Rng }
import sql
import server/db { Schema }
import server/scenarios { Reply, TestClient, checkpoint, kill, start }
import server/test_db
import ./model { Model, Pair, word_named }
import ./scenes/interference { during_transaction, new_revision, race_freezes, run_sql }
import ./scenes/replies { is_conflict, items_in, lists_in, shown_trials }
import ./scenes/requests {
  add_account, add_data, admin, draft, draft_set, freeze, freeze_set, one_item, put_words, strike,
  upload,
}
import ./scenes/setups {
  family_rows, family_words, new_study, with_exact_study, with_set, with_study,
}
import ./study_model { StudyModel, answer_rows, random_answers, random_words, word_rows }

with scenarios
with Keys, KeyChecks = server_keys()

// ## The server beside a plain model

type Action = add_counts | withdraw | replace_words | draft | strike | freeze

type Actions = List<Action> where it.size <= 10

fn shown_pairs(list: Reply) -> List<Pair> {
  shown_trials(list).map(trial => Pair {
    prime: word_named(trial.prime),
    target: word_named(trial.target),
    distance: trial.distance,
    matched_to: trial.matched_to.map(word_named) else 0,
  })
}

const conditions: List<Text> = ["unrelated", "direct", "indirect"]  // By distance.

fn check_draft(list: Reply, rules: Model) {
  pairs = shown_pairs(list)
  expect rules.allows(pairs) and pairs.size + list.int_at("shortfalls.size") == 3
  expect shown_trials(list).all(trial => trial.condition == conditions[trial.distance])
  for distance, condition in conditions {
    is_missing = not pairs.any(pair => pair.distance == distance)
    expect list.json_at("shortfalls").contains(json.quote(condition)) == is_missing
    expect not (is_missing and rules.has_room(pairs, distance))
  }
}

fn check_paths(list: Reply, rules: Model) {
  for trial in shown_trials(list) {
    if trial.distance == 0 {
      expect trial.path.is_empty()
      continue
    }

    path = trial.path.map(word_named)
    expect path.size == trial.distance + 1
    expect trial.path.first() == trial.prime and trial.path.last() == trial.target
    expect every i in 1..path.size { rules.sample.links.has((path[i - 1], path[i])) }
  }
}

// Tries to freeze a list, and returns it as it should be shown from then on.
fn check_freeze(lead: TestClient, list: Reply, study: StudyModel) -> Reply {
  reply = freeze(lead, list.int_at("id"))
  if list.contains("frozen_at") {
    expect reply.body == list.body
    return list
  }

  if not study.rules().allows(shown_pairs(list)) {
    expect is_conflict(reply, "list_has_problems")
    return list
  }

  expect reply.contains("frozen_at") and reply.int_at("revision") == study.revision
  expect shown_pairs(reply) == shown_pairs(list)
  check_paths(reply, study.rules())
  reply
}

// Tries to strike any word of a list, and returns the list as it should be shown from then on.
fn check_strike(client: TestClient, list: Reply, rules: Model, edit rng: Rng) -> Reply {
  trial = rng.choice(shown_trials(list)) else return list
  reply =
    strike(client, if rng.chance(0.5) { trial.prime } else { trial.target }, list.int_at("id"))
  if list.contains("frozen_at") {
    expect is_conflict(reply, "list_is_frozen")
    return list
  }

  pairs = shown_pairs(list)
  rest = pairs.filter(pair => pair.prime != word_named(trial.prime))
  if reply.status() == 409 {
    expect not rules.allows(rest)
    return list
  }

  expect shown_pairs(reply) == rest and (rules.allows(rest) or not rules.allows(pairs))
  expect reply.int_at("revision") == list.int_at("revision")
  expect rest.size + reply.int_at("shortfalls.size") == 3
  reply
}

test "drafts, audits, strikes and freezes agree with a plain model as the data changes" (
  actions: Actions,
  seed: u32,
) {
  set_time_limit(5m)
  opening: List<Action> = [:replace_words, :add_counts, :add_counts, :draft]
  with_study((lead, assistant) => {
    var rng = random.new(seed), study = StudyModel {}, drafted = List<Reply>()
    for action in opening + actions + [Action.freeze] {
      match action {
        :add_counts => {
          answers = random_answers(edit rng)
          study.uploads[upload(assistant, answer_rows(answers)).int_at("id")] = answers
          study.revision += 1
        }
        :withdraw => {
          id = rng.between(1, 4)
          exists = study.uploads.swap_remove(id) is not none
          expect assistant.delete("/studies/1/uploads/{id}").status()
            == if exists { 204 } else { 404 }
          if exists { study.revision += 1 }
        }
        :replace_words => {
          study.words = random_words(edit rng)
          expect put_words(assistant, word_rows(study.words)).status() == 200
          study.revision += 1
        }
        :draft => {
          list = draft(assistant)
          expect list.int_at("revision") == study.revision
          check_draft(list, study.rules())
          drafted.push(list)
        }
        :strike => for edit list in drafted {
          list = check_strike(assistant, list, study.rules(), edit rng)
        }
        :freeze => for edit list in drafted { list = check_freeze(lead, list, study) }
      }

      for list in drafted {
        address = "/lists/{list.int_at("id")}"
        report = lead.get("{address}/problems")
        expect lead.get(address).body == list.body and report.int_at("revision") == study.revision
        expect (report.int_at("problems.size") == 0) == study.rules().allows(shown_pairs(list))
      }
    }
  })
}

// ## Drafting sets

test "a set rotates each target through its conditions, and outlasts a restart" {
  with_exact_study((lead, assistant) => {
    add_data(assistant, family_words(6), family_rows(6))
    set = draft_set(assistant, `"targets":6,"distances":[2,1]`, each(0..3))
    expect set.status() == 201 and set.json_at("shortfalls") == "[]"
    expect set.int_at("study_id") == 1 and set.int_at("revision") == 2
    expect items_in(set).sorted() == List.filled_by(6, i => "t# d# n# u#".replace("#", "{i + 1}"))

    by_condition = [
      `{"prime":"d#","target":"t#","condition":"direct","distance":1}`,
      `{"prime":"n#","target":"t#","condition":"indirect","distance":2}`,
      `{"prime":"u#","target":"t#","condition":"unrelated","matched_to":"d#"}`,
    ]
    expect lists_in(set).map(list => list.size) == [6, 6, 6]
    for i, item in items_in(set) {
      for j in 0..3 {
        trial = by_condition[(i + j) % 3].replace("#", item[1..2])
        expect set.json_at("lists.{j}.trials").contains(trial)
      }
    }

    kill()
    start([])
    expect lead.get("/sets/1").body == set.body
    expect lead.get("/studies/1/lists").int_at("items.size") == 0
    expect lead.get("/lists/1").status() == 404
  })
}

test "a short set keeps its max_run" {
  with_exact_study((_, assistant) => {
    add_data(assistant, family_words(6), family_rows(6))
    for seed in 0..5 {
      set = draft_set(assistant, `"targets":9,"distances":[1],"max_run":1`, seed)
      expect set.json_at("shortfalls") == `[{"wanted":9,"found":6}]`
      expect items_in(set).sorted() == List.filled_by(6, i => "t# d# u#".replace("#", "{i + 1}"))
      expect lists_in(set).map(list => list.chunks_by(trial => trial.distance).size) == [6, 6]
    }
  })
}

test "an item's target is a cue, and its control word matches each of its primes" {
  with_exact_study((_, assistant) => {
    add_data(
      assistant,
      family_words(3).replace("n2,20", "n2,21"),
      family_rows(3).replace("t1,x1,1 ", ""),
    )
    for seed in 0..5 {
      expect items_in(draft_set(assistant, `"targets":3,"distances":[1,2]`, seed))
        == ["t3 d3 n3 u3"]
      expect items_in(draft_set(assistant, `"targets":3,"distances":[1]`, seed)).sorted()
        == ["t2 d2 u2", "t3 d3 u3"]
    }
  })
}

test "two related targets share a set only with another between them" {
  families = each(2, 3)
  with_exact_study((_, assistant) => {
    add_data(assistant, family_words(families), "{family_rows(families)} t1,z,9 z,t2,9")
    for seed in 0..5 {
      lists = lists_in(draft_set(assistant, `"distances":[1,2],"targets":` + "{families}", seed))
      expect lists.map(list => list.size) == if families == 2 { [1, 1, 1] } else { [3, 3, 3] }
      expect families == 2 or lists.all(list => list[1].target == "t3")
    }
  })
}

test "a control word doesn't serve two items, even in different lists" {
  with_exact_study((_, assistant) => {
    add_data(assistant, "d1,10 t1,10 d2,10 t2,10 u1,10", family_rows(2))
    for seed in 0..5 {
      expect draft_set(assistant, `"targets":2,"distances":[1]`, seed).json_at("shortfalls")
        == `[{"wanted":2,"found":1}]`
    }
  })
}

test "a set's plan is refused if it's out of range, and a set may be empty" {
  with_exact_study((_, assistant) => {
    for fields in [
      `"targets":0,"distances":[1]`,
      `"targets":1,"distances":[1],"max_run":0`,
      `"targets":1,"distances":[]`,
      `"targets":1,"distances":[1,1]`,
      `"targets":1,"distances":[0]`,
      `"targets":1,"distances":[1,3]`,
      `"targets":667,"distances":[1,2]`,
      `"targets":1001,"distances":[2]`,
      `"targets":9223372036854775807,"distances":[1]`,
    ] {
      expect draft_set(assistant, fields).status() == 400
    }

    empty = assistant.post("/studies/1/sets", `{"targets":666,"distances":[2,1]}`)
    expect empty.status() == 201
    expect empty.body
      == `{"id":1,"study_id":1,"revision":0,`
        + `"plan":{"targets":666,"distances":[2,1],"max_run":3,"seed":0},`
        + `"shortfalls":[{"wanted":666,"found":0}],"items":[],`
        + `"lists":[{"number":1,"trials":[]},{"number":2,"trials":[]},{"number":3,"trials":[]}]}`
    expect draft_set(assistant, `"targets":1000,"distances":[2]`).status() == 201
  })
}

test "a study pages through its own sets, and a retried draft is one of them" {
  with_exact_study((lead, assistant) => {
    expect draft_set(lead, one_item, study_id: 2).status() == 404
    expect lead.get("/studies/2/sets").status() == 404 and lead.get("/sets/1").status() == 404
    expect lead.post("/studies", new_study).status() == 201
    expect draft_set(lead, one_item, study_id: 2).status() == 201

    sender = assistant.with_header("idempotency-key", "k")
    expect draft_set(sender, one_item).body == draft_set(sender, one_item).body
    expect draft_set(assistant, one_item).int_at("id") == 3

    first = lead.get("/studies/1/sets?limit=1")
    expect first.json_at("items") == `[{"id":2,"revision":0}]`
    expect lead.get("/studies/1/sets?after={first.text_at("next")}").json_at("items")
      == `[{"id":3,"revision":0}]`
  })
}

// ## Auditing and freezing sets

test "a set's problems are those of the current data, each with the list that shows it" {
  with_set((_, assistant) => {
    expect assistant.get("/sets/1/problems").body == `{"revision":2,"problems":[]}`
    expect assistant.get("/sets/2/problems").status() == 404

    expect put_words(assistant, family_words(1).replace("n1,10", "n1,11")).status() == 200
    expect assistant.get("/sets/1/problems").body
      == `{"revision":3,"problems":[{"kind":"unmatched_control","words":["u1","n1"],"list":3}]}`

    expect put_words(assistant, "d1,10 n1,10 u1,10").status() == 200
    expect assistant.get("/sets/1/problems").json_at("problems")
      == `[{"kind":"unusable_word","words":["t1"],"list":1},`
        + `{"kind":"unusable_word","words":["t1"],"list":2},`
        + `{"kind":"unusable_word","words":["t1"],"list":3}]`

    add_data(assistant, family_words(1), "t1,u1,9")
    expect assistant.get("/sets/1/problems").json_at("problems")
      == `[{"kind":"related_control","words":["t1","u1"],"list":3}]`
  })
}

test "only the lead freezes a set, full or short, and receives each related trial's path" {
  fields = each(`"targets":6,"distances":[2,1]`, `"targets":9,"distances":[1],"max_run":1`)
  with_exact_study((lead, assistant) => {
    add_data(assistant, family_words(6), family_rows(6))
    var expected = lists_in(draft_set(assistant, fields))
    for other in [assistant, add_account("ruud", :researcher), admin()] {
      expect freeze_set(other).status() == 403
    }

    for edit list in expected {
      for edit trial in list {
        path = ["", "d# t#", "n# m# t#"][trial.distance].replace("#", trial.target[1..])
        trial.path = path.words().map(word => copy word)
      }
    }

    expect not lead.get("/sets/1").contains("frozen_at") and freeze_set(lead, 2).status() == 404
    frozen = freeze_set(lead)
    expect frozen.status() == 200 and lists_in(frozen) == expected
    expect lead.get("/studies/1/sets").text_at("items.0.frozen_at") == frozen.text_at("frozen_at")
    expect lead.get("/studies/1/lists").int_at("items.size") == 0
  })
}

test "one list's problem stops a set's freeze, and a frozen set stays as it is" {
  with_set((lead, assistant) => {
    drafted = lead.get("/sets/1")
    id = upload(assistant, "t1,u1,9").int_at("id")
    expect is_conflict(freeze_set(lead), "set_has_problems")
    expect lead.get("/sets/1").body == drafted.body and not drafted.body.contains("path")

    expect assistant.delete("/studies/1/uploads/{id}").status() == 204
    frozen = freeze_set(lead)
    expect frozen.contains("frozen_at") and frozen.int_at("revision") == 4

    expect upload(assistant, "t1,u1,9").status() == 201
    expect lead.get("/sets/1").body == frozen.body and freeze_set(lead).body == frozen.body
    expect lead.get("/sets/1/problems").contains("related_control")
    expect freeze_set(assistant).status() == 403
  })
}

test "an empty set may be frozen" {
  with_exact_study((lead, _) => {
    expect draft_set(lead, one_item).status() == 201
    expect freeze_set(lead).contains("frozen_at")
  })
}

test "the database itself refuses to change or delete a frozen set" {
  with_set((lead, _) => {
    expect run_sql("update list_set set revision = 1") == 1
    expect freeze_set(lead).status() == 200
    expect run_sql("update list_set set revision = 1") fails _
    expect run_sql("delete from list_set") fails _
  })
}

test "a set's freezes that race with an upload agree, and never approve the data that it spoils" {
  set_time_limit(5m)
  with_set((lead, assistant) => {
    race_freezes(lead, "/sets/1", () => upload(assistant, "t1,u1,9"), 201)
  })
}

test "a set isn't frozen if the data changes between its audit and its commit" {
  with_set((lead, _) => {
    drafted = lead.get("/sets/1")
    expect is_conflict(during_transaction([new_revision()], () => freeze_set(lead)), "data_changed")
    expect lead.get("/sets/1").body == drafted.body
  })
}

// ## top

pub const admin_token: Str = "the admin's token for tests"

// The test database accepts any client, so its password is empty.
pub fn server_keys(admin: Str = admin_token) -> FakeKeys {
  FakeKeys.with_keys([("DATABASE_URL", "".bytes), ("ADMIN_TOKEN", admin.bytes)])
}

pub fn with_server(scene: fn()) { test_db.run(main, database.Migrations.steps, scene) }

// Starts the server on a database that the first version made, with its ten migrations, and that
// has these rows.
pub fn with_upgrade(inserts: [Sql], scene: fn()) {
  test_db.run(main, database.Migrations.steps[..10], inserts: inserts, scene)
}

test "the server won't start with an admin token that could be guessed"
    with Keys, KeyChecks = server_keys(admin: "fifteen letters") {
  test_db.run(main, database.Migrations.steps, autostart: false, () => {
    since = checkpoint()
    start([])
    expect since.exit_codes() == [2] and since.was_logged("ADMIN_TOKEN")
  })
}
