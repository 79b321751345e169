// These tests run the real server beside an empty database, on a simulated network and clock.
import json
import keys { FakeKeys }
import tasks
import server/db { Schema }
import server/scenarios {
  Reply, TestClient, anonymous, as_user, becomes_true, day, kill, start, wait,
}
import server/test_db

with scenarios

const admin_token: Str = "the admin's token for tests"

// The test database accepts any client, so its password is empty.
with Keys, KeyChecks =
  FakeKeys.with_keys([("DATABASE_URL", "".bytes), ("ADMIN_TOKEN", admin_token.bytes)])

fn with_server(scene: fn()) { test_db.run(main, database.Migrations.steps, scene) }

fn with_token(name: Str, token: Str) -> TestClient {
  as_user(name).with_header("authorization", "Bearer {token}")
}

fn admin() -> TestClient { with_token("admin", admin_token) }

fn add_account(name: Str, role: Role) -> TestClient {
  body = json.object().text("name", name).text("role", role.name).finish()
  id = admin().post("/accounts", body).int_at("id")
  with_token(name, admin().post("/accounts/{id}/token", "").text_at("token"))
}

const new_study: Str = `{"name":"Leeuw en strepen","criteria":{"depth":2,"min_count":3,"length_tolerance":0,"frequency_tolerance_percent":10}}`

test "only admins hand out tokens, and a new token ends the last one" {
  with_server(() => {
    lead = add_account("lotte", :researcher)
    expect lead.get("/studies").status() == 200 and anonymous().get("/studies").status() == 401
    expect lead.post("/accounts/2/token", "").status() == 403
    expect admin().post("/accounts/2/token", "").status() == 201
    expect lead.get("/studies").status() == 401
  })
}

test "a researcher starts a study and leads it, and an assistant can only read it" {
  with_server(() => {
    (lead, assistant) = (add_account("lotte", :researcher), add_account("arie", :assistant))
    expect assistant.post("/studies", new_study).status() == 403
    expect lead.post("/studies", new_study).status() == 201

    study = assistant.get("/studies/1")
    expect study.int_at("lead_id") == 2 and study.int_at("criteria.depth") == 2
    expect assistant.get("/studies").int_at("items.size") == 1
    expect assistant.get("/studies/2").status() == 404
  })
}

test "criteria that are out of range are refused" {
  with_server(() => {
    lead = add_account("lotte", :researcher)
    for (good, bad) in [
      (":2,", ":0,"),
      (":2,", ":21,"),
      (":3,", ":0,"),
      (":0,", ":-1,"),
      (":10", ":-1"),
    ] {
      expect lead.post("/studies", new_study.replace(good, bad)).status() == 400
    }
  })
}

// ## Uploads

// Runs a scene with study 1, its lead and an assistant.
fn with_study(scene: fn(TestClient, TestClient)) {
  with_server(() => {
    lead = add_account("lotte", :researcher)
    expect lead.post("/studies", new_study).status() == 201
    scene(lead, add_account("arie", :assistant))
  })
}

fn put_words(client: TestClient, rows: Str, study_id: Int = 1) -> Reply {
  client.put("/studies/{study_id}/words", "word,frequency\n{rows.replace(" ", "\n")}", :text)
}

test "a word list replaces its study's last one, unless it has a bad row" {
  with_study((lead, assistant) => {
    expect put_words(assistant, "zon,1", study_id: 2).status() == 404
    expect lead.post("/studies", new_study).status() == 201
    expect put_words(assistant, "zon,1", study_id: 2).status() == 200

    expect put_words(assistant, "kat,1 hond,2").int_at("row_count") == 2
    expect put_words(assistant, "Leeuw,3").int_at("row_count") == 1
    expect put_words(assistant, "tafel,1 stoel,veel").status() == 400

    expect test_db.rows("select study_id, word from word order by 1")
      == [["1", "leeuw"], ["2", "zon"]]
    expect lead.get("/studies/1").int_at("revision") == 2
  })
}

fn upload(client: TestClient, rows: Str, study_id: Int = 1) -> Reply {
  client.post("/studies/{study_id}/uploads", "cue,response,count\n{rows.replace(" ", "\n")}", :text)
}

fn stored_counts() -> Int { test_db.rows("select * from association").size }

test "an upload is listed until it's withdrawn, and may then be sent again" {
  with_study((lead, assistant) => {
    id = upload(assistant, "kat,hond,5 kat,muis,2").int_at("id")
    listed = lead.get("/studies/1/uploads")
    expect listed.int_at("items.0.uploaded_by") == 3 and listed.int_at("items.0.row_count") == 2

    expect lead.get("/studies/2/uploads").status() == 404
    expect lead.post("/studies", new_study).status() == 201
    expect lead.get("/studies/2/uploads").int_at("items.size") == 0
    expect assistant.delete("/studies/2/uploads/{id}").status() == 404

    expect assistant.delete("/studies/1/uploads/{id}").status() == 204 and stored_counts() == 0
    expect upload(assistant, "kat,hond,5 kat,muis,2").status() == 201
  })
}

test "a file with a bad row saves nothing" {
  with_study((_, assistant) => {
    reply = upload(assistant, "kat,hond,5 kat,muis,-2")
    expect reply.status() == 400 and reply.contains("line 3") and stored_counts() == 0
  })
}

test "a file that two people send at once counts once" {
  with_study((lead, assistant) => {
    senders = [lead, assistant]
    statuses = tasks.map_index(2, i => upload(senders[i], "kat,hond,5").status())
    expect statuses.sorted() == [201, 409] and stored_counts() == 1
  })
}

test "an upload counts once and in full, whatever fails before it's retried" {
  set_time_limit(5m)
  with_study((_, assistant) => {
    sender = assistant.with_header("idempotency-key", "k")
    _ = simulate(() => upload(sender, "kat,hond,5 kat,muis,2"))
    expect upload(sender, "kat,hond,5 kat,muis,2").status() == 201 and stored_counts() == 2
  })
}
