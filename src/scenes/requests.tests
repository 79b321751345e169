// The clients of the scenes in this folder, and the requests that they send.
import json
import server/scenarios { Reply, TestClient, as_user }
import ../access { Role }
import ../main { admin_token }
import ../plan { Count, Indirect, Plan }

pub fn with_token(name: Str, token: Str) -> TestClient {
  as_user(name).with_header("authorization", "Bearer {token}")
}

pub fn admin() -> TestClient { with_token("admin", admin_token) }

pub fn add_account(name: Str, role: Role) -> TestClient {
  body = json.object().text("name", name).text("role", role.name).finish()
  id = admin().post("/accounts", body).int_at("id")
  with_token(name, admin().post("/accounts/{id}/token", "").text_at("token"))
}

// ## Data

pub fn put_words(client: TestClient, rows: Str, study_id: Int = 1) -> Reply {
  client.put("/studies/{study_id}/words", "word,frequency\n{rows.replace(" ", "\n")}", :text)
}

pub fn upload(client: TestClient, rows: Str, study_id: Int = 1) -> Reply {
  client.post("/studies/{study_id}/uploads", "cue,response,count\n{rows.replace(" ", "\n")}", :text)
}

pub fn add_data(client: TestClient, words: Str, rows: Str) {
  expect put_words(client, words).status() == 200 and upload(client, rows).status() == 201
}

// ## Lists

pub const one_of_each: Str = `{"direct":1,"indirect":[{"distance":2,"count":1}],"unrelated":1}`

pub fn plan_of(direct: Count, indirect: Count, unrelated: Count = 0, seed: u32 = 0) -> Text {
  json.encode(Plan {
    direct,
    indirect: [Indirect { distance: 2, count: indirect }],
    unrelated,
    seed,
  })
}

pub fn draft(client: TestClient, plan: Str = one_of_each) -> Reply {
  client.post("/studies/1/lists", plan)
}

pub fn strike(client: TestClient, word: Str, id: Int = 1) -> Reply {
  client.post("/lists/{id}/strike", json.object().text("word", word).finish())
}

pub fn freeze(client: TestClient, id: Int = 1) -> Reply { client.post("/lists/{id}/freeze", "") }

// ## Sets

pub const one_item: Str = `"targets":1,"distances":[1,2]`

// `fields` are those of the plan, but for its seed.
pub fn draft_set(client: TestClient, fields: Str, seed: Int = 0, study_id: Int = 1) -> Reply {
  client.post("/studies/{study_id}/sets", "\{{fields},\"seed\":{seed}}")
}

pub fn freeze_set(client: TestClient, id: Int = 1) -> Reply { client.post("/sets/{id}/freeze", "") }
