// Who may call the server, and starting a study.
import keys
import server/scenarios { TestClient, anonymous }
import server/test_db
import ../access { Role }
import ../main { server_keys, with_server, with_upgrade }
import ./requests {
  add_account, admin, draft, draft_set, freeze, freeze_set, one_item, put_words, strike, upload,
  with_token,
}
import ./setups { new_study, with_draft }

with scenarios
with Keys, keys.KeyChecks = server_keys()

test "only admins hand out tokens, and a new token ends the last one" {
  with_server(() => {
    lead = add_account("lotte", :researcher)
    expect lead.get("/studies").status() == 200 and anonymous().get("/studies").status() == 401
    expect lead.post("/accounts", `{"name":"lotte","role":"admin"}`).status() == 403
    expect lead.post("/accounts/2/token", "").status() == 403
    expect admin().post("/accounts/2/token", "").status() == 201
    expect lead.get("/studies").status() == 401
  })
}

test "the token in ADMIN_TOKEN isn't reported as replaced, since it goes on working" {
  with_server(() => {
    expect admin().post("/accounts/1/token", "").status() == 409
    expect admin().get("/studies").status() == 200
  })
}

test "an upgrade ends any token that was stored for the first admin" {
  with_upgrade(
    [
      "update account set token_hash = 'a'",
      "insert into account (name, role, token_hash) values ('ada', 'admin', 'b')",
    ],
    () => {
      expect test_db.rows("select name from account where token_hash is not null") == [["ada"]]
    },
  )
}

test "no account ever has two tokens that work" {
  id = each(1..=4)
  with_server(() => {
    clients = [admin()] + Role.all.map(role => add_account("an {role.name}", role))
    var holders: List<TestClient> = [clients[id - 1]]
    for _ in 0..2 {
      reply = admin().post("/accounts/{id}/token", "")
      if reply.status() == 201 { holders.push(with_token("holder", reply.text_at("token"))) }
      for i, holder in holders {
        expect holder.get("/studies").status() == if i == holders.size - 1 { 200 } else { 401 }
      }
    }
  })
}

test "a researcher starts a study and leads it, and an assistant can only read it" {
  with_server(() => {
    (lead, assistant) = (add_account("lotte", :researcher), add_account("arie", :assistant))
    expect assistant.post("/studies", new_study).status() == 403
    expect lead.post("/studies", new_study).status() == 201

    study = assistant.get("/studies/1")
    expect study.int_at("lead_id") == 2 and study.int_at("criteria.depth") == 2
    expect assistant.get("/studies").int_at("items.size") == 1
    expect assistant.get("/studies/2").status() == 404
  })
}

test "criteria that are out of range are refused" {
  with_server(() => {
    lead = add_account("lotte", :researcher)
    for (good, bad) in [
      (":2,", ":0,"),
      (":2,", ":21,"),
      (":3,", ":0,"),
      (":0,", ":-1,"),
      (":10", ":-1"),
    ] {
      expect lead.post("/studies", new_study.replace(good, bad)).status() == 400
    }
  })
}

test "a stranger can reach nothing of a study" {
  with_draft((_, _) => {
    stranger = with_token("stranger", "a token that was never issued")
    for path in [
      "/studies/1", "/studies/1/uploads", "/studies/1/lists", "/lists/1", "/lists/1/problems",
      "/studies/1/sets", "/sets/1", "/sets/1/problems",
    ] {
      expect stranger.get(path).status() == 401
    }

    writes = [
      stranger.post("/studies", new_study),
      put_words(stranger, "kat,1"),
      upload(stranger, "kat,hond,5"),
      stranger.delete("/studies/1/uploads/1"),
      draft(stranger),
      strike(stranger, "zon"),
      freeze(stranger),
      draft_set(stranger, one_item),
      freeze_set(stranger),
    ]
    expect writes.all(reply => reply.status() == 401)
  })
}
