// Drafting a set.
import keys
import server/scenarios { kill, start }
import ../main { server_keys }
import ./replies { items_in, lists_in }
import ./requests { add_data, draft_set, one_item }
import ./setups { family_rows, family_words, new_study, with_exact_study }

with scenarios
with Keys, keys.KeyChecks = server_keys()

test "a set rotates each target through its conditions, and outlasts a restart" {
  with_exact_study((lead, assistant) => {
    add_data(assistant, family_words(6), family_rows(6))
    set = draft_set(assistant, `"targets":6,"distances":[2,1]`, each(0..3))
    expect set.status() == 201 and set.json_at("shortfalls") == "[]"
    expect set.int_at("study_id") == 1 and set.int_at("revision") == 2
    expect items_in(set).sorted() == List.filled_by(6, i => "t# d# n# u#".replace("#", "{i + 1}"))

    by_condition = [
      `{"prime":"d#","target":"t#","condition":"direct","distance":1}`,
      `{"prime":"n#","target":"t#","condition":"indirect","distance":2}`,
      `{"prime":"u#","target":"t#","condition":"unrelated","matched_to":"d#"}`,
    ]
    expect lists_in(set).map(list => list.size) == [6, 6, 6]
    for i, item in items_in(set) {
      for j in 0..3 {
        trial = by_condition[(i + j) % 3].replace("#", item[1..2])
        expect set.json_at("lists.{j}.trials").contains(trial)
      }
    }

    kill()
    start([])
    expect lead.get("/sets/1").body == set.body
    expect lead.get("/studies/1/lists").int_at("items.size") == 0
    expect lead.get("/lists/1").status() == 404
  })
}

test "a short set keeps its max_run" {
  with_exact_study((_, assistant) => {
    add_data(assistant, family_words(6), family_rows(6))
    for seed in 0..5 {
      set = draft_set(assistant, `"targets":9,"distances":[1],"max_run":1`, seed)
      expect set.json_at("shortfalls") == `[{"wanted":9,"found":6}]`
      expect items_in(set).sorted() == List.filled_by(6, i => "t# d# u#".replace("#", "{i + 1}"))
      expect lists_in(set).map(list => list.chunks_by(trial => trial.distance).size) == [6, 6]
    }
  })
}

test "an item's target is a cue, and its control word matches each of its primes" {
  with_exact_study((_, assistant) => {
    add_data(
      assistant,
      family_words(3).replace("n2,20", "n2,21"),
      family_rows(3).replace("t1,x1,1 ", ""),
    )
    for seed in 0..5 {
      expect items_in(draft_set(assistant, `"targets":3,"distances":[1,2]`, seed))
        == ["t3 d3 n3 u3"]
      expect items_in(draft_set(assistant, `"targets":3,"distances":[1]`, seed)).sorted()
        == ["t2 d2 u2", "t3 d3 u3"]
    }
  })
}

test "two related targets share a set only with another between them" {
  families = each(2, 3)
  with_exact_study((_, assistant) => {
    add_data(assistant, family_words(families), "{family_rows(families)} t1,z,9 z,t2,9")
    for seed in 0..5 {
      lists = lists_in(draft_set(assistant, `"distances":[1,2],"targets":` + "{families}", seed))
      expect lists.map(list => list.size) == if families == 2 { [1, 1, 1] } else { [3, 3, 3] }
      expect families == 2 or lists.all(list => list[1].target == "t3")
    }
  })
}

test "a control word doesn't serve two items, even in different lists" {
  with_exact_study((_, assistant) => {
    add_data(assistant, "d1,10 t1,10 d2,10 t2,10 u1,10", family_rows(2))
    for seed in 0..5 {
      expect draft_set(assistant, `"targets":2,"distances":[1]`, seed).json_at("shortfalls")
        == `[{"wanted":2,"found":1}]`
    }
  })
}

test "a set's plan is refused if it's out of range, and a set may be empty" {
  with_exact_study((_, assistant) => {
    for fields in [
      `"targets":0,"distances":[1]`,
      `"targets":1,"distances":[1],"max_run":0`,
      `"targets":1,"distances":[]`,
      `"targets":1,"distances":[1,1]`,
      `"targets":1,"distances":[0]`,
      `"targets":1,"distances":[1,3]`,
      `"targets":667,"distances":[1,2]`,
      `"targets":1001,"distances":[2]`,
      `"targets":9223372036854775807,"distances":[1]`,
    ] {
      expect draft_set(assistant, fields).status() == 400
    }

    empty = assistant.post("/studies/1/sets", `{"targets":666,"distances":[2,1]}`)
    expect empty.status() == 201
    expect empty.body
      == `{"id":1,"study_id":1,"revision":0,`
        + `"plan":{"targets":666,"distances":[2,1],"max_run":3,"seed":0},`
        + `"shortfalls":[{"wanted":666,"found":0}],"items":[],`
        + `"lists":[{"number":1,"trials":[]},{"number":2,"trials":[]},{"number":3,"trials":[]}]}`
    expect draft_set(assistant, `"targets":1000,"distances":[2]`).status() == 201
  })
}

test "a study pages through its own sets, and a retried draft is one of them" {
  with_exact_study((lead, assistant) => {
    expect draft_set(lead, one_item, study_id: 2).status() == 404
    expect lead.get("/studies/2/sets").status() == 404 and lead.get("/sets/1").status() == 404
    expect lead.post("/studies", new_study).status() == 201
    expect draft_set(lead, one_item, study_id: 2).status() == 201

    sender = assistant.with_header("idempotency-key", "k")
    expect draft_set(sender, one_item).body == draft_set(sender, one_item).body
    expect draft_set(assistant, one_item).int_at("id") == 3

    first = lead.get("/studies/1/sets?limit=1")
    expect first.json_at("items") == `[{"id":2,"revision":0}]`
    expect lead.get("/studies/1/sets?after={first.text_at("next")}").json_at("items")
      == `[{"id":3,"revision":0}]`
  })
}
