// Drafting a list.
import codec
import keys
import sha256
import sql
import server/scenarios { kill, start }
import server/test_db
import ../main { server_keys, with_upgrade }
import ./replies { pairs_in, shortfalls_in }
import ./requests { add_data, admin, draft, one_of_each, plan_of, put_words, upload }
import ./setups { add_chains, add_sample_data, new_study, with_plain_study, with_study }

with scenarios
with Keys, keys.KeyChecks = server_keys()

test "a list has a pair of each kind, and outlasts a restart" {
  with_study((lead, assistant) => {
    add_sample_data(assistant)
    list = draft(assistant)
    expect list.status() == 201
      and list.int_at("trials.size") == 3
      and list.json_at("shortfalls") == "[]"
    expect list.contains(`{"prime":"zon","target":"maan","condition":"direct","distance":1}`)
    expect list.contains(`{"prime":"leeuw","target":"strepen","condition":"indirect","distance":2}`)
    expect list.contains(
      `{"prime":"tafel","target":"wolk","condition":"unrelated","matched_to":"leeuw"}`
    )

    kill()
    start([])
    expect lead.get("/lists/1").body == list.body
    expect lead.get("/studies/1/lists").int_at("items.size") == 1
    expect lead.get("/lists/2").status() == 404 and lead.get("/studies/2/lists").status() == 404
  })
}

test "a frequency with an exponent is read as the number that it stands for" {
  plan = `{"direct":1,"unrelated":1}`
  criteria = `{"depth":2,"length_tolerance":2,"frequency_tolerance_percent":0}`
  words = "word,frequency\nzon,ZON\npen,100000\nmaan,5\nwolk,7"
  with_study(`{"name":"Zon","criteria":` + criteria + "}", (lead, _) => {
    expect upload(lead, "zon,maan,9 pen,inkt,9 wolk,regen,9").status() == 201

    files = ["1e+05", "1E5", "0.1e+06"].map(frequency => words.replace("ZON", frequency))
    for file in files + [words.replace(",", ";").replace("ZON", "0,1e+06")] {
      expect lead.put("/studies/1/words", file, :text).status() == 200
      list = draft(lead, plan)
      expect pairs_in(list).contains("zon>maan")
      expect list.contains(
        `{"prime":"pen","target":"wolk","condition":"unrelated","matched_to":"zon"}`
      )
    }

    expect lead.put("/studies/1/words", words.replace("ZON", "1.2e+05"), :text).status() == 200
    expect shortfalls_in(draft(lead, plan)) == "unrelated 0 of 1"

    for (frequency, rule) in [
      ("1e-05", "must be a number with at most 4 decimal places"),
      ("1e+13", "must be 0 to 1000000000000"),
      ("10000000000000", "must be 0 to 1000000000000"),
    ] {
      refusal = put_words(lead, "zon,{frequency}")
      expect refusal.status() == 400 and refusal.text_at("field") == "frequency"
      expect refusal.text_at("error") == "frequency: {rule}, on line 2"
    }
  })
}

test "a list that can't be filled reports its shortfall" {
  with_study((_, assistant) => {
    expect draft(assistant).int_at("shortfalls.size") == 3

    add_sample_data(assistant)
    list = draft(assistant, one_of_each.replace(`"count":1`, `"count":4`))
    expect list.json_at("shortfalls")
      == `[{"condition":"indirect","distance":2,"wanted":4,"found":1}]`
  })
}

test "counts add up to a link across a study's own uploads and spellings" {
  with_study((lead, assistant) => {
    expect lead.post("/studies", new_study).status() == 201
    expect upload(assistant, "zon,maan,50", study_id: 2).status() == 201
    expect put_words(assistant, "zon,70 maan,40").status() == 200

    expect upload(assistant, "zon,maan,1 Zon,MAAN,1").status() == 201
    expect draft(assistant).int_at("trials.size") == 0
    expect upload(assistant, "zon,maan,1").status() == 201
    expect draft(assistant).int_at("trials.size") == 1
  })
}

test "a path isn't broken by a word that's typed with another hyphen" {
  with_study((_, assistant) => {
    add_sample_data(assistant)
    expect upload(assistant, "tafel,e-mail,9 e\u{2011}mail,wolk,9").status() == 201
    expect draft(assistant).json_at("shortfalls")
      == `[{"condition":"unrelated","wanted":1,"found":0}]`
  })
}

test "an upgrade respells the hyphens and apostrophes that are stored, in a new revision" {
  stored: [Sql; 4] = [
    "insert into study values (1, 'odd', 1, 2, 1, 0, 0, 7), (2, 'plain', 1, 2, 1, 0, 0, 7)",
    """
      insert into word values (1, 'e\u{2010}mail', 1), (1, 'e-mail', 2), (1, 'zo\u{2bc}n', 3),
        (1, 'zo\u{201b}n', 4), (2, 'zeeën', 5)
      """,
    "insert into upload values (1, 1, '', 1, now(), 1, 1)",
    "insert into association values (1, 'e\u{2010}mail', 'zo\u{2bc}n', 1)",
  ]

  with_upgrade(stored, () => {
    expect test_db.rows("select word, frequency::int from word order by 2")
      == [["e-mail", "2"], ["zo'n", "3"], ["zeeën", "5"]]
    expect test_db.rows("select revision from study order by id") == [["8"], ["7"]]
    expect pairs_in(draft(admin())) == "e-mail>zo'n"
  })
}

test "a list only shows words that are in both its study's word list and its counts" {
  with_study((lead, assistant) => {
    add_sample_data(assistant)
    expect lead.post("/studies", new_study).status() == 201
    expect put_words(assistant, "tafel,16", study_id: 2).status() == 200
    expect upload(assistant, "zebra,paard,9", study_id: 2).status() == 201

    expect put_words(assistant, "zon,70 maan,40 leeuw,15 strepen,5 zebra,15 wolk,6").status() == 200
    expect draft(assistant).json_at("shortfalls")
      == `[{"condition":"unrelated","wanted":1,"found":0}]`
  })
}

test "a plan that the study could never fill is refused" {
  with_study((_, assistant) => {
    expect draft(assistant, `{}`).status() == 400
    expect draft(assistant, `{"unrelated":5}`).status() == 400
    expect draft(assistant, `{"direct":1001,"unrelated":1000}`).status() == 400
    expect draft(assistant, `{"indirect":[{"distance":3,"count":1}]}`).status() == 400
  })
}

test "a distance over the depth is refused in a list or a set, once its study is found" {
  (kind, plan) = each(
    ("lists", `{"direct":1,"indirect":[{"distance":3,"count":0}]}`),
    ("sets", `{"targets":1,"distances":[3]}`),
  )

  with_plain_study((_, assistant) => {
    refusal = assistant.post("/studies/1/{kind}", plan)
    expect refusal.status() == 400
    expect refusal.text_at("error") == "a distance can't be over the study's depth, which is 2"
    expect assistant.post("/studies/2/{kind}", plan).status() == 404
  })
}

test "an apostrophe counts as a letter of a prime" {
  with_plain_study((_, assistant) => {
    words = "auto's,10 weg,20 kasten,10 wolk,30"
    add_data(assistant, words, "auto's,weg,9 kasten,deur,1 wolk,regen,1")
    list = draft(assistant, `{"direct":1,"unrelated":1}`)
    expect list.contains(`{"prime":"auto's","target":"weg","condition":"direct","distance":1}`)
    expect list.contains(
      `{"prime":"kasten","target":"wolk","condition":"unrelated","matched_to":"auto's"}`
    )
  })
}

test "the distances share a shortfall in proportion to their counts" {
  with_study((_, assistant) => {
    add_chains(assistant, 4, spare_pairs: 0)
    for seed in u32(0)..5 {
      expect shortfalls_in(draft(assistant, plan_of(4, 4, seed: seed)))
        == "direct 2 of 4, indirect 2 of 4"
      expect shortfalls_in(draft(assistant, plan_of(6, 2, seed: seed)))
        == "direct 3 of 6, indirect 1 of 2"
    }
  })
}

test "a plan that's filled by placing the longest distance first keeps that list" {
  with_study((_, assistant) => {
    add_chains(assistant, 40, spare_pairs: 40)
    full = draft(assistant, plan_of(40, 40))
    expect shortfalls_in(full) == ""
    expect codec.hex(sha256.sha256(pairs_in(full))[..8]) == "d1d641f9bdc71664"
    expect shortfalls_in(draft(assistant, plan_of(40, 40, unrelated: 100))) == "unrelated 20 of 100"
  })
}

test "a study's uploads and lists come in pages, oldest first" {
  address = "/studies/1/{each("uploads", "lists")}?limit=2"
  with_plain_study((lead, assistant) => {
    for count in 1..=3 {
      expect upload(assistant, "zon,maan,{count}").status() == 201
      expect draft(assistant).status() == 201
    }

    first = lead.get(address)
    expect first.int_at("items.size") == 2
    expect first.int_at("items.0.id") == 1 and first.int_at("items.1.id") == 2

    last = lead.get("{address}&after={first.text_at("next")}")
    expect last.int_at("items.size") == 1 and last.int_at("items.0.id") == 3
    expect not last.body.contains("next")
  })
}
