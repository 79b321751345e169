// The same data, plan and seed always give the same list or set.
import keys
import random { Rng }
import server/scenarios { TestClient, kill, start }
import server/test_db
import ../main { server_keys }
import ./replies { items_in, lists_in, pairs_in }
import ./requests { add_data, draft, draft_set, freeze, put_words, upload }
import ./setups { new_study, with_study }

with scenarios
with Keys, keys.KeyChecks = server_keys()

data Total { cue: Int, response: Int, count: Int }

const numbered_words = List.filled_by(40, word => "w{word},{10 + word % 3}")

// Each cue has three responses, and their counts are on both sides of the study's `min_count`.
fn random_totals(edit rng: Rng) -> List<Total> {
  List.filled_by(120, i => Total { cue: i / 3, response: rng.below(45), count: rng.between(1, 3) })
}

fn Total.row(self) -> Text { "w{@cue},w{@response},{@count}" }

fn larger_plan(seed: u32) -> Text {
  `{"direct":3,"indirect":[{"distance":2,"count":2}],"unrelated":3,"seed":SEED}`.replace(
    "SEED",
    "{seed}",
  )
}

fn add_in_order(client: TestClient, totals: [Total]) {
  add_data(client, numbered_words.join(" "), totals.map(total => total.row()).join(" "))
}

// Splits each count over two rows, shuffles them into three files, and sends the word list last.
fn add_scattered(client: TestClient, totals: [Total], study_id: Int, edit rng: Rng) {
  var rows = List<Text>(), words = copy numbered_words
  for total in totals {
    share = rng.between(0, total.count)
    rows.push(Total { ..total, count: share }.row())
    rows.push(Total { ..total, count: total.count - share }.row().upper_ascii())
  }

  rng.shuffle(edit rows)
  rng.shuffle(edit words)
  mistake = upload(client, "w0,w1,9 w2,a,9 a,w3,9", study_id).int_at("id")
  for file in rows.chunks(rng.between(80, 110)) {
    expect upload(client, file.join(" "), study_id).status() == 201
  }

  expect client.delete("/studies/{study_id}/uploads/{mistake}").status() == 204
  expect put_words(client, words.join(" "), study_id).status() == 200
}

test "a seed gives the same list and paths, however the counts are ordered or split" (seed: u32) {
  set_time_limit(5m)
  with_study((lead, assistant) => {
    var rng = random.new(seed)
    totals = random_totals(edit rng)
    add_in_order(assistant, totals)
    expect draft(assistant, larger_plan(seed)).int_at("trials.size") > 0
    first = freeze(lead)

    // Postgres groups a small table by sorting it, which would hide a missing `order by`.
    kill()
    start(["DATABASE_URL={test_db.url}&options=-c%20enable_sort%3Doff"])
    expect lead.post("/studies", new_study).status() == 201
    add_scattered(assistant, totals, 2, edit rng)
    expect lead.post("/studies/2/lists", larger_plan(seed)).status() == 201
    second = freeze(lead, 2)

    expect second.json_at("trials") == first.json_at("trials")
    expect second.json_at("shortfalls") == first.json_at("shortfalls")
  })
}

// A researcher may cite a seed, so a change to the search or to the order of the rows mustn't alter
// its list unnoticed.
test "a seed gives the list that it always has, and another seed gives another" {
  with_study((_, assistant) => {
    var rng = random.new(1)
    add_in_order(assistant, random_totals(edit rng))
    pairs = pairs_in(draft(assistant, larger_plan(7)))
    expect pairs == "w26>w0 w22>w24 w13>w17 w16>w33 w35>w1 w30>w3 w29>w18 w20>w31"
    expect pairs_in(draft(assistant, larger_plan(8))) != pairs
  })
}

// As for a list, a change to the search mustn't alter a seed's set unnoticed.
test "a seed gives the set that it always has, however the counts are ordered or split" {
  fields = `"targets":4,"distances":[1,2]`
  with_study((lead, assistant) => {
    var rng = random.new(1)
    totals = random_totals(edit rng)
    add_in_order(assistant, totals)
    expect lead.post("/studies", new_study).status() == 201
    add_scattered(assistant, totals, 2, edit rng)

    (first, second) = (draft_set(lead, fields, 7), draft_set(lead, fields, 7, study_id: 2))
    expect items_in(second) == items_in(first) and lists_in(second) == lists_in(first)
    expect lists_in(first).map(list => list.map(each => "{each.prime}>{each.target}").join(" "))
      == [
        "w13>w17 w36>w26 w18>w4 w7>w31",
        "w0>w31 w12>w17 w16>w26 w23>w4",
        "w5>w31 w37>w17 w35>w26 w25>w4",
      ]
    expect items_in(draft_set(lead, fields, 8)) != items_in(first)
  })
}
