// Striking a pair from a draft.
import keys
import sql
import tasks
import server/scenarios { Reply, TestClient, wait }
import ../main { server_keys, with_upgrade }
import ./interference { during_transaction, lock_counts, new_revision, patiently, race }
import ./replies { ShownTrial, is_conflict, pairs_in, shortfalls_in, shown_trials }
import ./requests { add_data, admin, draft, freeze, plan_of, put_words, strike, upload }
import ./setups { add_chains, with_exact_study, with_plain_study }

with scenarios
with Keys, keys.KeyChecks = server_keys()

const strike_words: Str =
  "zon,10 pen,10 maan,20 hond,30 kat,40 brood,50 boter,60 leeuw,70 strepen,80 wolk,90"

const strike_rows: Str =
  "zon,maan,9 hond,kat,9 brood,boter,9 leeuw,tijger,9 tijger,strepen,9 pen,inkt,1 wolk,regen,1"

fn primes_in(list: Reply) -> List<Text> { shown_trials(list).map(trial => trial.prime) }

fn trials_but(list: Reply, primes: Str) -> List<ShownTrial> {
  shown_trials(list).filter(trial => not primes.words().has(trial.prime))
}

// Runs a scene with list 1, which has zon>maan, hond>kat, brood>boter, leeuw>strepen and the
// unrelated pen>wolk. The scene is also given that draft.
fn with_five_pairs(scene: fn(TestClient, TestClient, Reply)) {
  with_exact_study((lead, assistant) => {
    add_data(assistant, strike_words, strike_rows)
    drafted = draft(assistant, plan_of(3, 1, unrelated: 1))
    expect primes_in(drafted).sorted() == ["brood", "hond", "leeuw", "pen", "zon"]
    scene(lead, assistant, drafted)
  })
}

test "a strike leaves the other trials as they were, and each is frozen with its own path" {
  with_five_pairs((lead, assistant, drafted) => {
    struck = strike(assistant, "kat")
    expect struck.status() == 200 and shown_trials(struck) == trials_but(drafted, "hond")
    expect struck.json_at("shortfalls")
      == `[{"condition":"direct","distance":1,"wanted":3,"found":2}]`
    for field in ["id", "plan", "revision"] {
      expect struck.json_at(field) == drafted.json_at(field)
    }

    expect lead.get("/lists/1").body == struck.body
    expect lead.get("/lists/1/problems").body == `{"revision":2,"problems":[]}`
    expect shown_trials(freeze(lead)).map(trial => "{trial.prime}: {trial.path.join(" ")}").sorted()
      == ["brood: brood boter", "leeuw: leeuw tijger strepen", "pen: ", "zon: zon maan"]
  })
}

test "a struck word is spelled as in a file, and its pair counts as missing" {
  with_five_pairs((_, assistant, drafted) => {
    expect strike(assistant, " Leeuw ").status() == 200
    struck = strike(assistant, "wolk")
    expect shown_trials(struck) == trials_but(drafted, "leeuw pen")
    expect struck.json_at("shortfalls")
      == `[{"condition":"indirect","distance":2,"wanted":1,"found":0},`
        + `{"condition":"unrelated","wanted":1,"found":0}]`
  })
}

test "a strike needs a word that the list shows, and is repeated only under its key" {
  with_five_pairs((lead, assistant, drafted) => {
    for word in ["tijger", "fiets"] {
      expect is_conflict(strike(assistant, word), "word_not_in_list")
    }

    for word in ["", " ", "\u{a0}\u{ad}", "kat\u{0}", "a".repeat(401)] {
      expect strike(assistant, word).status() == 400
    }

    expect assistant.post("/lists/1/strike", `{}`).status() == 400
    expect strike(assistant, "kat", id: 2).status() == 404
    expect lead.get("/lists/1").body == drafted.body

    sender = assistant.with_header("idempotency-key", "k")
    first = strike(sender, "hond")
    expect first.status() == 200 and strike(sender, "hond").body == first.body
    expect is_conflict(strike(assistant, "hond"), "word_not_in_list")
  })
}

test "nothing is struck from a frozen list" {
  with_five_pairs((lead, assistant, _) => {
    frozen = freeze(lead)
    for word in ["brood", "fiets"] {
      expect is_conflict(strike(assistant, word), "list_is_frozen")
    }

    expect lead.get("/lists/1").body == frozen.body
  })
}

test "strikes mend a draft that has problems, and keep its revision" {
  with_five_pairs((lead, assistant, _) => {
    words = strike_words.replace("kat,40 ", "").replace("boter,60 ", "")
    expect put_words(assistant, words).status() == 200
    expect lead.get("/lists/1/problems").int_at("problems.size") == 2

    expect strike(assistant, "kat").int_at("revision") == 2
    expect lead.get("/lists/1/problems").json_at("problems")
      == `[{"kind":"unusable_word","words":["boter"]}]`
    expect is_conflict(freeze(lead), "list_has_problems")

    expect strike(assistant, "boter").status() == 200
    frozen = freeze(lead)
    expect frozen.contains("frozen_at") and frozen.int_at("trials.size") == 3
  })
}

test "strikes that are sent at once each take out their own pair" {
  set_time_limit(5m)
  words = ["hond", "brood", "leeuw"]
  with_five_pairs((lead, assistant, drafted) => {
    statuses = simulate(only: [:slow], () => tasks.map_index(3, i => {
      patiently(() => strike(assistant, words[i])).status()
    }))

    expect statuses == [200, 200, 200]
    expect shown_trials(lead.get("/lists/1")) == trials_but(drafted, "hond brood leeuw")
  })
}

test "the last pair may be struck, and nothing is drawn in its place" {
  with_exact_study((lead, assistant) => {
    add_data(assistant, strike_words, strike_rows)
    (first, twin) = (draft(assistant, `{"direct":1}`), draft(assistant, `{"direct":1}`))
    struck = strike(assistant, first.text_at("trials.0.prime"))
    expect pairs_in(struck) == "" and shortfalls_in(struck) == "direct 0 of 1"

    again = draft(assistant, `{"direct":1}`)
    expect again.int_at("id") == 3 and pairs_in(again) == pairs_in(first)
    expect lead.get("/lists/1").body == struck.body and lead.get("/lists/2").body == twin.body
  })
}

test "NA strikes the word na, and only the lead freezes the empty list that's left" {
  with_plain_study((lead, assistant) => {
    add_data(assistant, "na,10 later,10", "na,later,9")
    expect pairs_in(draft(assistant, `{"direct":1}`)) == "na>later"
    struck = strike(assistant, "NA")
    expect struck.status() == 200 and struck.json_at("trials") == "[]"
    expect freeze(lead).status() == 200 and freeze(assistant).status() == 403
  })
}

test "uneven shares of control words aren't a problem for an audit, a strike or a freeze" {
  others = "pen,10 mes,10 bus,10 wolk,40 stoel,50 tafel,60"
  rows = "pen mes bus wolk stoel tafel".words().map(word => "{word},x{word},1").join(" ")
  with_plain_study((lead, assistant) => {
    words = "zon,10 maan,20 leeuw,99 tijger,30 {others}"
    add_data(assistant, words, "zon,maan,9 leeuw,tijger,9 {rows}")
    list = draft(assistant, `{"direct":2,"unrelated":3}`)
    controls = shown_trials(list).filter_map(trial => "{trial.prime} {try trial.matched_to}")
    expect shortfalls_in(list) == "" and controls.sorted() == ["bus zon", "mes zon", "pen zon"]
    expect lead.get("/lists/1/problems").json_at("problems") == "[]"
    expect strike(assistant, "pen").status() == 200 and freeze(lead).status() == 200
  })
}

test "a pair is only struck after the control word that's matched to it" {
  with_five_pairs((lead, assistant, drafted) => {
    refusal = strike(assistant, each("zon", "maan"))
    control = primes_in(drafted).find("pen") else panic("the draft has that prime")
    expect is_conflict(refusal, "unmatched_control")
    expect refusal.text_at("error").contains("trial {control + 1} ")
    expect lead.get("/lists/1").body == drafted.body

    expect strike(assistant, "pen").status() == 200
    expect shown_trials(strike(assistant, "maan")) == trials_but(drafted, "pen zon")
  })
}

test "a strike doesn't make neighbors of trials that are related on the current data" {
  with_exact_study((lead, assistant) => {
    add_data(assistant, strike_words, strike_rows)
    drafted = draft(assistant, `{"direct":3}`)
    primes = primes_in(drafted)
    id = upload(assistant, "{primes[2]},brug,3 brug,{primes[0]},3").int_at("id")

    refusal = strike(assistant, primes[1])
    expect is_conflict(refusal, "related_neighbors")
    expect refusal.text_at("error").starts_with("trials 1 and 3 ")
    expect lead.get("/lists/1").body == drafted.body

    expect assistant.delete("/studies/1/uploads/{id}").status() == 204
    expect shown_trials(strike(assistant, primes[1])) == trials_but(drafted, primes[1])
  })
}

test "a word that an earlier version spelled differently can be struck" {
  (word, left) = each(
    ("zo'n", "e\u{2010}mail>post e-mail>brief"),
    ("zo\u{2bc}n", "e\u{2010}mail>post e-mail>brief"),
    ("e-mail", "e\u{2010}mail>post dus>zo\u{2bc}n"),
    ("e\u{2010}mail", "e-mail>brief dus>zo\u{2bc}n"),
  )

  stored: [Sql; 2] = [
    "insert into study values (1, 'old', 1, 2, 3, 0, 0, 2)",
    """
      insert into list values (1, 1, 2, '\{"plan": \{"direct": 3}, "trials": [
        \{"prime": "e\u{2010}mail", "target": "post", "relation": \{"related": 1}},
        \{"prime": "e-mail", "target": "brief", "relation": \{"related": 1}},
        \{"prime": "dus", "target": "zo\u{2bc}n", "relation": \{"related": 1}}]}')
      """,
  ]

  with_upgrade(stored, () => { expect pairs_in(strike(admin(), word)) == left })
}

// ## Strikes in races

test "a pair that's struck twice at once takes no other with it" {
  set_time_limit(5m)
  with_five_pairs((lead, assistant, drafted) => {
    (one, other) = race(() => strike(lead, "hond"), () => strike(assistant, "kat"))
    replies = [one, other].sorted_by(reply => reply.status())
    expect replies[0].status() == 200 and is_conflict(replies[1], "word_not_in_list")
    expect shown_trials(lead.get("/lists/1")) == trials_but(drafted, "hond")
  })
}

test "two strikes that are each harmless don't make related neighbors together" {
  set_time_limit(5m)
  with_exact_study((lead, assistant) => {
    add_chains(assistant, 0, spare_pairs: 4)
    drafted = draft(assistant, `{"direct":4}`)
    primes = primes_in(drafted)
    expect upload(assistant, "{primes[0]},{primes[3]},9").status() == 201

    (one, other) = race(() => strike(lead, primes[1]), () => strike(assistant, primes[2]))
    (struck, refusal) = if one.status() == 200 { (1, other) } else { (2, one) }
    expect is_conflict(refusal, "related_neighbors")
    expect shown_trials(lead.get("/lists/1")) == trials_but(drafted, primes[struck])
  })
}

test "a freeze that races with a strike never keeps a struck pair, or loses a frozen one" {
  set_time_limit(5m)
  with_five_pairs((lead, assistant, drafted) => {
    (frozen, struck) = race(() => freeze(lead), () => strike(assistant, "kat"))
    list = lead.get("/lists/1")
    if struck.status() == 200 {
      expect pairs_in(list) == pairs_in(struck)
      expect shown_trials(struck) == trials_but(drafted, "hond")
      expect frozen.body == list.body or is_conflict(frozen, "list_changed")
    } else {
      expect is_conflict(struck, "list_is_frozen") and frozen.body == list.body
      expect pairs_in(list) == pairs_in(drafted)
    }

    expect list.contains("frozen_at") == (frozen.status() == 200)
  })
}

test "a strike is refused if the data changes while it's loaded" {
  with_five_pairs((lead, assistant, drafted) => {
    refusal = during_transaction([new_revision(), lock_counts()], () => strike(assistant, "kat"))
    expect is_conflict(refusal, "data_changed")
    expect lead.get("/lists/1").body == drafted.body
  })
}

test "a strike is done once, whatever fails before it's retried" {
  set_time_limit(5m)
  with_five_pairs((lead, assistant, drafted) => {
    sender = assistant.with_header("idempotency-key", "k")
    _ = simulate(() => strike(sender, "kat"))

    wait(30s)  // A key that couldn't be freed lapses by then.
    retry = strike(sender, "kat")
    expect shown_trials(retry) == trials_but(drafted, "hond")
    expect lead.get("/lists/1").body == retry.body
  })
}
