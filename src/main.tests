// A scene runs the real server beside an empty database, on a simulated network and clock. This
// starts it for the scenes in src/scenes.
import json
import keys { FakeKeys }
import random { Rng }
import sql
import tasks
import server/db { Schema }
import server/scenarios { Reply, TestClient, checkpoint, kill, start, wait }
import server/test_db
import ./model { Model, Pair, word_named }
import ./scenes/interference {
  during_transaction, hold_open, lock_counts, new_revision, patiently, race, race_freezes, run_sql,
}
import ./scenes/replies {
  ShownTrial, is_conflict, items_in, lists_in, pairs_in, shortfalls_in, shown_trials,
}
import ./scenes/requests {
  add_account, add_data, admin, draft, draft_set, freeze, freeze_set, one_item, plan_of, put_words,
  strike, upload,
}
import ./scenes/setups {
  add_chains, family_rows, family_words, four_words, new_study, sample_counts, sample_words,
  with_draft, with_exact_study, with_set, with_study,
}
import ./study_model { StudyModel, answer_rows, random_answers, random_words, word_rows }

with scenarios
with Keys, KeyChecks = server_keys()

// ## Freezing

test "only the lead freezes a list, and receives each related pair's path" {
  with_draft((lead, assistant) => {
    for other in [assistant, add_account("ruud", :researcher), admin()] {
      expect freeze(other).status() == 403
    }

    expect not lead.get("/lists/1").contains("frozen_at")
    frozen = freeze(lead)
    expect frozen.status() == 200 and frozen.contains("frozen_at")
    expect frozen.contains(`"distance":1,"path":["zon","maan"]}`)
    expect frozen.contains(`"distance":2,"path":["leeuw","tijger","strepen"]}`)
    expect frozen.contains(`"matched_to":"leeuw"}`)
  })
}

test "a link that's uploaded after a draft stops its freeze, until it's withdrawn" {
  with_draft((lead, assistant) => {
    id = upload(assistant, "regen,tafel,3").int_at("id")
    expect is_conflict(freeze(lead), "list_has_problems")
    expect lead.get("/lists/1/problems").json_at("problems")
      == `[{"kind":"related_control","words":["wolk","regen","tafel"]}]`

    expect assistant.delete("/studies/1/uploads/{id}").status() == 204
    expect lead.get("/lists/1/problems").json_at("problems") == "[]"
    expect freeze(lead).int_at("revision") == 4
  })
}

test "a new word list that spoils a draft stops its freeze, until it's put right" {
  (before, after, kind, words) = each(
    ("tafel,16", "tafel,16.5001", "unmatched_control", `["tafel","leeuw"]`),
    ("tafel,16", "tafel,13.4999", "unmatched_control", `["tafel","leeuw"]`),
    ("leeuw,15", "leeuw,14.5", "unmatched_control", `["tafel","leeuw"]`),
    ("zon,70", "ster,70", "unusable_word", `["zon"]`),
    ("strepen,5", "tijger,5", "unusable_word", `["strepen"]`),
    ("wolk,6", "wólk,6", "unusable_word", `["wolk"]`),
  )

  with_draft((lead, assistant) => {
    drafted = lead.get("/lists/1")
    expect put_words(assistant, sample_words.replace(before, after)).status() == 200

    expect is_conflict(freeze(lead), "list_has_problems")
    expect lead.get("/lists/1").body == drafted.body

    report = lead.get("/lists/1/problems")
    expect report.int_at("problems.size") == 1 and report.int_at("revision") == 3
    expect report.text_at("problems.0.kind") == kind and report.json_at("problems.0.words") == words

    expect put_words(assistant, sample_words).status() == 200
    expect freeze(lead).int_at("revision") == 4
  })
}

test "a control word that leaves the word list or the counts stops a freeze" {
  leaves_word_list = each(true, false)
  with_draft((lead, assistant) => {
    if leaves_word_list {
      expect put_words(assistant, sample_words.replace("tafel", "stoel")).status() == 200
    } else {
      expect assistant.delete("/studies/1/uploads/1").status() == 204
      expect upload(assistant, sample_counts.replace("tafel", "kruk")).status() == 201
    }

    // A cue that only leaves the word list is still a cue.
    never_a_cue = if leaves_word_list { "" } else { `{"kind":"never_a_cue","words":["tafel"]},` }
    expect is_conflict(freeze(lead), "list_has_problems")
    expect lead.get("/lists/1/problems").json_at("problems")
      == `[{"kind":"unusable_word","words":["tafel"]},`
        + never_a_cue
        + `{"kind":"unmatched_control","words":["tafel","leeuw"]}]`
  })
}

test "a new word list in which the control still matches allows a freeze" {
  control = each("tafel,16.5", "tafel,13.5", "TAFEL,16 tijger,9")
  with_draft((lead, assistant) => {
    expect put_words(assistant, sample_words.replace("tafel,16", control)).status() == 200
    frozen = freeze(lead)
    expect frozen.contains("frozen_at") and frozen.int_at("revision") == 3

    expect put_words(assistant, "kat,1").status() == 200
    expect lead.get("/lists/1").body == frozen.body and freeze(lead).body == frozen.body
  })
}

const with_control: Str = `{"direct":1,"unrelated":1}`

test "an unrelated pair is only drafted or frozen while both its words are cues" {
  with_study((lead, assistant) => {
    no_control = `[{"condition":"unrelated","wanted":1,"found":0}]`
    expect put_words(assistant, four_words).status() == 200
    expect upload(assistant, "zon,maan,9 muis,kat,9 bot,hond,9").status() == 201
    short = draft(assistant, with_control)
    expect pairs_in(short) == "zon>maan" and short.json_at("shortfalls") == no_control

    expect upload(assistant, "kat,melk,1 hond,riem,0").status() == 201
    expect draft(assistant, with_control).json_at("shortfalls") == no_control

    id = upload(assistant, "hond,riem,1").int_at("id")
    full = draft(assistant, with_control)
    expect full.json_at("shortfalls") == "[]" and pairs_in(full).contains("zon>maan")
    expect full.contains(`"kat","target":"hond","condition":"unrelated","matched_to":"zon"`)

    expect assistant.delete("/studies/1/uploads/{id}").status() == 204
    expect lead.get("/lists/3/problems").json_at("problems")
      == `[{"kind":"never_a_cue","words":["hond"]}]`
    expect is_conflict(freeze(lead, 3), "list_has_problems")

    expect upload(assistant, "hond,riem,1").status() == 201
    expect freeze(lead, 3).contains("frozen_at")
  })
}

test "a list that was frozen with words that aren't cues stays, and such a draft isn't frozen" {
  stored: [Sql; 6] = [
    "insert into study values (1, 'old', 1, 2, 3, 0, 0, 2)",
    "insert into word select 1, unnest(array['zon', 'maan', 'kat', 'hond']), 10",
    "insert into upload values (1, 1, '', 1, now(), 3, 1)",
    "insert into association values (1, 'zon', 'maan', 9), (1, 'muis', 'kat', 9), (1, 'bot', 'hond', 9)",
    """
      insert into list select id, 1, 2, '\{"plan": \{"direct": 1, "unrelated": 1}, "trials": [
        \{"prime": "zon", "target": "maan", "relation": \{"related": 1}},
        \{"prime": "kat", "target": "hond", "relation": \{"unrelated": "zon"}}]}'
      from generate_series(1, 2) as id
      """,
    `update list set frozen_at = now(), paths = '{"by_trial": [["zon", "maan"], null]}' where id = 1`,
  ]

  with_upgrade(stored, () => {
    frozen = freeze(admin())
    expect frozen.status() == 200 and pairs_in(frozen) == "zon>maan kat>hond"
    expect is_conflict(freeze(admin(), 2), "list_has_problems")
    expect admin().get("/lists/2/problems").json_at("problems")
      == `[{"kind":"never_a_cue","words":["kat"]},{"kind":"never_a_cue","words":["hond"]}]`
  })
}

test "the paths are those of the data at the freeze" {
  with_draft((lead, assistant) => {
    expect assistant.delete("/studies/1/uploads/1").status() == 204
    counts = "zon,maan,3 leeuw,zebra,3 zebra,strepen,3 tafel,wolk,2 wolk,regen,1"
    expect upload(assistant, counts).status() == 201
    expect freeze(lead).contains(`["leeuw","zebra","strepen"]`)
  })
}

test "an odd word comes back from the database as it went in" {
  word = each(
    "null",
    "nan",
    "zeeën",
    "'s ochtends",
    "a\\b",
    "\{a,b}",
    "zeg \"ja\"",
    "a;b;c;d;e;f;g",
    "🦁",
  )
  cell = "\"{word.replace("\"", "\"\"")}\""
  with_study((lead, assistant) => {
    words = "word,frequency\n{cell},1000000000000\nmaan,0"
    expect assistant.put("/studies/1/words", words, :text).status() == 200
    counts = "cue,response,count\n{cell},maan,1000000000"
    expect assistant.post("/studies/1/uploads", counts, :text).status() == 201
    expect draft(assistant).text_at("trials.0.prime") == word
    expect freeze(lead).text_at("trials.0.path.0") == word
  })
}

test "a frozen list stays as it is when the data changes" {
  with_draft((lead, assistant) => {
    frozen = freeze(lead)
    expect assistant.delete("/studies/1/uploads/1").status() == 204
    expect assistant.get("/lists/1").body == frozen.body and freeze(lead).body == frozen.body
    expect lead.get("/lists/1/problems").contains("no_path_at_distance")
  })
}

test "the database itself refuses to change or delete a frozen list" {
  with_draft((lead, _) => {
    expect run_sql("update list set revision = 1") == 1
    expect freeze(lead).status() == 200
    expect run_sql("update list set revision = 1") fails _
    expect run_sql("delete from list") fails _
  })
}

test "freezes that race with an upload agree, and never approve the data that it spoils" {
  set_time_limit(5m)
  with_draft((lead, assistant) => {
    race_freezes(lead, "/lists/1", () => upload(assistant, "regen,tafel,3"), 201)
  })
}

test "freezes that race with a new word list never approve a word that it leaves out" {
  set_time_limit(5m)
  with_draft((lead, assistant) => {
    race_freezes(lead, "/lists/1", () => put_words(assistant, "zon,70 maan,40"), 200)
  })
}

test "freezes that race with a withdrawal never approve a path that it takes away" {
  set_time_limit(5m)
  with_draft((lead, assistant) => {
    race_freezes(lead, "/lists/1", () => assistant.delete("/studies/1/uploads/1"), 204)
  })
}

test "a freeze is refused if the data changes between its audit and its commit" {
  with_draft((lead, _) => {
    expect is_conflict(during_transaction([new_revision()], () => freeze(lead)), "data_changed")
    expect not lead.get("/lists/1").contains("frozen_at")
  })
}

test "an audit reads all of its study's data at one revision" {
  new_link: sql.Statement = "insert into association values (1, 'regen', 'tafel', 3)"
  with_draft((lead, _) => {
    report = during_transaction(
      [new_revision(), lock_counts(), new_link],
      () => lead.get("/lists/1/problems"),
    )
    expect report.body == `{"revision":2,"problems":[]}`
    expect lead.get("/lists/1/problems").contains("related_control")
  })
}

test "a draft that's altered between its audit and its commit isn't frozen" {
  new_word: sql.Statement =
    "update list set contents = replace(contents::text, 'wolk', 'stoel')::jsonb"
  with_draft((lead, _) => {
    expect is_conflict(during_transaction([new_word], () => freeze(lead)), "list_changed")
    expect not lead.get("/lists/1").contains("frozen_at")
  })
}

// ## Striking

const strike_words: Str =
  "zon,10 pen,10 maan,20 hond,30 kat,40 brood,50 boter,60 leeuw,70 strepen,80 wolk,90"

const strike_rows: Str =
  "zon,maan,9 hond,kat,9 brood,boter,9 leeuw,tijger,9 tijger,strepen,9 pen,inkt,1 wolk,regen,1"

fn primes_in(list: Reply) -> List<Text> { shown_trials(list).map(trial => trial.prime) }

fn trials_but(list: Reply, primes: Str) -> List<ShownTrial> {
  shown_trials(list).filter(trial => not primes.words().has(trial.prime))
}

// Runs a scene with list 1, which has zon>maan, hond>kat, brood>boter, leeuw>strepen and the
// unrelated pen>wolk. The scene is also given that draft.
fn with_five_pairs(scene: fn(TestClient, TestClient, Reply)) {
  with_exact_study((lead, assistant) => {
    add_data(assistant, strike_words, strike_rows)
    drafted = draft(assistant, plan_of(3, 1, unrelated: 1))
    expect primes_in(drafted).sorted() == ["brood", "hond", "leeuw", "pen", "zon"]
    scene(lead, assistant, drafted)
  })
}

test "a strike leaves the other trials as they were, and each is frozen with its own path" {
  with_five_pairs((lead, assistant, drafted) => {
    struck = strike(assistant, "kat")
    expect struck.status() == 200 and shown_trials(struck) == trials_but(drafted, "hond")
    expect struck.json_at("shortfalls")
      == `[{"condition":"direct","distance":1,"wanted":3,"found":2}]`
    for field in ["id", "plan", "revision"] {
      expect struck.json_at(field) == drafted.json_at(field)
    }

    expect lead.get("/lists/1").body == struck.body
    expect lead.get("/lists/1/problems").body == `{"revision":2,"problems":[]}`
    expect shown_trials(freeze(lead)).map(trial => "{trial.prime}: {trial.path.join(" ")}").sorted()
      == ["brood: brood boter", "leeuw: leeuw tijger strepen", "pen: ", "zon: zon maan"]
  })
}

test "a struck word is spelled as in a file, and its pair counts as missing" {
  with_five_pairs((_, assistant, drafted) => {
    expect strike(assistant, " Leeuw ").status() == 200
    struck = strike(assistant, "wolk")
    expect shown_trials(struck) == trials_but(drafted, "leeuw pen")
    expect struck.json_at("shortfalls")
      == `[{"condition":"indirect","distance":2,"wanted":1,"found":0},`
        + `{"condition":"unrelated","wanted":1,"found":0}]`
  })
}

test "a strike needs a word that the list shows, and is repeated only under its key" {
  with_five_pairs((lead, assistant, drafted) => {
    for word in ["tijger", "fiets"] {
      expect is_conflict(strike(assistant, word), "word_not_in_list")
    }

    for word in ["", " ", "\u{a0}\u{ad}", "kat\u{0}", "a".repeat(401)] {
      expect strike(assistant, word).status() == 400
    }

    expect assistant.post("/lists/1/strike", `{}`).status() == 400
    expect strike(assistant, "kat", id: 2).status() == 404
    expect lead.get("/lists/1").body == drafted.body

    sender = assistant.with_header("idempotency-key", "k")
    first = strike(sender, "hond")
    expect first.status() == 200 and strike(sender, "hond").body == first.body
    expect is_conflict(strike(assistant, "hond"), "word_not_in_list")
  })
}

test "nothing is struck from a frozen list" {
  with_five_pairs((lead, assistant, _) => {
    frozen = freeze(lead)
    for word in ["brood", "fiets"] {
      expect is_conflict(strike(assistant, word), "list_is_frozen")
    }

    expect lead.get("/lists/1").body == frozen.body
  })
}

test "strikes mend a draft that has problems, and keep its revision" {
  with_five_pairs((lead, assistant, _) => {
    words = strike_words.replace("kat,40 ", "").replace("boter,60 ", "")
    expect put_words(assistant, words).status() == 200
    expect lead.get("/lists/1/problems").int_at("problems.size") == 2

    expect strike(assistant, "kat").int_at("revision") == 2
    expect lead.get("/lists/1/problems").json_at("problems")
      == `[{"kind":"unusable_word","words":["boter"]}]`
    expect is_conflict(freeze(lead), "list_has_problems")

    expect strike(assistant, "boter").status() == 200
    frozen = freeze(lead)
    expect frozen.contains("frozen_at") and frozen.int_at("trials.size") == 3
  })
}

test "strikes that are sent at once each take out their own pair" {
  set_time_limit(5m)
  words = ["hond", "brood", "leeuw"]
  with_five_pairs((lead, assistant, drafted) => {
    statuses = simulate(only: [:slow], () => tasks.map_index(3, i => {
      patiently(() => strike(assistant, words[i])).status()
    }))

    expect statuses == [200, 200, 200]
    expect shown_trials(lead.get("/lists/1")) == trials_but(drafted, "hond brood leeuw")
  })
}

test "the last pair may be struck, and nothing is drawn in its place" {
  with_exact_study((lead, assistant) => {
    add_data(assistant, strike_words, strike_rows)
    (first, twin) = (draft(assistant, `{"direct":1}`), draft(assistant, `{"direct":1}`))
    struck = strike(assistant, first.text_at("trials.0.prime"))
    expect pairs_in(struck) == "" and shortfalls_in(struck) == "direct 0 of 1"

    again = draft(assistant, `{"direct":1}`)
    expect again.int_at("id") == 3 and pairs_in(again) == pairs_in(first)
    expect lead.get("/lists/1").body == struck.body and lead.get("/lists/2").body == twin.body
  })
}

test "a pair is only struck after the control word that's matched to it" {
  with_five_pairs((lead, assistant, drafted) => {
    refusal = strike(assistant, each("zon", "maan"))
    control = primes_in(drafted).find("pen") else panic("the draft has that prime")
    expect is_conflict(refusal, "unmatched_control")
    expect refusal.text_at("error").contains("trial {control + 1} ")
    expect lead.get("/lists/1").body == drafted.body

    expect strike(assistant, "pen").status() == 200
    expect shown_trials(strike(assistant, "maan")) == trials_but(drafted, "pen zon")
  })
}

test "a strike doesn't make neighbors of trials that are related on the current data" {
  with_exact_study((lead, assistant) => {
    add_data(assistant, strike_words, strike_rows)
    drafted = draft(assistant, `{"direct":3}`)
    primes = primes_in(drafted)
    id = upload(assistant, "{primes[2]},brug,3 brug,{primes[0]},3").int_at("id")

    refusal = strike(assistant, primes[1])
    expect is_conflict(refusal, "related_neighbors")
    expect refusal.text_at("error").starts_with("trials 1 and 3 ")
    expect lead.get("/lists/1").body == drafted.body

    expect assistant.delete("/studies/1/uploads/{id}").status() == 204
    expect shown_trials(strike(assistant, primes[1])) == trials_but(drafted, primes[1])
  })
}

test "a word that an earlier version spelled differently can be struck" {
  (word, left) = each(
    ("zo'n", "e\u{2010}mail>post e-mail>brief"),
    ("zo\u{2bc}n", "e\u{2010}mail>post e-mail>brief"),
    ("e-mail", "e\u{2010}mail>post dus>zo\u{2bc}n"),
    ("e\u{2010}mail", "e-mail>brief dus>zo\u{2bc}n"),
  )

  stored: [Sql; 2] = [
    "insert into study values (1, 'old', 1, 2, 3, 0, 0, 2)",
    """
      insert into list values (1, 1, 2, '\{"plan": \{"direct": 3}, "trials": [
        \{"prime": "e\u{2010}mail", "target": "post", "relation": \{"related": 1}},
        \{"prime": "e-mail", "target": "brief", "relation": \{"related": 1}},
        \{"prime": "dus", "target": "zo\u{2bc}n", "relation": \{"related": 1}}]}')
      """,
  ]

  with_upgrade(stored, () => { expect pairs_in(strike(admin(), word)) == left })
}

// ## Strikes in races

test "a pair that's struck twice at once takes no other with it" {
  set_time_limit(5m)
  with_five_pairs((lead, assistant, drafted) => {
    (one, other) = race(() => strike(lead, "hond"), () => strike(assistant, "kat"))
    replies = [one, other].sorted_by(reply => reply.status())
    expect replies[0].status() == 200 and is_conflict(replies[1], "word_not_in_list")
    expect shown_trials(lead.get("/lists/1")) == trials_but(drafted, "hond")
  })
}

test "two strikes that are each harmless don't make related neighbors together" {
  set_time_limit(5m)
  with_exact_study((lead, assistant) => {
    add_chains(assistant, 0, spare_pairs: 4)
    drafted = draft(assistant, `{"direct":4}`)
    primes = primes_in(drafted)
    expect upload(assistant, "{primes[0]},{primes[3]},9").status() == 201

    (one, other) = race(() => strike(lead, primes[1]), () => strike(assistant, primes[2]))
    (struck, refusal) = if one.status() == 200 { (1, other) } else { (2, one) }
    expect is_conflict(refusal, "related_neighbors")
    expect shown_trials(lead.get("/lists/1")) == trials_but(drafted, primes[struck])
  })
}

test "a freeze that races with a strike never keeps a struck pair, or loses a frozen one" {
  set_time_limit(5m)
  with_five_pairs((lead, assistant, drafted) => {
    (frozen, struck) = race(() => freeze(lead), () => strike(assistant, "kat"))
    list = lead.get("/lists/1")
    if struck.status() == 200 {
      expect pairs_in(list) == pairs_in(struck)
      expect shown_trials(struck) == trials_but(drafted, "hond")
      expect frozen.body == list.body or is_conflict(frozen, "list_changed")
    } else {
      expect is_conflict(struck, "list_is_frozen") and frozen.body == list.body
      expect pairs_in(list) == pairs_in(drafted)
    }

    expect list.contains("frozen_at") == (frozen.status() == 200)
  })
}

test "a strike is refused if the data changes while it's loaded" {
  with_five_pairs((lead, assistant, drafted) => {
    refusal = during_transaction([new_revision(), lock_counts()], () => strike(assistant, "kat"))
    expect is_conflict(refusal, "data_changed")
    expect lead.get("/lists/1").body == drafted.body
  })
}

test "a strike is done once, whatever fails before it's retried" {
  set_time_limit(5m)
  with_five_pairs((lead, assistant, drafted) => {
    sender = assistant.with_header("idempotency-key", "k")
    _ = simulate(() => strike(sender, "kat"))

    wait(30s)  // A key that couldn't be freed lapses by then.
    retry = strike(sender, "kat")
    expect shown_trials(retry) == trials_but(drafted, "hond")
    expect lead.get("/lists/1").body == retry.body
  })
}

// ## The server beside a plain model

type Action = add_counts | withdraw | replace_words | draft | strike | freeze

type Actions = List<Action> where it.size <= 10

fn shown_pairs(list: Reply) -> List<Pair> {
  shown_trials(list).map(trial => Pair {
    prime: word_named(trial.prime),
    target: word_named(trial.target),
    distance: trial.distance,
    matched_to: trial.matched_to.map(word_named) else 0,
  })
}

const conditions: List<Text> = ["unrelated", "direct", "indirect"]  // By distance.

fn check_draft(list: Reply, rules: Model) {
  pairs = shown_pairs(list)
  expect rules.allows(pairs) and pairs.size + list.int_at("shortfalls.size") == 3
  expect shown_trials(list).all(trial => trial.condition == conditions[trial.distance])
  for distance, condition in conditions {
    is_missing = not pairs.any(pair => pair.distance == distance)
    expect list.json_at("shortfalls").contains(json.quote(condition)) == is_missing
    expect not (is_missing and rules.has_room(pairs, distance))
  }
}

fn check_paths(list: Reply, rules: Model) {
  for trial in shown_trials(list) {
    if trial.distance == 0 {
      expect trial.path.is_empty()
      continue
    }

    path = trial.path.map(word_named)
    expect path.size == trial.distance + 1
    expect trial.path.first() == trial.prime and trial.path.last() == trial.target
    expect every i in 1..path.size { rules.sample.links.has((path[i - 1], path[i])) }
  }
}

// Tries to freeze a list, and returns it as it should be shown from then on.
fn check_freeze(lead: TestClient, list: Reply, study: StudyModel) -> Reply {
  reply = freeze(lead, list.int_at("id"))
  if list.contains("frozen_at") {
    expect reply.body == list.body
    return list
  }

  if not study.rules().allows(shown_pairs(list)) {
    expect is_conflict(reply, "list_has_problems")
    return list
  }

  expect reply.contains("frozen_at") and reply.int_at("revision") == study.revision
  expect shown_pairs(reply) == shown_pairs(list)
  check_paths(reply, study.rules())
  reply
}

// Tries to strike any word of a list, and returns the list as it should be shown from then on.
fn check_strike(client: TestClient, list: Reply, rules: Model, edit rng: Rng) -> Reply {
  trial = rng.choice(shown_trials(list)) else return list
  reply =
    strike(client, if rng.chance(0.5) { trial.prime } else { trial.target }, list.int_at("id"))
  if list.contains("frozen_at") {
    expect is_conflict(reply, "list_is_frozen")
    return list
  }

  pairs = shown_pairs(list)
  rest = pairs.filter(pair => pair.prime != word_named(trial.prime))
  if reply.status() == 409 {
    expect not rules.allows(rest)
    return list
  }

  expect shown_pairs(reply) == rest and (rules.allows(rest) or not rules.allows(pairs))
  expect reply.int_at("revision") == list.int_at("revision")
  expect rest.size + reply.int_at("shortfalls.size") == 3
  reply
}

test "drafts, audits, strikes and freezes agree with a plain model as the data changes" (
  actions: Actions,
  seed: u32,
) {
  set_time_limit(5m)
  opening: List<Action> = [:replace_words, :add_counts, :add_counts, :draft]
  with_study((lead, assistant) => {
    var rng = random.new(seed), study = StudyModel {}, drafted = List<Reply>()
    for action in opening + actions + [Action.freeze] {
      match action {
        :add_counts => {
          answers = random_answers(edit rng)
          study.uploads[upload(assistant, answer_rows(answers)).int_at("id")] = answers
          study.revision += 1
        }
        :withdraw => {
          id = rng.between(1, 4)
          exists = study.uploads.swap_remove(id) is not none
          expect assistant.delete("/studies/1/uploads/{id}").status()
            == if exists { 204 } else { 404 }
          if exists { study.revision += 1 }
        }
        :replace_words => {
          study.words = random_words(edit rng)
          expect put_words(assistant, word_rows(study.words)).status() == 200
          study.revision += 1
        }
        :draft => {
          list = draft(assistant)
          expect list.int_at("revision") == study.revision
          check_draft(list, study.rules())
          drafted.push(list)
        }
        :strike => for edit list in drafted {
          list = check_strike(assistant, list, study.rules(), edit rng)
        }
        :freeze => for edit list in drafted { list = check_freeze(lead, list, study) }
      }

      for list in drafted {
        address = "/lists/{list.int_at("id")}"
        report = lead.get("{address}/problems")
        expect lead.get(address).body == list.body and report.int_at("revision") == study.revision
        expect (report.int_at("problems.size") == 0) == study.rules().allows(shown_pairs(list))
      }
    }
  })
}

// ## Drafting sets

test "a set rotates each target through its conditions, and outlasts a restart" {
  with_exact_study((lead, assistant) => {
    add_data(assistant, family_words(6), family_rows(6))
    set = draft_set(assistant, `"targets":6,"distances":[2,1]`, each(0..3))
    expect set.status() == 201 and set.json_at("shortfalls") == "[]"
    expect set.int_at("study_id") == 1 and set.int_at("revision") == 2
    expect items_in(set).sorted() == List.filled_by(6, i => "t# d# n# u#".replace("#", "{i + 1}"))

    by_condition = [
      `{"prime":"d#","target":"t#","condition":"direct","distance":1}`,
      `{"prime":"n#","target":"t#","condition":"indirect","distance":2}`,
      `{"prime":"u#","target":"t#","condition":"unrelated","matched_to":"d#"}`,
    ]
    expect lists_in(set).map(list => list.size) == [6, 6, 6]
    for i, item in items_in(set) {
      for j in 0..3 {
        trial = by_condition[(i + j) % 3].replace("#", item[1..2])
        expect set.json_at("lists.{j}.trials").contains(trial)
      }
    }

    kill()
    start([])
    expect lead.get("/sets/1").body == set.body
    expect lead.get("/studies/1/lists").int_at("items.size") == 0
    expect lead.get("/lists/1").status() == 404
  })
}

test "a short set keeps its max_run" {
  with_exact_study((_, assistant) => {
    add_data(assistant, family_words(6), family_rows(6))
    for seed in 0..5 {
      set = draft_set(assistant, `"targets":9,"distances":[1],"max_run":1`, seed)
      expect set.json_at("shortfalls") == `[{"wanted":9,"found":6}]`
      expect items_in(set).sorted() == List.filled_by(6, i => "t# d# u#".replace("#", "{i + 1}"))
      expect lists_in(set).map(list => list.chunks_by(trial => trial.distance).size) == [6, 6]
    }
  })
}

test "an item's target is a cue, and its control word matches each of its primes" {
  with_exact_study((_, assistant) => {
    add_data(
      assistant,
      family_words(3).replace("n2,20", "n2,21"),
      family_rows(3).replace("t1,x1,1 ", ""),
    )
    for seed in 0..5 {
      expect items_in(draft_set(assistant, `"targets":3,"distances":[1,2]`, seed))
        == ["t3 d3 n3 u3"]
      expect items_in(draft_set(assistant, `"targets":3,"distances":[1]`, seed)).sorted()
        == ["t2 d2 u2", "t3 d3 u3"]
    }
  })
}

test "two related targets share a set only with another between them" {
  families = each(2, 3)
  with_exact_study((_, assistant) => {
    add_data(assistant, family_words(families), "{family_rows(families)} t1,z,9 z,t2,9")
    for seed in 0..5 {
      lists = lists_in(draft_set(assistant, `"distances":[1,2],"targets":` + "{families}", seed))
      expect lists.map(list => list.size) == if families == 2 { [1, 1, 1] } else { [3, 3, 3] }
      expect families == 2 or lists.all(list => list[1].target == "t3")
    }
  })
}

test "a control word doesn't serve two items, even in different lists" {
  with_exact_study((_, assistant) => {
    add_data(assistant, "d1,10 t1,10 d2,10 t2,10 u1,10", family_rows(2))
    for seed in 0..5 {
      expect draft_set(assistant, `"targets":2,"distances":[1]`, seed).json_at("shortfalls")
        == `[{"wanted":2,"found":1}]`
    }
  })
}

test "a set's plan is refused if it's out of range, and a set may be empty" {
  with_exact_study((_, assistant) => {
    for fields in [
      `"targets":0,"distances":[1]`,
      `"targets":1,"distances":[1],"max_run":0`,
      `"targets":1,"distances":[]`,
      `"targets":1,"distances":[1,1]`,
      `"targets":1,"distances":[0]`,
      `"targets":1,"distances":[1,3]`,
      `"targets":667,"distances":[1,2]`,
      `"targets":1001,"distances":[2]`,
      `"targets":9223372036854775807,"distances":[1]`,
    ] {
      expect draft_set(assistant, fields).status() == 400
    }

    empty = assistant.post("/studies/1/sets", `{"targets":666,"distances":[2,1]}`)
    expect empty.status() == 201
    expect empty.body
      == `{"id":1,"study_id":1,"revision":0,`
        + `"plan":{"targets":666,"distances":[2,1],"max_run":3,"seed":0},`
        + `"shortfalls":[{"wanted":666,"found":0}],"items":[],`
        + `"lists":[{"number":1,"trials":[]},{"number":2,"trials":[]},{"number":3,"trials":[]}]}`
    expect draft_set(assistant, `"targets":1000,"distances":[2]`).status() == 201
  })
}

test "a study pages through its own sets, and a retried draft is one of them" {
  with_exact_study((lead, assistant) => {
    expect draft_set(lead, one_item, study_id: 2).status() == 404
    expect lead.get("/studies/2/sets").status() == 404 and lead.get("/sets/1").status() == 404
    expect lead.post("/studies", new_study).status() == 201
    expect draft_set(lead, one_item, study_id: 2).status() == 201

    sender = assistant.with_header("idempotency-key", "k")
    expect draft_set(sender, one_item).body == draft_set(sender, one_item).body
    expect draft_set(assistant, one_item).int_at("id") == 3

    first = lead.get("/studies/1/sets?limit=1")
    expect first.json_at("items") == `[{"id":2,"revision":0}]`
    expect lead.get("/studies/1/sets?after={first.text_at("next")}").json_at("items")
      == `[{"id":3,"revision":0}]`
  })
}

// ## Auditing and freezing sets

test "a set's problems are those of the current data, each with the list that shows it" {
  with_set((_, assistant) => {
    expect assistant.get("/sets/1/problems").body == `{"revision":2,"problems":[]}`
    expect assistant.get("/sets/2/problems").status() == 404

    expect put_words(assistant, family_words(1).replace("n1,10", "n1,11")).status() == 200
    expect assistant.get("/sets/1/problems").body
      == `{"revision":3,"problems":[{"kind":"unmatched_control","words":["u1","n1"],"list":3}]}`

    expect put_words(assistant, "d1,10 n1,10 u1,10").status() == 200
    expect assistant.get("/sets/1/problems").json_at("problems")
      == `[{"kind":"unusable_word","words":["t1"],"list":1},`
        + `{"kind":"unusable_word","words":["t1"],"list":2},`
        + `{"kind":"unusable_word","words":["t1"],"list":3}]`

    add_data(assistant, family_words(1), "t1,u1,9")
    expect assistant.get("/sets/1/problems").json_at("problems")
      == `[{"kind":"related_control","words":["t1","u1"],"list":3}]`
  })
}

test "only the lead freezes a set, full or short, and receives each related trial's path" {
  fields = each(`"targets":6,"distances":[2,1]`, `"targets":9,"distances":[1],"max_run":1`)
  with_exact_study((lead, assistant) => {
    add_data(assistant, family_words(6), family_rows(6))
    var expected = lists_in(draft_set(assistant, fields))
    for other in [assistant, add_account("ruud", :researcher), admin()] {
      expect freeze_set(other).status() == 403
    }

    for edit list in expected {
      for edit trial in list {
        path = ["", "d# t#", "n# m# t#"][trial.distance].replace("#", trial.target[1..])
        trial.path = path.words().map(word => copy word)
      }
    }

    expect not lead.get("/sets/1").contains("frozen_at") and freeze_set(lead, 2).status() == 404
    frozen = freeze_set(lead)
    expect frozen.status() == 200 and lists_in(frozen) == expected
    expect lead.get("/studies/1/sets").text_at("items.0.frozen_at") == frozen.text_at("frozen_at")
    expect lead.get("/studies/1/lists").int_at("items.size") == 0
  })
}

test "one list's problem stops a set's freeze, and a frozen set stays as it is" {
  with_set((lead, assistant) => {
    drafted = lead.get("/sets/1")
    id = upload(assistant, "t1,u1,9").int_at("id")
    expect is_conflict(freeze_set(lead), "set_has_problems")
    expect lead.get("/sets/1").body == drafted.body and not drafted.body.contains("path")

    expect assistant.delete("/studies/1/uploads/{id}").status() == 204
    frozen = freeze_set(lead)
    expect frozen.contains("frozen_at") and frozen.int_at("revision") == 4

    expect upload(assistant, "t1,u1,9").status() == 201
    expect lead.get("/sets/1").body == frozen.body and freeze_set(lead).body == frozen.body
    expect lead.get("/sets/1/problems").contains("related_control")
    expect freeze_set(assistant).status() == 403
  })
}

test "an empty set may be frozen" {
  with_exact_study((lead, _) => {
    expect draft_set(lead, one_item).status() == 201
    expect freeze_set(lead).contains("frozen_at")
  })
}

test "the database itself refuses to change or delete a frozen set" {
  with_set((lead, _) => {
    expect run_sql("update list_set set revision = 1") == 1
    expect freeze_set(lead).status() == 200
    expect run_sql("update list_set set revision = 1") fails _
    expect run_sql("delete from list_set") fails _
  })
}

test "a set's freezes that race with an upload agree, and never approve the data that it spoils" {
  set_time_limit(5m)
  with_set((lead, assistant) => {
    race_freezes(lead, "/sets/1", () => upload(assistant, "t1,u1,9"), 201)
  })
}

test "a set isn't frozen if the data changes between its audit and its commit" {
  with_set((lead, _) => {
    drafted = lead.get("/sets/1")
    expect is_conflict(during_transaction([new_revision()], () => freeze_set(lead)), "data_changed")
    expect lead.get("/sets/1").body == drafted.body
  })
}

// ## top

pub const admin_token: Str = "the admin's token for tests"

// The test database accepts any client, so its password is empty.
pub fn server_keys(admin: Str = admin_token) -> FakeKeys {
  FakeKeys.with_keys([("DATABASE_URL", "".bytes), ("ADMIN_TOKEN", admin.bytes)])
}

pub fn with_server(scene: fn()) { test_db.run(main, database.Migrations.steps, scene) }

// Starts the server on a database that the first version made, with its ten migrations, and that
// has these rows.
pub fn with_upgrade(inserts: [Sql], scene: fn()) {
  test_db.run(main, database.Migrations.steps[..10], inserts: inserts, scene)
}

test "the server won't start with an admin token that could be guessed"
    with Keys, KeyChecks = server_keys(admin: "fifteen letters") {
  test_db.run(main, database.Migrations.steps, autostart: false, () => {
    since = checkpoint()
    start([])
    expect since.exit_codes() == [2] and since.was_logged("ADMIN_TOKEN")
  })
}

// ## Freezing

// Has one account send twenty requests that are slow to load the counts, while `bystander` runs.
fn during_a_flood(send: concurrent fn(Int) -> Reply, status: Int, bystander: concurrent fn()) {
  _ = tasks.all(
    () => hold_open([lock_counts()], 2s),
    () => {
      wait(100ms)
      expect tasks.map_index(20, i => send(i).status()) == List.filled(20, status)
    },
    () => {
      wait(500ms)
      began = Clock.monotonic()
      bystander()
      expect Clock.monotonic() - began < 500ms
    },
  )
}

// ## Auditing and freezing sets

fn statements_waiting() -> Int {
  with db.Pool = db.new_pool() {
    test_db.rows("""
      select pid from pg_stat_activity
      where datname = current_database() and wait_event_type = 'Lock'
      """).size
  }
}

// ## Freezing

type LongWork = audit | draft | freeze

fn LongWork.send(self, client: TestClient) -> Reply {
  match self {
    :audit => client.get("/lists/1/problems")
    :draft => draft(client)
    :freeze => freeze(client)
  }
}

// ## Auditing and freezing sets

fn LongWork.send_for_set(self, client: TestClient) -> Reply {
  match self {
    :audit => client.get("/sets/1/problems")
    :draft => draft_set(client, one_item)
    :freeze => freeze_set(client)
  }
}

// ## Freezing

test "many slow audits, drafts or freezes don't keep others from the database" {
  work = each(LongWork.all)
  with_draft((lead, assistant) => {
    during_a_flood(_ => work.send(lead), if work is :draft { 201 } else { 200 }, () => {
      expect assistant.get("/lists/1").status() == 200

      // This needs a turn too, but not the counts.
      expect assistant.get("/lists/99/problems").status() == 404
    })
  })
}

// ## Strikes in races

test "many slow strikes don't keep others from the database, and all succeed" {
  with_exact_study((lead, assistant) => {
    add_chains(assistant, 0, spare_pairs: 21)
    expect draft(assistant, `{"direct":21}`).status() == 201
    during_a_flood(i => strike(lead, "x{i + 1}"), 200, () => {
      expect statements_waiting() == 3 and assistant.get("/lists/1").status() == 200
      expect is_conflict(strike(assistant, "fiets"), "word_not_in_list")
    })

    expect pairs_in(lead.get("/lists/1")) == "x21>y21"
  })
}

// ## Auditing and freezing sets

test "an account's slow work on sets and on lists shares its three turns" {
  work = each(LongWork.all)
  with_set((lead, assistant) => {
    expect draft(lead).status() == 201
    during_a_flood(
      _ => tasks.all(() => work.send_for_set(lead), () => work.send(lead)).0,
      if work is :draft { 201 } else { 200 },
      () => {
        expect statements_waiting() == 3 and assistant.get("/sets/99/problems").status() == 404
      },
    )
  })
}
