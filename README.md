# Words Far Enough Apart

This is an HTTP service on Postgres that builds word lists for priming experiments, which measure how seeing one word speeds up the recognition of another. Assistants upload counts of which words people associate. The service follows those associations to draft lists of pairs at chosen distances, with no related words in neighboring trials. The study's lead then freezes a list, and receives the path that connects each related pair.

## The terms

- In each **trial**, a participant sees a pair of words. The first is the **prime**. The second is the **target**, and the participant is timed on it.
- The counts come from asking people what a word makes them think of. The word that they were shown is a **cue**, and each answer is a **response**. If enough people gave a response, a **link** leads to it from the cue.
- A pair's **distance** is the fewest links that lead from its prime to its target. A **direct** pair has a distance of 1, as zon–maan (sun–moon) does. An **indirect** pair has a greater one, as leeuw–strepen (lion–stripes) does by way of tijger. Both are **related** pairs.
- An **unrelated** pair has no path either way within the study's **depth**. Its prime is a **control word**, which matches the prime of a related pair in length and frequency, so that the two can be compared fairly.
- A **study** has its criteria, its counts, and a word list with the frequency of each word that may be shown. The researcher who starts it is its **lead**.
- A list is a **draft** until the lead **freezes** it, and then it never changes. An **audit** checks a list against the study's current data. If a draft has fewer pairs than were asked for, it reports a **shortfall**.

## Making a list

The service needs Postgres 14 or later, with a UTF-8 database at `DATABASE_URL`. It listens on `HOST` and `PORT`, which default to 127.0.0.1:8080. If `DATABASE_URL` isn't set, `with-database` starts a development database. Build the service, start it, and wait until it's ready:

    stet build
    export ADMIN_TOKEN=$(openssl rand -hex 16)
    kit/bin/with-database tmp/main &
    curl -s --retry 60 --retry-delay 1 --retry-connrefused 127.0.0.1:8080/healthz

The examples below expect an empty database. This one adds a researcher, who starts a study, sends its words and counts, drafts a list and freezes it:

    api() { route=$1; shift; curl -s "127.0.0.1:8080$route" -H "Authorization: Bearer $TOKEN" "$@"; echo; }
    TOKEN=$ADMIN_TOKEN
    api /accounts --json '{"name": "Lotte", "role": "researcher"}'
    TOKEN=$(api /accounts/2/token -X POST | cut -d '"' -f 4)

    api /studies --json '{"name": "Leeuw en strepen", "criteria":
      {"depth": 2, "min_count": 3, "length_tolerance": 0, "frequency_tolerance_percent": 10}}'
    printf '%s\n' word,frequency zon,70 maan,40 leeuw,15 strepen,5 tafel,16 wolk,6 |
      api /studies/1/words -X PUT -H 'Content-Type: text/csv' --data-binary @-
    printf '%s\n' cue,response,count zon,maan,30 leeuw,tijger,20 tijger,strepen,9 tafel,stoel,50 wolk,regen,25 |
      api /studies/1/uploads -H 'Content-Type: text/csv' --data-binary @-
    api /studies/1/lists --json '{"direct": 2, "indirect": [{"distance": 2, "count": 1}], "unrelated": 1}'
    api /lists/1/freeze -X POST

The frozen list has its trials in the order to show them, and says that it's one direct pair short:

```json
"shortfalls": [{"condition": "direct", "distance": 1, "wanted": 2, "found": 1}],
"trials": [
  {"prime": "leeuw", "target": "strepen", "condition": "indirect", "distance": 2, "path": ["leeuw", "tijger", "strepen"]},
  {"prime": "zon", "target": "maan", "condition": "direct", "distance": 1, "path": ["zon", "maan"]},
  {"prime": "tafel", "target": "wolk", "condition": "unrelated", "matched_to": "leeuw"}
]
```

## A study and its files

A study has four criteria.

| Criterion | Meaning |
|-|-|
| `depth` | Two words are related if at most this many links lead from either to the other |
| `min_count` | A cue is linked to a response once this many people gave it, over all uploads. The default is 1 |
| `length_tolerance` | How many letters longer or shorter a control word may be than the prime it's `matched_to` |
| `frequency_tolerance_percent` | How far its frequency may be from that prime's. Upload counts or uses per million, and not a log scale |

The word list is a CSV file with the columns `word` and `frequency`, and a new one replaces the last. A file of counts has `cue`, `response` and `count`, and a study's uploads add up.

A cue, response or word that's exactly `NA`, in capitals, with or without quotes or surrounding spaces, refuses its file with 400, because statistics software writes that for a missing value. Remove those rows, or write the Dutch word as `na` or `Na`. Other columns may hold `NA`.

A file of counts gets 409 `already_uploaded`, with an upload's id, if that upload of the study has the same rows: the same cues, responses and counts, as the service spells and reads them, each as often, in any order. Line ends, separators, quotes and other columns make no difference. A withdrawn upload may be sent again. Files that only overlap still add up, so withdraw a file before you send a corrected or longer version.

## How a list is drafted

| A list's plan | Meaning |
|-|-|
| `direct` | How many direct pairs to find |
| `indirect` | How many indirect pairs to find, as a `count` for each `distance` from 2 to the study's depth |
| `unrelated` | How many unrelated pairs to find. The plan has to ask for a related pair too |
| `seed` | Another seed gives another draw. The default is 0 |

The same data, plan and seed give the same list or set, however the counts are ordered or split into files.

The longest distances are placed first, if that gives every distance its full count. Otherwise the distances take turns: the next pair goes to the one that has the smallest share of its count so far, and the longest on a tie, passing over any for which no pair fits. An unrelated pair is only added while no missing related pair fits, so those get their turn again after each one. A longer or more even list may exist.

Both words of an unrelated pair must be cues, since nobody knows what other words lead to. A word is a cue if one of the study's rows has it as its cue with a count of 1 or more, whatever `min_count` is. If there are too few such words, the list has a shortfall. The audit reports any other word of an unrelated pair as `never_a_cue`, and a draft that has one can't be frozen.

A draft shares its control words among its related primes. One has two more than another only if none of its unrelated pairs could be replaced, in its place, by a pair that's matched to the other. A prime that has no match stays in the list. Uneven shares aren't reported, and don't stop a freeze or a strike.

## Striking a pair

Any account may take one pair out of a draft, by its prime or its target. Case and extra spaces make no difference. To go on with the study above:

    api /studies/1/lists --json '{"direct": 1, "indirect": [{"distance": 2, "count": 1}]}'
    api /lists/2/strike --json '{"word": "Maan"}'

The reply is the list, with the same `id`, `plan` and `revision`, and its other trials in their order. Nothing is drawn in place of the pair:

```json
"shortfalls": [{"condition": "direct", "distance": 1, "wanted": 1, "found": 0}],
"trials": [{"prime": "leeuw", "target": "strepen", "condition": "indirect", "distance": 2}]
```

A draft that has problems can be struck from, but a strike may not give it a new one on the study's current data. A refused strike changes nothing. Its message counts the trials from 1.

| 409 with the code | Why |
|-|-|
| `list_is_frozen` | Only a draft can change |
| `word_not_in_list` | No trial shows the word |
| `unmatched_control` | A control word is matched to the pair's prime. Strike the control word's pair first |
| `related_neighbors` | The trials before and after the pair are related, and would become neighbors. Striking one of them first may help |
| `data_changed` | The study's data changed during the strike. Send it again |

A strike loads the study's data, so it takes about as long as an audit. If it lands during a freeze, the freeze gets 409 `list_changed`, and can be sent again.

## Counterbalanced sets

A set is several lists that show the same targets, each for another group of participants. It has a list for each of its conditions, which are its distances, shortest first, and then unrelated. Each of its items is a target with a prime for every condition. Counting from 0, list j shows item i in condition (i + j) modulo the number of conditions. To go on with the study above:

    printf '%s\n' word,frequency strepen,5 zebra,15 leeuw,15 tafel,16 maan,40 zon,70 dag,72 weg,71 |
      api /studies/1/words -X PUT -H 'Content-Type: text/csv' --data-binary @-
    printf '%s\n' cue,response,count zebra,strepen,40 strepen,lijn,8 dag,nacht,60 nacht,maan,12 maan,ster,20 weg,auto,30 |
      api /studies/1/uploads -H 'Content-Type: text/csv' --data-binary @-
    api /studies/1/sets --json '{"targets": 3, "distances": [1, 2]}'
    api /sets/1/problems
    api /sets/1/freeze -X POST

The frozen set is one item short:

```json
"shortfalls": [{"wanted": 3, "found": 2}],
"items": [
  {"target": "strepen", "primes": ["zebra", "leeuw", "tafel"]},
  {"target": "maan", "primes": ["zon", "dag", "weg"]}
],
"lists": [
  {"number": 1, "trials": [
    {"prime": "dag", "target": "maan", "condition": "indirect", "distance": 2, "path": ["dag", "nacht", "maan"]},
    {"prime": "zebra", "target": "strepen", "condition": "direct", "distance": 1, "path": ["zebra", "strepen"]}]},
  {"number": 2, "trials": [
    {"prime": "leeuw", "target": "strepen", "condition": "indirect", "distance": 2, "path": ["leeuw", "tijger", "strepen"]},
    {"prime": "weg", "target": "maan", "condition": "unrelated", "matched_to": "zon"}]},
  {"number": 3, "trials": [
    {"prime": "tafel", "target": "strepen", "condition": "unrelated", "matched_to": "zebra"},
    {"prime": "zon", "target": "maan", "condition": "direct", "distance": 1, "path": ["zon", "maan"]}]}
]
```

| A set's plan | Meaning |
|-|-|
| `targets` | How many items to find. The lists may have 2,000 trials together |
| `distances` | One or more different distances, from 1 to the study's depth |
| `max_run` | The most trials of one condition that a list may have in a row. The default is 3 |
| `seed` | Another seed gives another draw. The default is 0 |

Pairs and neighbors keep the rules of a single list, so every target and control word is a cue. But a control word matches every related prime of its own item, and its `matched_to` names the one at the shortest distance. No word appears twice among the items. A set is short only if no further item could join the end of `items`, with its trial fitting somewhere in each list. A larger set may exist.

## The API

Each account is an `assistant`, a `researcher` or an `admin`, and sends its bearer token.

| Route | Who | What |
|-|-|-|
| `POST /accounts`, `POST /accounts/:id/token` | An admin | Add an account, or replace its token |
| `POST /studies` | A researcher or an admin | Start a study, and become its lead |
| `GET /studies`, `GET /studies/:id` | Any account | Read studies |
| `PUT /studies/:id/words` | Any account | Replace the words that lists may show: CSV with `word` and `frequency` |
| `POST /studies/:id/uploads` | Any account | Add counts: CSV with `cue`, `response` and `count` |
| `GET /studies/:id/uploads`, `DELETE /studies/:id/uploads/:id` | Any account | List or withdraw uploads |
| `POST /studies/:id/lists` | Any account | Draft a list. Give another `seed` for another draw |
| `GET /studies/:id/lists`, `GET /lists/:id` | Any account | Read lists |
| `GET /lists/:id/problems` | Any account | Audit a list against the current data, with the path of each accidental link |
| `POST /lists/:id/strike` | Any account | Take the pair that shows a `word` out of a draft |
| `POST /lists/:id/freeze` | The study's lead | Freeze a list and get its paths, or get 409 if it has problems |
| `POST /studies/:id/sets` | Any account | Draft a set |
| `GET /studies/:id/sets`, `GET /sets/:id` | Any account | Read sets. Their lists have no ids, and aren't among the single lists |
| `GET /sets/:id/problems` | Any account | Audit a set. Each problem has the number of the `list` that shows it |
| `POST /sets/:id/freeze` | The study's lead | Freeze all of a set's lists and get their paths, or get 409 `set_has_problems` |
| `GET /healthz` | Anyone | See whether the server is ready. It doesn't ask the database |

Collections take `limit` and `after`, which is the last page's `next`. Writes to studies, lists and sets take an `Idempotency-Key`.

## Limits to know of

- Association networks are dense. If lists come out very short, nearly every word is probably within `depth` of every other.
- In a dense study, most strikes can be refused, because most pairs stand between related trials. A strike never moves or rematches other trials.
- In a very dense study, a set that can't be filled may get 503 after five minutes, and not its shortfall.
- A single list's unrelated targets can be over twice as frequent as its related ones, which could hide a priming effect. A set avoids that, since it shows the same targets in each condition.
- In a single list, a related pair's target needn't be a cue, so its links to neighboring trials may be unmeasured.
- `NA` is the only mark for a missing value that's noticed. Others, such as `#N/A`, are read as words.
- An apostrophe counts as a letter, so "kasten" is as long as "auto's".
- A very short file may be refused if a quoted note of several lines holds another separator, such as a semicolon in a file with commas.
- Ignored columns count toward a study's 100 MB of counts.

## Upgrading

The first start after an upgrade from a version that knew uploads by their bytes reads all stored counts, at about 8 s for two million rows. From then on, the older version can't add uploads.

An upgrade respells a study's words, but not its drafts'. An audit then reports the old spellings as problems, so strike those pairs or draft again. An `NA` that an earlier version accepted is still stored as "na".

## What's proved and what's tested

The searches that propose a list or a set aren't proved. Instead, every draft is audited before it's saved, and again before it's frozen, and the audit is proved.

The proofs begin at the rows that are loaded from the database, and end at the reply that a handler returns. They all share three gaps:
- They're about the requests that succeed. That a valid request is accepted is only tested.
- They can't see what a SQL statement does. So it isn't proved that the right rows are loaded, changed or locked, that `min_count` is applied, or that a revision is raised and held for the right study.
- They take on trust how a word is spelled and how its letters are counted.

### What's proved

**The audit** works on just the links, words, frequencies and cues that were loaded, and overlooks no chain of links within the depth. It passes a list exactly when all of these hold:
- No word repeats, and each is one that may be shown.
- Each related pair has exactly its stated distance, with no shorter way back.
- Both words of each unrelated pair are cues, with no path between them within the depth, either way.
- Each control word matches a related prime of the list.
- No path within the depth joins two neighboring trials.

A list's `problems` are empty just when it passes, and a path in them follows real links. That they name every problem, with the right kind and words, is only tested. A set's are empty just when each of its lists keeps the same rules, except that a control word has to match every related prime of its own item, and repeated words are checked at run time.

**A freeze** is only for the study's lead. It approves just the lists and sets that pass their audit, and gives each related pair a real path of its stated length. Before it writes, it locks the draft, and checks that the study's revision hasn't changed since the audit. It checks the same of a list's trials, but not of a set's, which no route edits.

**A strike** locks the list before it writes, and checks that it's a draft and that its study's revision hasn't changed since the data was loaded. The study isn't locked, so its data may change just after that. On the loaded data, a strike spoils no trial that kept its rules, and makes no neighbors of related trials. If a list has no problems, that check allows a strike exactly when what's left has none.

**A reply** shows a list's saved trials in their order, each with its own condition, distance, matched prime and path. Its shortfalls name each kind of pair that it has too few of, with the right numbers, and no other kind. A set is shown with its saved items, and each list in its saved order, with its saved paths. It has a shortfall, with the right numbers, just when it has too few items. The formula for its rotation gives each item each condition in just one list. That the trials follow it, each with the right prime, distance and `matched_to`, is only tested.

**No route** changes words or counts without starting a revision in the same transaction, or loads them without waiting for a turn. Only the functions that src/main.stet lists write to the database. An upload is only added after its study is locked, and a search has found no upload with the same digest, which is a fingerprint of its rows.

### What's checked at run time

Before a draft, a freeze or a strike commits, its row is read back and compared with what should have been saved. Given that check, a draft's or a freeze's reply is proved to show just what was audited. A struck list and its reply are proved to have lost one trial, which shows the word, and to have the same plan and the other trials in their order.

Whenever a set is built or read from the database, it's checked that no word repeats among its items, that each list has each item once, and that no run is over `max_run`. Given those checks, each list is proved to show each target exactly once.

The database itself refuses a second upload with the same digest, and any change to a frozen list or set.

### What's only tested

**The searches** are compared with brute-force models on small studies. Those check that a list or a set is short only if nothing more fits, that a list never exceeds its plan, that its pairs are added in their turn, and that its control words are shared out. Other tests check that the order of the counts makes no difference to a seed's list, set or paths. One seed's list and set are pinned, so that a change to them is noticed.

**The server** is compared with a plain model of its drafts, audits, strikes and freezes, while counts and word lists change. That covers adding counts up into links, finding the cues and the words that may be shown, and accepting a valid freeze. Other tests check that a strike from a list with problems is refused just if it would add one, that a refused strike changes nothing, and that two files have the same digest just when they have the same rows. Reading CSV, spelling words, the limits on plans and studies, signing in and roles, sharing turns between accounts, races, crashes and upgrades are only tested too.

**Large studies** go through the built server in the scripts in test/. Those take two million rows from upload to freeze, and draft lists and sets in a study the size of published norms, and they check the results independently. They also see that sets, shortfalls and the audits of spoiled drafts come promptly, and that a large upload succeeds while other studies change. slow/largest_audits.py times those audits on two million rows.

To run the proofs, use `stet prove --thorough`. To run all of the tests but the one in slow/, use `stet test --thorough --scripts`.
