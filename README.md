# Words Far Enough Apart

An HTTP service on Postgres that builds word lists for priming experiments. Assistants upload word association counts and word frequencies. The service follows the associations to draft lists of direct, indirect and unrelated pairs, with no related words in neighboring trials. The study's lead freezes a list, and receives the path that connects each related pair. It also drafts counterbalanced sets of lists, which show the same targets to each group of participants.

## Running it

Build it with `stet build`. It needs Postgres 14 or later, with a UTF-8 database at `DATABASE_URL`, and listens on `HOST` and `PORT` (127.0.0.1:8080). If `DATABASE_URL` isn't set, `with-database` starts a development database:

    export ADMIN_TOKEN=$(openssl rand -hex 16)
    kit/bin/with-database tmp/main &

The first start after an upgrade from a version that knew uploads by their bytes reads all stored counts, at about 8 s for two million rows. From then on, the older version can't add uploads.

Add a researcher, and take a small study from start to finish:

    api() { route=$1; shift; curl -s "127.0.0.1:8080$route" -H "Authorization: Bearer $TOKEN" "$@"; echo; }
    TOKEN=$ADMIN_TOKEN
    api /accounts --json '{"name": "Lotte", "role": "researcher"}'
    TOKEN=$(api /accounts/2/token -X POST | cut -d '"' -f 4)

    api /studies --json '{"name": "Leeuw en strepen", "criteria":
      {"depth": 2, "min_count": 3, "length_tolerance": 0, "frequency_tolerance_percent": 10}}'
    printf '%s\n' word,frequency zon,70 maan,40 leeuw,15 strepen,5 tafel,16 wolk,6 |
      api /studies/1/words -X PUT -H 'Content-Type: text/csv' --data-binary @-
    printf '%s\n' cue,response,count zon,maan,30 leeuw,tijger,20 tijger,strepen,9 tafel,stoel,50 wolk,regen,25 |
      api /studies/1/uploads -H 'Content-Type: text/csv' --data-binary @-
    api /studies/1/lists --json '{"direct": 2, "indirect": [{"distance": 2, "count": 1}], "unrelated": 1}'
    api /lists/1/freeze -X POST

The frozen list has its trials in the order to show them, and says that it's one direct pair short:

```json
"shortfalls": [{"condition": "direct", "distance": 1, "wanted": 2, "found": 1}],
"trials": [
  {"prime": "leeuw", "target": "strepen", "condition": "indirect", "distance": 2, "path": ["leeuw", "tijger", "strepen"]},
  {"prime": "zon", "target": "maan", "condition": "direct", "distance": 1, "path": ["zon", "maan"]},
  {"prime": "tafel", "target": "wolk", "condition": "unrelated", "matched_to": "leeuw"}
]
```

## Striking a pair

Any account may take one pair out of a draft, by its prime or its target. Case and extra spaces make no difference. To go on with the study above:

    api /studies/1/lists --json '{"direct": 1, "indirect": [{"distance": 2, "count": 1}]}'
    api /lists/2/strike --json '{"word": "Maan"}'

The reply is the list, with the same `id`, `plan` and `revision`, and its other trials in their order. Nothing is drawn in place of the pair:

```json
"shortfalls": [{"condition": "direct", "distance": 1, "wanted": 1, "found": 0}],
"trials": [{"prime": "leeuw", "target": "strepen", "condition": "indirect", "distance": 2}]
```

A draft that has problems can be struck from, but a strike may not give it a new one on the study's current data. A refused strike changes nothing. Its message counts the trials from 1.

| 409 with the code | Why |
|-|-|
| `list_is_frozen` | Only a draft can change |
| `word_not_in_list` | No trial shows the word |
| `unmatched_control` | A control word is matched to the pair's prime. Strike the control word's pair first |
| `related_neighbors` | The trials before and after the pair are related, and would become neighbors. Striking one of them first may help |
| `data_changed` | The study's data changed during the strike. Send it again |

A strike loads the study's data, so it takes about as long as an audit. If it lands during a freeze, the freeze gets 409 `list_changed`, and can be sent again.

## Counterbalanced sets

A set has a list for each of its conditions, which are its distances, shortest first, and then unrelated. Each of its items is a target with a prime for every condition. Counting from 0, list j shows item i in condition (i + j) modulo the number of conditions. To go on with the study above:

    printf '%s\n' word,frequency strepen,5 zebra,15 leeuw,15 tafel,16 maan,40 zon,70 dag,72 weg,71 |
      api /studies/1/words -X PUT -H 'Content-Type: text/csv' --data-binary @-
    printf '%s\n' cue,response,count zebra,strepen,40 strepen,lijn,8 dag,nacht,60 nacht,maan,12 maan,ster,20 weg,auto,30 |
      api /studies/1/uploads -H 'Content-Type: text/csv' --data-binary @-
    api /studies/1/sets --json '{"targets": 3, "distances": [1, 2]}'
    api /sets/1/problems
    api /sets/1/freeze -X POST

The frozen set is one item short:

```json
"shortfalls": [{"wanted": 3, "found": 2}],
"items": [
  {"target": "strepen", "primes": ["zebra", "leeuw", "tafel"]},
  {"target": "maan", "primes": ["zon", "dag", "weg"]}
],
"lists": [
  {"number": 1, "trials": [
    {"prime": "dag", "target": "maan", "condition": "indirect", "distance": 2, "path": ["dag", "nacht", "maan"]},
    {"prime": "zebra", "target": "strepen", "condition": "direct", "distance": 1, "path": ["zebra", "strepen"]}]},
  {"number": 2, "trials": [
    {"prime": "leeuw", "target": "strepen", "condition": "indirect", "distance": 2, "path": ["leeuw", "tijger", "strepen"]},
    {"prime": "weg", "target": "maan", "condition": "unrelated", "matched_to": "zon"}]},
  {"number": 3, "trials": [
    {"prime": "tafel", "target": "strepen", "condition": "unrelated", "matched_to": "zebra"},
    {"prime": "zon", "target": "maan", "condition": "direct", "distance": 1, "path": ["zon", "maan"]}]}
]
```

| A set's plan | Meaning |
|-|-|
| `targets` | How many items to find. The lists may have 2,000 trials together |
| `distances` | One or more different distances, from 1 to the study's depth |
| `max_run` | The most trials of one condition that a list may have in a row. The default is 3 |
| `seed` | Another seed gives another draw. The default is 0 |

Pairs and neighbors keep the rules of a single list, so every target and control word is a cue. But a control word matches every related prime of its own item, and its `matched_to` names the one at the shortest distance. No word appears twice among the items. A set is short only if no further item could join the end of `items`, with its trial fitting somewhere in each list. A larger set may exist.

## The API

Each account is an `assistant`, a `researcher` or an `admin`, and sends its bearer token.

| Route | Who | What |
|-|-|-|
| `POST /accounts`, `POST /accounts/:id/token` | An admin | Add an account, or replace its token |
| `POST /studies` | A researcher or an admin | Start a study, and become its lead |
| `GET /studies`, `GET /studies/:id` | Any account | Read studies |
| `PUT /studies/:id/words` | Any account | Replace the words that lists may show: CSV with `word` and `frequency` |
| `POST /studies/:id/uploads` | Any account | Add counts: CSV with `cue`, `response` and `count` |
| `GET /studies/:id/uploads`, `DELETE /studies/:id/uploads/:id` | Any account | List or withdraw uploads |
| `POST /studies/:id/lists` | Any account | Draft a list. Give another `seed` for another draw |
| `GET /studies/:id/lists`, `GET /lists/:id` | Any account | Read lists |
| `GET /lists/:id/problems` | Any account | Audit a list against the current data, with the path of each accidental link |
| `POST /lists/:id/strike` | Any account | Take the pair that shows a `word` out of a draft |
| `POST /lists/:id/freeze` | The study's lead | Freeze a list and get its paths, or get 409 if it has problems |
| `POST /studies/:id/sets` | Any account | Draft a set |
| `GET /studies/:id/sets`, `GET /sets/:id` | Any account | Read sets. Their lists have no ids, and aren't among the single lists |
| `GET /sets/:id/problems` | Any account | Audit a set. Each problem has the number of the `list` that shows it |
| `POST /sets/:id/freeze` | The study's lead | Freeze all of a set's lists and get their paths, or get 409 `set_has_problems` |
| `GET /healthz` | Anyone | See whether the server is ready. It doesn't ask the database |

Collections take `limit` and `after`, which is the last page's `next`. Writes to studies, lists and sets take an `Idempotency-Key`.

| Criterion | Meaning |
|-|-|
| `depth` | Two words are related if at most this many links lead from either to the other |
| `min_count` | A cue is linked to a response once this many people gave it, over all uploads. The default is 1 |
| `length_tolerance` | How many letters longer or shorter a control word may be than the prime it's `matched_to` |
| `frequency_tolerance_percent` | How far its frequency may be from that prime's. Upload counts or uses per million, and not a log scale |

A cue, response or word that's exactly `NA`, in capitals, with or without quotes or surrounding spaces, refuses its file with 400, because statistics software writes that for a missing value. Remove those rows, or write the Dutch word as `na` or `Na`. Other columns may hold `NA`. An `NA` that an earlier version accepted is still stored as "na".

A file of counts gets 409 `already_uploaded`, with an upload's id, if that upload of the study has the same rows: the same cues, responses and counts, as the service spells and reads them, each as often, in any order. Line ends, separators, quotes and other columns make no difference. A withdrawn upload may be sent again. Files that only overlap still add up, so withdraw a file before you send a corrected or longer version.

Both words of an unrelated pair must be cues. A word is a cue if one of the study's rows has it as its cue with a count of 1 or more, whatever `min_count` is. Too few such words is a shortfall. The audit reports any other word of an unrelated pair as `never_a_cue`, and a draft that has one can't be frozen. A related pair's target needn't be a cue, so its links to neighboring trials may be unmeasured.

The longest distances are placed first, if that gives every distance its full count. Otherwise the distances take turns: the next pair goes to the one that has the smallest share of its count so far, and the longest on a tie, passing over any for which no pair fits. An unrelated pair is only added while no missing related pair fits, so those get their turn again after each one. A longer or more even list may exist.

A draft shares its control words among its related primes. One has two more than another only if none of its unrelated pairs could be replaced, in its place, by a pair that's matched to the other. A prime that has no match stays in the list. Uneven shares aren't reported, and don't stop a freeze or a strike.

Association networks are dense. If lists come out very short, nearly every word is probably within `depth` of every other.

## Limits to know of

- In a dense study, most strikes can be refused, because most pairs stand between related trials. A strike never moves or rematches other trials.
- A single list's unrelated targets can be over twice as frequent as its related ones, which could hide a priming effect. A set avoids that, since it shows the same targets in each condition.
- `NA` is the only mark for a missing value that's noticed. Others, such as `#N/A`, are read as words.
- In a very dense study, a set that can't be filled may get 503 after five minutes, and not its shortfall.
- A very short file may be refused if a quoted note of several lines holds another separator, such as a semicolon in a file with commas.
- Ignored columns count toward a study's 100 MB of counts.
- An apostrophe counts as a letter, so "kasten" is as long as "auto's".
- An upgrade respells a study's words, but not its drafts'. An audit then reports the old spellings as problems, so strike those pairs or draft again.

## What's proved and what's tested

The proofs begin at the rows that are loaded from the database, and end at the reply that a handler returns. They all share three gaps:
- They're about the requests that succeed. That a valid request is accepted is only tested.
- They can't see what a SQL statement does. So it isn't proved that the right rows are loaded, changed or locked, that `min_count` is applied, or that a revision is raised and held for the right study.
- They take on trust how a word is spelled and how its letters are counted.

**Proved of a list:**
- The audit works on just the links, words, frequencies and cues that were loaded. It overlooks no chain of links within the depth.
- The audit passes a list exactly when all of these hold:
  - No word repeats, and each is one that may be shown.
  - Each related pair has exactly its stated distance, with no shorter way back.
  - Both words of each unrelated pair are cues, with no path between them within the depth, either way.
  - Each control word matches a related prime of the list.
  - No path within the depth joins two neighboring trials.
- A list's `problems` are empty just when it passes on its study's data, and a path in them follows real links. That they name every problem, with the right kind and words, is only tested.
- Only the study's lead can freeze a list. A freeze approves just the lists that pass the audit, and gives each related pair a real path of its stated length.
- Before a freeze writes, it locks the list, and checks that neither the list nor its study's revision has changed since the audit.
- Before a strike writes, it locks the list, and checks that it's a draft and that its study's revision hasn't changed since the data was loaded. The study isn't locked, so its data may change just after that.
- On the loaded data, a strike spoils no trial that kept its rules, and makes no neighbors of related trials. If a list has no problems, that check allows a strike exactly when what's left has none.
- A list is shown with its saved trials, in their order, each with its own condition, distance, matched prime and path.
- Its shortfalls name each kind of pair that it has too few of, with the right numbers, and no other kind.

**Proved of a set:**
- Its `problems` are empty just when each of its lists keeps the rules above for pairs and neighbors. But here a control word has to match every related prime of its own item, and repeated words are checked at run time.
- Its freeze keeps the same rules as a list's, with the set's audit. No route edits a draft set, so before the write only the study's revision is checked for a change.
- It's shown with its saved items, and each list in its saved order, with its saved paths. It has a shortfall, with the right numbers, just when it has too few items.
- The formula for the rotation gives each item each condition in just one list. That the trials follow it, each with the right prime, distance and `matched_to`, is only tested.

**Proved of the routes:**
- No route changes words or counts without starting a revision in the same transaction. Only the functions that src/main.stet lists write to the database.
- An upload is only added after its study is locked, and a search for an upload with the same digest has found none. The digest is a fingerprint of its rows.
- No route loads a study's words and counts without waiting for a turn. How the turns are shared is only tested.

**Checked at run time:**
- The searches that propose a list or a set aren't proved, so every draft is audited on its study's data before it's saved.
- Whenever a set is built or read from the database, it's checked that no word repeats among its items, that each list has each item once, and that no run is over `max_run`. Given those checks, each list is proved to show each target exactly once.
- Before a draft or a freeze commits, its row is read back and compared with the audited trials and paths. Given that check, its reply is proved to show just what was audited.
- Before a strike commits, its row is read back too. Given that check, the saved list and the reply are proved to have lost one trial, which shows the word, and to have the same plan and the other trials in their order.
- The database refuses a second upload with the same digest, and any change to a frozen list or set.

**Only tested:**
- The search fills a list as far as it can, and never past its plan, and the distances of a short list take turns, against a brute-force model.
- An unrelated pair is only added while no missing related pair fits, and none could give its place to a prime that has two control words fewer, against that model. test/shared_controls.py checks the shares in a study the size of published norms.
- A set is short only if no further item fits, against a brute-force model. Its problems name the right words and list, and its plan is refused if it's out of range.
- Adding counts up into links, and finding the cues and the words that may be shown. The server's drafts, audits, strikes and freezes are compared with a plain model while counts and word lists change, which also shows that a valid freeze is accepted.
- The same data, plan and seed give the same list and paths, however the counts are ordered or split into files. The same goes for a set's items and lists. One seed's list and set are pinned, so that a change to them is noticed.
- A word that isn't a cue is reported by name, as `never_a_cue`, also in drafts from an earlier version.
- A freeze is refused once a new word list unmatches a control word or leaves out one of the list's words.
- A strike from a list that has problems is refused just if it would add one. A strike keeps its list's `revision`, a refused one changes nothing, and strikes that are sent at once each take out their own pair.
- Two files have the same digest just when they have the same rows, also for uploads that an earlier version stored.
- Reading CSV, spelling words and counting their letters, a study's limits, signing in and roles, and races and crashes.
- test/large_study.py takes two million rows of counts through the built server, and checks the frozen list independently, also after strikes.
- test/large_set.py drafts and freezes sets in a study the size of published norms, checks them independently, and sees that they take about as long as a list.
- Many slow drafts, audits, strikes or freezes from one account don't hold up others.
- A long draft that more counts have spoiled is audited, or refused its freeze, about as soon as a list of one trial, and with every problem in order (test/prompt_audits.py). slow/largest_audits.py checks that on two million rows, outside the gate.
- A large upload succeeds while other studies change (test/busy_institute.py).
- A large study reports its shortfall promptly (test/short_lists.py).
