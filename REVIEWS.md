# Reviews

## 2027-01-08, at 8d33437

### What was tried
Everything ran through HTTP, on Postgres. The times below are from `stet build`, on four cores.

- 400 small random studies, against an independent model: lists, sets, shortfalls, paths, and 1,271 strikes as the data changed. In 167 of them, strikes raced with a freeze. Every answer agreed.
- Odd files, numbers, spellings, plans and pages, and the largest criteria.
- Strangers, the wrong role, repeated and reused keys, a body cut short, and a kill during an upload, with a retry after the restart.
- Studies the size of published norms at depths 2 to 5, and one with four million different words.

No list or set broke a rule, no data was lost, and nothing panicked.

### Bugs

**1. A freeze or an audit takes minutes once more counts have spoiled a draft.** Start a study with `depth` 4, `min_count` 1, `length_tolerance` 1 and `frequency_tolerance_percent` 20, and make its data in Python:

    r = random.Random(1)
    words = [(f"w{i}", 1 + 10**6 // (i + 10)) for i in range(100_000)]
    rows = [(f"w{c}", f"w{int(100_000 * r.random() ** 3)}", 1 + 40 // k)
            for c in range(20_000) for k in range(1, 101)]

Upload the words, and `rows[::20]` as a pilot. Draft the plans below, which each take under a second. Then upload the other rows.

| The draft's plan | Request | Reply | Time |
|-|-|-|-|
| `{"direct": 1}` | problems | 200, with none | 11 s |
| `{"direct": 200, "unrelated": 200}` | freeze | 409 `list_has_problems` | 56 s |
| `{"direct": 1000, "unrelated": 1000}` | freeze | 409 `list_has_problems` | 236 s |
| The same list | problems | 200, with 16,240 | 234 s |
| The set `{"targets": 1000, "distances": [1]}` | freeze | 409 `set_has_problems` | 255 s |

The replies are right, but should come in about the time of the first row. One problem is enough to refuse a freeze, and a short Python script counted the same 16,240 in 6 s. The refusal sends the lead to the audit, so learning what's wrong takes eight minutes. NOTES.md only warns of slow drafts. Under `stet run`, on similar data, the freeze ran out of time and got 503.

**2. A frequency with a positive exponent refuses its word list, for a false reason.** Send `word,frequency` and `de,1e+05` to `PUT /studies/:id/words`. That's how R writes 100000. It should be read as 100000, which is in range and has no decimals, and a `count` of `1e+05` and a frequency of `1e-04` are both read. The reply is 400, "frequency: must be a number with at most 4 decimal places, on line 2". `1E+05`, `1e5` and `1.2e+05` get the same.

**3. Two unused columns with one name refuse a file.** Upload `cue,response,count,note,note` and `a,b,1,x,y`. It should get 201, since NOTES.md says that a file's other columns are ignored. The reply is 400, "two columns have the same name, on line 1". `Note,note` gets the same.

### For the owner to decide
These may be deliberate, but each could hurt a user.

- **Should a strike be able to move trials?** This is the open question in NOTES.md. Three lists of 160 to 200 trials were drafted on 1.1 million generated rows, at depths 2 and 3. In each, about 60% of the pairs stood between related trials, and so couldn't be struck. In such a study the lead will often have to give up good pairs too, or draft again.
- **Should a set that can't be filled always get its shortfall?** On all of bug 1's data, `{"targets": 60, "distances": [1]}` got 503, "it can't be done now", after five minutes. NOTES.md allows that, but the reply doesn't hint that the study is too dense. A list reported its shortfall there in 20 s.
- **Should one study's uploads hold up other people?** One assistant sent a million-word list and two million rows, and then 20 one-row files, to one study. Another account's reads of another study took 9 s and then 22 s. Every request succeeded.
- **Should other marks for a missing value be refused, as `NA` is?** `#N/A`, `#N/B`, `NaN`, `NULL` and `No more responses` are read as words. With the rows `zon,#N/A,5` and `#N/A,kat,5`, zon–kat is drafted as an indirect pair. That needs the mark as a cue too.
- **Should a longer version of an uploaded file get a warning?** Upload `zon,maan,2`, and then that row again with `kat,hond,1`. Both count, as README.md says, so at a `min_count` of 3 two people make zon–maan a direct pair.
- **Should a related pair's target have to be a cue?** With just `zon,maan,2` and `hemel,ster,2`, those pairs are drafted side by side, though nobody was asked about maan or ster. README.md says so, but the list doesn't mark such neighbors.
- **Should a repeat of a large draft name the list?** If the first reply was over 1 MiB, a repeat with its key gets 409 `already_done`, without the list's id. It took 2,000 pairs of 300-letter words to see that.

## 2027-01-08, at 9afe592

### What was tried
This review looked where the one above didn't. Everything ran through HTTP, on the built server and Postgres.

- How a list shares out its control words and its gaps, in small studies on one theme and in studies the size of published norms. The latter also had the largest plans, and sets with a `max_run` of 1.
- Two servers on one database, with 1,338 of their connections cut during uploads, drafts, strikes and freezes in 200 studies. Each request was retried under its key, and each write counted once.
- An upgrade from a build of 79c722d, with its drafts, frozen lists, keys and duplicate uploads.
- Twelve large uploads at once, a study of 3,000 files, a key repeated while its request ran, and callers who hang up during an audit.
- A draft, four strikes at once and a freeze at the limits on rows and bytes together.
- 3,000 generated files with other columns, files as spreadsheets and R write them, and words that mean something to SQL or JSON.

No data was lost, and nothing panicked.

### Bugs
The first two use a study with `depth` 2, `min_count` 1, `length_tolerance` 2 and `frequency_tolerance_percent` 0. It has 20 direct pairs on one theme, so that no two may be neighbors, and 800 words that are related to nothing else in the word list:

    words = [(f"p{i}", 10) for i in range(20)] + [(f"t{i}", 10) for i in range(20)]
    words += [(f"f{i}", 10) for i in range(800)]
    rows = [(f"p{i}", f"t{i}", 9) for i in range(20)] + [(f"f{i}", f"x{i}", 9) for i in range(800)]
    rows += [(f"t{i}", "dier", 9) for i in range(20)] + [("dier", f"t{i}", 9) for i in range(20)]

**1. A few primes get all the control words, and the others none, without warning.** Draft `{"direct": 20, "unrelated": 20}`. Each prime should get one control word. NOTES.md says that they take turns, and that one only gets two if another has no match, and here every `f` word matches every prime. But for each of seeds 0 to 19, all 20 are `matched_to` one prime. The list has no shortfall, and it freezes. Without the rows for "dier", each prime gets one.

Where the primes differ in frequency, the control words then resemble just a few of them, so the two conditions aren't matched. It also happens in data like real norms. Take `generate()` from test/large_set.py, with `depth` 4, `min_count` 3 and tolerances of 1 and 20. There `{"indirect": [{"distance": 2, "count": 40}], "unrelated": 40, "seed": 2}` gives 11 primes three or four control words each. The other 29 get none, though each has over 500 unused cues that match it. That was one seed of twelve.

**2. A list gets 1 of its 20 direct pairs, though all of them fit.** Give the `t` words a frequency of 99, and draft `{"direct": 20, "unrelated": 20}`. The list should be full, with direct and unrelated pairs in turn. NOTES.md allows a short list where a full one exists, but it also says that a distance that was passed over gets its turn again as soon as one of its pairs fits. Here one fits after each unrelated pair. For each of seeds 0 to 19, the list has 20 unrelated pairs, and a direct shortfall with `found` 1. Asking for less gets more: `{"direct": 20, "unrelated": 1}` finds 2.

With every frequency at 10 and only 40 `f` words, the same seeds find 5 to 9 direct pairs. The unrelated pairs show many of the missing pairs' words, as in p10–p18.

**3. A very short file is refused for a note of several lines.** Upload this, which should get 201, since other columns are ignored and the note doesn't hold the file's separator:

    cue,response,count,note
    zon,maan,3,"see:
    a; b
    c; d
    e; f"

The reply is 400, "an unquoted cell contains a quote, on line 2". With one more row, `kat,hond,1,`, it's accepted. This is rare: 4 of the 3,000 generated files were refused.

### For the owner to decide
These may be deliberate, but each could hurt a user.

- **Should a list say when an unrelated pair's target isn't like the related one?** NOTES.md makes that a preference, but only the unrelated target has to be a cue, and cues tend to be common words. In 15 lists of 60 direct and 60 unrelated pairs on the norms above, the unrelated targets' median frequency was always the higher, by 1.2 to 2.6 times. Participants are timed on the target, so that could hide a priming effect.
- **Should a single list have a `max_run`, as a set has?** On those norms at `depth` 3 and `min_count` 1, a list had over 40 direct pairs in a row. The 15 lists above had up to 10 trials of one condition in a row.
- **May a word on an indirect pair's path be shown nearby?** With `leeuw,tijger`, `tijger,strepen` and `jungle,tijger`, a list shows leeuw–strepen two trials from jungle–tijger. NOTES.md allows it, but the participant then sees the word that the pair is meant to call up.
- **Should an upgrade respell drafts too?** It respells a study's ‐, ‛ and ʼ, but not a draft's. The draft's audit then reports `unusable_word` and `no_path_at_distance` for pairs whose data nobody changed, and the only cure is to strike them or draft again. The audit of a frozen list reports the same.
- **Should ignored columns count toward a study's 100 MB?** Two files of 100,000 rows, each row with a note of 500 letters, get 409 `study_full` at a tenth of the limit on rows.
- **Is an apostrophe a letter?** At a `length_tolerance` of 0, kasten is a control word for auto's. README.md speaks only of letters.
