# Reviews

## 2027-01-08, at 8d33437

### What was tried
Everything ran through HTTP, on Postgres. The times below are from `stet build`, on four cores.

- 400 small random studies, against an independent model: lists, sets, shortfalls, paths, and 1,271 strikes as the data changed. In 167 of them, strikes raced with a freeze. Every answer agreed.
- Odd files, numbers, spellings, plans and pages, and the largest criteria.
- Strangers, the wrong role, repeated and reused keys, a body cut short, and a kill during an upload, with a retry after the restart.
- Studies the size of published norms at depths 2 to 5, and one with four million different words.

No list or set broke a rule, no data was lost, and nothing panicked.

### Bugs

**1. A freeze or an audit takes minutes once more counts have spoiled a draft.** Start a study with `depth` 4, `min_count` 1, `length_tolerance` 1 and `frequency_tolerance_percent` 20, and make its data in Python:

    r = random.Random(1)
    words = [(f"w{i}", 1 + 10**6 // (i + 10)) for i in range(100_000)]
    rows = [(f"w{c}", f"w{int(100_000 * r.random() ** 3)}", 1 + 40 // k)
            for c in range(20_000) for k in range(1, 101)]

Upload the words, and `rows[::20]` as a pilot. Draft the plans below, which each take under a second. Then upload the other rows.

| The draft's plan | Request | Reply | Time |
|-|-|-|-|
| `{"direct": 1}` | problems | 200, with none | 11 s |
| `{"direct": 200, "unrelated": 200}` | freeze | 409 `list_has_problems` | 56 s |
| `{"direct": 1000, "unrelated": 1000}` | freeze | 409 `list_has_problems` | 236 s |
| The same list | problems | 200, with 16,240 | 234 s |
| The set `{"targets": 1000, "distances": [1]}` | freeze | 409 `set_has_problems` | 255 s |

The replies are right, but should come in about the time of the first row. One problem is enough to refuse a freeze, and a short Python script counted the same 16,240 in 6 s. The refusal sends the lead to the audit, so learning what's wrong takes eight minutes. NOTES.md only warns of slow drafts. Under `stet run`, on similar data, the freeze ran out of time and got 503.

**2. A frequency with a positive exponent refuses its word list, for a false reason.** Send `word,frequency` and `de,1e+05` to `PUT /studies/:id/words`. That's how R writes 100000. It should be read as 100000, which is in range and has no decimals, and a `count` of `1e+05` and a frequency of `1e-04` are both read. The reply is 400, "frequency: must be a number with at most 4 decimal places, on line 2". `1E+05`, `1e5` and `1.2e+05` get the same.

**3. Two unused columns with one name refuse a file.** Upload `cue,response,count,note,note` and `a,b,1,x,y`. It should get 201, since NOTES.md says that a file's other columns are ignored. The reply is 400, "two columns have the same name, on line 1". `Note,note` gets the same.

### For the owner to decide
These may be deliberate, but each could hurt a user.

- **Should a strike be able to move trials?** This is the open question in NOTES.md. Three lists of 160 to 200 trials were drafted on 1.1 million generated rows, at depths 2 and 3. In each, about 60% of the pairs stood between related trials, and so couldn't be struck. In such a study the lead will often have to give up good pairs too, or draft again.
- **Should a set that can't be filled always get its shortfall?** On all of bug 1's data, `{"targets": 60, "distances": [1]}` got 503, "it can't be done now", after five minutes. NOTES.md allows that, but the reply doesn't hint that the study is too dense. A list reported its shortfall there in 20 s.
- **Should one study's uploads hold up other people?** One assistant sent a million-word list and two million rows, and then 20 one-row files, to one study. Another account's reads of another study took 9 s and then 22 s. Every request succeeded.
- **Should other marks for a missing value be refused, as `NA` is?** `#N/A`, `#N/B`, `NaN`, `NULL` and `No more responses` are read as words. With the rows `zon,#N/A,5` and `#N/A,kat,5`, zon–kat is drafted as an indirect pair. That needs the mark as a cue too.
- **Should a longer version of an uploaded file get a warning?** Upload `zon,maan,2`, and then that row again with `kat,hond,1`. Both count, as README.md says, so at a `min_count` of 3 two people make zon–maan a direct pair.
- **Should a related pair's target have to be a cue?** With just `zon,maan,2` and `hemel,ster,2`, those pairs are drafted side by side, though nobody was asked about maan or ster. README.md says so, but the list doesn't mark such neighbors.
- **Should a repeat of a large draft name the list?** If the first reply was over 1 MiB, a repeat with its key gets 409 `already_done`, without the list's id. It took 2,000 pairs of 300-letter words to see that.
