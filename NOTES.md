# Notes

## Open questions
None.

## Rules that must always hold
1. A control word has no path to its target within the study's depth, in either direction. In a single list, it matches a related prime of that list in length and frequency. In a set, it matches every related prime of its own item.
2. Both words of an unrelated pair are cues.
3. A related pair has exactly the stated shortest distance, and the path that the lead receives is a real one of that length.
4. No word repeats within a list, or among the items of a set.
5. No word of a trial is related to a word of the next trial.
6. Every target of a set appears exactly once in each of its lists, and exactly once in each condition across them, also when the set is short. None of its lists has more than `max_run` trials of one condition in a row.
7. No list or set is drafted or frozen unless it keeps rules 1 to 6 on the study's data at that moment.
8. Only a study's lead freezes a list or a set, and after that it never changes. A set's lists are all frozen at one revision, or none is.
9. Every pair or item that was asked for is either there or reported as missing, and the criteria are never loosened to fill a draft or to share a shortfall. A list is drafted short only if no missing pair fits anywhere in it. A set is short only if no further item could join the end of its items, with its trial fitting somewhere in each list.
10. In a new list, no unrelated pair could give its place to one for a prime that has at least two control words fewer. The new pair may use the old one's words, and any that the list doesn't show.
11. A strike takes the named pair out of a draft and no other, and adds none, also when several are sent at once. The other trials stay as they were, in their order, and the pair is reported as missing, even if another would fit. A refused strike changes nothing.
12. A strike never gives a list a problem that it didn't have on the study's data at that moment. It never moves or rematches other trials, so it's refused if it would leave a control word without the prime that it matches (rule 1), or make neighbors of related trials (rule 5).
13. An upload counts once and in full, or not at all. The same rows are never accepted twice into a study, even when they're sent at the same time, and a refused file changes nothing.

## Other rules

### Accounts and studies
- Account 1 signs in with `ADMIN_TOKEN` alone, and a request to replace its token gets 409.
- A study's criteria and lead never change. Its `revision` goes up with each change to its data, and a list or a set has the revision at which it was frozen, or else drafted.

### Words and files
- Case, extra spaces, invisible characters, curly apostrophes, typographic hyphens and the ligature ĳ don't make a different word, but accents and dashes do. "ij" is two letters.
- A file is UTF-8, with a header, and its other columns are ignored, whatever their names. A column that's read may be there only once, whatever its case. Commas, tabs, bars or semicolons separate its cells, and with semicolons a fraction has a decimal comma.
- A frequency is from 0 to a trillion, with at most four decimals. One with an exponent, such as `1e+05`, is judged as the number that it stands for.
- A word with a line break in it refuses the file, since stray quotes may have joined several rows. So does any other cell that has both a line break and the file's separator.
- A row with several faults is refused for one of them. So a space outside a cell's quotes, or a count that isn't a number, is reported before an `NA` word.
- A word list may have each word once. Counts may repeat a pair, and then add up.
- Uploads with the same rows that an earlier version accepted all count, until someone withdraws them. A refusal names the first of them.

### Paths
- A path follows every link from cue to response, so two words aren't related just by sharing a cue or a response.
- An indirect pair's distance is counted from prime to target, and the way back may not be shorter.
- A path may pass through words that aren't in the word list, and through the words of other trials. Only trials that are next to each other are neighbors.

### Drafts
- A list never shows a word that's in no upload.
- The search makes several attempts while they're cheap. For a list, it keeps one that has all of its related pairs if it can, and then the longest. For a set, it keeps the one with the most items. Another seed may find more.
- In a single list, an unrelated pair has a target of its own. It resembles the target of the pair that it's matched to, if such a word fits. That's a preference, and not a rule.
- Related primes take turns to get a control word. If one has no match, the others get more.
- Once no more pairs can be added, unrelated pairs are replaced to keep rule 10. The missing pairs, related ones first, get their turn after each round of replacements, and not after each single one.
- A set's `plan` has its distances in the order that they were sent. Each distance is a condition of its own for `max_run`, though trials at distances 2 and 3 are both shown as `indirect`.
- An item's trial fits into a list if it can go before, between or after the list's trials, in the order that they have.
- Sets are numbered apart from single lists, so set 1 has nothing to do with list 1.

### Audits, strikes and freezes
- A set's problems come list by list, in the order of the trials. A target that may no longer be shown is reported in every list.
- A short list or set may be frozen, even if it's empty. When the lead freezes one that's already frozen, it's returned as it is.
- A freeze or a strike gets 409 `data_changed` if the study's data changes while it's being checked.
- A control word that already fails to match its prime doesn't keep that prime's pair from being struck. It stays a problem until it's struck too.
- A strike's `word` gets 400 if it's too long for a file or has a control character. `NA` is the word "na" there.
- A draft from an earlier version may show a word in a spelling that's no longer used. Either spelling strikes it, and a trial that shows the word just as it was sent goes first.

### Limits
- The limits are a depth of 20, 2,000 trials in a list or in a set's lists together, 400 bytes in a word (4,000 as it's typed), 100 MB in a file, a million words in a word list, and two million rows or 100 MB of counts in a study.
- A server works on four drafts, audits, strikes or freezes at once, of lists and sets together, and at most three for one account. The rest wait, and get 503 after four minutes.
- A request that's repeated with its `Idempotency-Key` gets 409 if its first reply was over 1 MiB. It isn't carried out again.
- A request that takes over five minutes fails, and is never reported as a shortfall. To show that no pair is at some distance, or that no target of a set has a control word, takes a search from every cue, which can be minutes in a large, dense study.
