# Notes

## Open questions
- **What is a control word matched to?** No word may repeat, so a control can't share a related pair's target. Here it's the prime of an unrelated pair that has a target of its own, and it matches the prime of one of the list's related pairs.
- **May a word that's in no upload be a control?** It has no path to anything, but only because nobody measured it. Here it's never used.
- **Does a shorter path back spoil an indirect pair?** Here it does: the distance is counted from prime to target, and the way back may not be shorter.
- **Are two words related if they only share a cue or a response?** Here they aren't: a path follows every link from cue to response.
- **Does a shortfall have to mean that no full list exists?** Here it doesn't. Deciding that is NP-hard, so another seed may find more.
- **Are studies private?** Here everyone at the institute may read any study, change its data and draft its lists.

## Rules that must always hold
1. A control word has no path to its target within the study's depth, in either direction, and it matches a related prime of its list in length and frequency.
2. A related pair has exactly the stated shortest distance, and the path that the lead receives is a real one of that length.
3. No word repeats within a list.
4. No word of a trial is related to a word of the next trial.
5. Every pair that was asked for is either in the list or reported as missing. The criteria are never loosened to fill a list.
6. Only a study's lead freezes a list, and only if it keeps rules 1 to 4 on the study's data at that moment. After that it never changes.
7. An upload counts once and in full, or not at all.
