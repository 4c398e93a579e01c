# Notes

## Rules that must always hold
1. A session crashes exactly when it contains the hidden sequence, whether it came with the case, from a test run or with a rejected report.
2. The bug never moves: the hidden sequence stays the same for the whole case, and no session that I've seen changes or disappears.
3. Every part of the hidden sequence has a clean session that has everything but that part. The one that's shown for a step doesn't have all the steps in order.
4. A right report is always accepted. A wrong one is always rejected, with a session that disproves it.
5. What I'm told of a filter or a theory is true. The counts and the lists have just the sessions that belong in them. A theory is ruled out exactly when a session of the case contradicts it, and predicts a crash exactly when the script contains it.
6. I get the test runs that I was promised, and no more, and the tester does just what I asked.
7. No screen of an open case hints at the hidden sequence or the coincidences, beyond what its sessions show. That includes the notebook, which is also free: it costs no star or test run and changes no session, and bringing a theory back leaves the filter alone.
8. No theory is lost before the next case starts. It keeps its steps and its number until I discard it. While the case is open I can get it back, with just the steps and bans that it had, once for each discard.
9. `k` answers within a second, whatever the filter and the notebook hold.
10. No playtest has the same action twice in a row, and every coincidence fits all the playtests.

## Other rules
### Cases
- Hidden sequences have two to five steps and one to three bans. At legend one action is two of the steps, and it may be commoner in the playtests than the others.
- The game limps on to the end of a session before it crashes, so the last line of a log doesn't give the last step away. The wording of a log line and the tester's name hold no clue either.
- The next case has the next number. It stays at the same level after giving up, and at legend.
- Nothing is saved between runs.

### Filters, test runs and reports
- A ban covers only the actions strictly between its two steps. One good attempt in a session is enough, however many others were spoiled.
- A ban that lacks a step on either side is shown in parentheses, and is left out of the filter and the report.
- Ctrl-H erases, like Backspace. Pasted text is ignored.
- A report needs at least one step, and a test run at least one action. A long report scrolls in its dialog, with Up and Down.
- Leaving the lab drops the script. A repeated test run or report costs what the first did.
- A report needn't be spelled like the hidden sequence. It's accepted if it picks out the same sessions among all that could ever be played.
- A rejection shows a session that's already in the case if one disproves the report. Otherwise the developers add a fresh one, which costs no test run.
- Test runs and fresh rebuttals join the lists and the counts. Lists show the newest session first.

### A session's page
- The page of a session that lacks the steps marks the longest opening part of them that it has, bans included. If the next step's action follows such an attempt, it marks the latest of those attempts and the first banned action after it, and says which step that spoiled. Otherwise it marks the latest attempt and says that the next step never follows, or that step 1 never comes. A row in a list marks only a whole match.
- The page of a test run or a fresh rebuttal names the theories that fitted until then and no longer do, but only when it first opens.

### The notebook
- A theory is the filter, less any ban in parentheses or repeated between the same two steps, under the lowest free number from 1 to 9. Keeping one is refused, for the first reason that applies, if the filter has no step, if the theory would have over 40 pieces, if no possible session could tell it from a kept theory, or if nine are kept.
- Loading a theory replaces the filter for good, with the cursor at the end. A free number does nothing.
- The notebook opens on its first theory. A theory is ruled out by the lowest-numbered session that contradicts it. Discarding one doesn't ask first.
- Discards wait in a line. In an open case's notebook, even an empty one, `u` brings back the one at the front, and chooses its row. If there's none, or nine theories are kept, it says so and changes no theory.
- A discard goes to the front of the line. But once `u` has been refused for want of room, the first discard before leaving the notebook goes to the back. Esc and Enter leave the notebook, and `w` doesn't.
- A theory comes back under its old number. If that's taken, it gets the lowest free number that no other discarded theory is waiting for, or failing that the lowest free one. It comes back even if one that means the same has been kept since. It's then like any other, and is judged by the sessions that came while it was gone too. Until then it isn't listed, loaded or named anywhere.
- The answer to `k` or `u` shows until the next key.
- The lab shows what the filter, if it has a step, and each theory that still fits predict for the script. If two or more theories fit and they all agree, it warns, whatever the filter predicts, and still allows the run. It spells each one as it's typed, as in `tJhGl`.
- Nine theories fit on 80 by 24, in the lab, and in the notebook with the answer to `u` and the keys. One of over eight pieces may be cut short on screen.

### A closed case
- It shows the hidden sequence, its coincidences, and a clean session for each part. The marks in such a session are numbered as the answer numbers its steps, so without step 1 the first mark reads "2 of 5".
- A clean session may miss the sequence in more than one way, and still show that a part matters. The debrief picks the least ambiguous, but it may list one for two parts, and the one for "2 and 3 swapped" may also hold an attempt in the right order that a ban spoiled. Its page then says so, and marks the ban that spoiled the one of those attempts that got furthest, as well as the swapped steps.
- The notebook also calls each theory right or wrong, as its report would have been. None can be loaded, discarded or brought back, so its key bar leaves those keys out. The next case starts with an empty one, and nothing to bring back.
