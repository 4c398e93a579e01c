# Notes

## Open questions about the spec
- **Does the game crash at the very moment that the sequence is complete?** The spec doesn't say. Here it limps on to the end of the session, since otherwise the last line of every crashed log would give the last step away.
- **Is the order of the steps a "part" of the sequence?** Here it is. The parts are each step, each "no X in between", and the order of each two neighboring steps.
- **Does a report have to be spelled like the hidden sequence?** Here it doesn't. It's accepted if it picks out the same sessions among all that could ever be played, since no session could disprove it.
- **Must a clean session miss the sequence in just one way to show that a part matters?** Here it needn't. The debrief picks the least ambiguous session, but it may list one for two parts, and the one for "2 and 3 swapped" may also hold an attempt in the right order that a ban spoiled. Ruling that out would change the playtests that a level and a number give.

## Rules that must always hold
1. A session crashes exactly when it contains the hidden sequence, whether it came with the case, from a test run or with a rejected report.
2. The bug never moves: the hidden sequence stays the same for the whole case, and no session that I've seen changes or disappears.
3. Every part of the hidden sequence has a clean session that has everything but that part. The one that's shown for a step doesn't have all the steps in order.
4. A right report is always accepted, and a wrong one never is.
5. A rejected report comes with a session that disproves it.
6. The counts tell the truth: they count just the sessions that contain the filter that I typed, and the lists agree with them.
7. I get the test runs that I was promised, and no more, and the tester does just what I asked.
8. An open case's screens give no hint of the hidden sequence or the coincidences, beyond what its sessions show.

## Other rules
- A ban covers only the actions strictly between its two steps. One good attempt in a session is enough, however many others were spoiled.
- A ban that lacks a step on either side is shown in parentheses, and is left out of the filter and the report.
- A report needs at least one step, and a test run at least one action. Neither has an upper limit. A long report scrolls in its dialog, with Up and Down.
- Ctrl-H erases, like Backspace. Pasted text is ignored.
- A rejection shows a session that's already in the case if one disproves the report. Otherwise the developers add a fresh one, which costs no test run.
- Test runs and fresh rebuttals join the lists and the counts. Lists show the newest session first.
- A case starts with three stars. A solved one keeps at least one, and one that's given up gets none. Test runs cost no stars, and reports are unlimited.
- A closed case shows the hidden sequence, its coincidences, and a clean session for each part. The marks in such a session count the steps that it has, in its own order, so without step 1 it's step 2 that's marked "1 of 4".
- The next case has the next number. It stays at the same level after giving up, and at legend.
- Each case starts with 24 crashed and 48 clean playtests. Hidden sequences have two to five steps and one to three bans, and at legend one action is two of the steps.
- The wording of a log line and the tester's name hold no clue to the sequence.
- Nothing is saved between runs.
