# Notes

## Open questions about the spec
- **Does the game crash at the very moment that the sequence is complete?** The spec doesn't say. Here it limps on to the end of the session, since otherwise the last line of every crashed log would give the last step away.
- **Is the order of the steps a "part" of the sequence?** Here it is. The parts are each step, each "no X in between", and the order of each two neighboring steps.
- **Does a report have to be spelled like the hidden sequence?** Here it doesn't. It's accepted if it picks out the same sessions among all that could ever be played, since no session could disprove it.

## Rules that must always hold
1. A session crashes exactly when it contains the hidden sequence, whether it came with the case, from a test run or with a rejected report.
2. The bug never moves: the hidden sequence stays the same for the whole case, and no session that I've seen changes or disappears.
3. Every part of the hidden sequence has a clean session that has everything but that part.
4. A right report is always accepted, and a wrong one never is.
5. A rejected report comes with a session that disproves it.
6. The counts tell the truth: they count just the sessions that contain my filter.
7. I get the test runs that I was promised, and no more, and the tester does just what I asked.
