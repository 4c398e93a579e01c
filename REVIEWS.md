# Reviews
The bug in `k` and questions 1, 8 and 9 have been fixed since, and the owner has settled the other questions as the game behaves. NOTES.md has the rules as they are today.

## 2027-01-09, at 83f1f6f
One bug, which needs an unusual filter. I saw no wrong answer and no panic.

### Bug: `k` can freeze the game for minutes
**Input.** Run `tmp/main --level senior --case 8131`, and press Enter. Type this filter of 97 pieces, which is `h` and then `BbCcDdFfGgHhJjLlMmPpSsTt` four times, and press `k` twice:

    hBbCcDdFfGgHhJjLlMmPpSsTtBbCcDdFfGgHhJjLlMmPpSsTtBbCcDdFfGgHhJjLlMmPpSsTtBbCcDdFfGgHhJjLlMmPpSsTt

**The right answer.** The second `k` says "Not kept: no session could tell this from theory 1." within a second or so. NOTES.md has `k` refuse a duplicate, a filter has no limit on its length, and other filters of 320 pieces get their answer in 20 ms or less.

**What it did.** The first `k` kept the theory at once. The second hadn't answered after five minutes, when I killed the game. Ctrl-C doesn't stop it, so the player has to kill it from outside, and loses the case and the notebook. SIGTERM does end it, and puts the terminal back.

| The filter's first | The second `k` takes |
|-|-|
| 57 pieces | 0.2 s |
| 65 | 1 s |
| 73 | 8 s |
| 81 | 65 s |
| 97 | over 300 s |

The two filters needn't be the same. With the first 81 pieces and a `b` kept, keeping those steps without their bans hadn't answered after 8 s either. Nobody needs such a filter to solve a case, but a player who runs along the action keys could type one.

### For the owner to decide
These all follow NOTES.md. Each starts in senior case 8131, and "the three" are `tJhGl`, `tDhGl` and `tJh`, kept in that order.

1. **A discard can be out of reach for the rest of the case.** Keep the three, and empty the notebook with Backspace. Keep each of `b`, `c`, `d`, `f`, `g`, `h` and `j`, and press `u` three times in the notebook. Two come back, and the third press says that the notebook is full. Discarding another theory to make room doesn't help, since `u` then brings that one back. So `tJhGl`, the right answer, is lost, though the ticket promises a way back "to the start of the case". Should a player be able to make room?
2. **A theory can come back under another number.** Keep the three, discard theory 2, keep `b` and press `u` in the notebook. `tDhGl` comes back as theory 4, and the notebook says so, but the ticket asks for "its old number". Is that acceptable?
3. **The notebook can hold one theory twice.** Keep `tJhGl`, discard it, keep it again and press `u` in the notebook. The lab takes the two for rivals, and warns "All theories agree: this run can't tell them apart", which no script can change. Should `u` skip a duplicate?
4. **Loading a theory loses a filter that wasn't kept.** Keep any theory, type `xhSm` and press `1`. Nothing brings `hSm` back. Should that have a way back too?
5. **Two long theories can look the same.** Keep `tCDJThGHLTl` and `tCDJThGHLTPl`. On 80 columns, the notebook cuts both short at the same words. In a closed case neither can be loaded, so only a wider terminal shows the rest. Should a long row wrap?

### What I tried
- **50 cases on the built game,** in a terminal of 80 by 24, with 6,000 random moves, against a separate model. The moves were typing, keeping, loading, bursts of discards and `u`, `w`, test runs, wrong and right reports, pasted text and stray keys. Every session's outcome, and the counts, tabs, notebook rows, predictions, named theories and gauges agreed.
- **Cases 0 to 9999 of all five levels,** through a throwaway caller. Every coincidence fits the playtests and is wrong, no step's evidence has all the steps in order, and the tests' detective wins every case with its first report.
- **By hand:** nine theories on each screen, resizing down to 1 by 1 while discarding and bringing back, the debrief at legend, and going on from case 4294967295.
- **The time that `k` takes,** on over 20 patterns of filter, of up to 320 pieces. Apart from the bug's, the slowest took 1.6 s, at 260 pieces.

## 2027-01-09, at 3f97bb6
A second review of the same code, which looked where the first didn't. I found no new bug. The one above is still there: the second `k` took 15 s at 73 pieces.

### For the owner to decide
None of these breaks SPEC.md or NOTES.md. They're numbered after the five above.

6. **Leaving the lab loses the script.** In senior case 8131, type `h`, press `r`, and type `xtdhlbc`. Press Esc to look at a session or the notebook, which the lab can't show, and then `r` again. The script is back to `h`. Should the lab remember one that wasn't run?
7. **A repeat costs as much as the first time, with no warning.** In senior case 8131, running `thl` twice uses two of the four test runs, though the answer can't change. Filing `h` twice costs two stars, and shows #01 both times. Should the game say that it has already answered?
8. **The evidence for an order may also have the steps in the right order.** Give up tester case 43, whose answer is `bLpj`, and open "with 1 and 2 swapped". Session #02 has bell, potion and jump in order, on lines 3, 6 and 12. The lock on line 5 spoiled that attempt, but the page doesn't say so, and a player could think that the session should have crashed. NOTES.md allows this. Of cases 1 to 2000, it happens in none at intern, 2% at tester, 4% at senior, 11% at lead and 19% at legend. Should the page name the ban?
9. **At legend, a doubled action gives away the repeated step.** A playtest has one action twice in a row in 1,182 of cases 1 to 2000, and it's always the action that is two of the steps. In case 2, `ff` in #04 and #63 favors the answer `tLhPfdSf` over the coincidence `tLhPcdSf`, though README.md says that only a test run can tell them apart. A player would have to notice the pattern over many cases. Is it a fair clue?

### What I tried
- **Session pages on the built game,** on 80 by 24, in 45 cases of all five levels. On 4,324 pages, with random filters that repeat steps and ban their own actions, the log, the marks, the spoiler and its sentence agreed with a model that tries every attempt. That includes marking the latest attempt, which isn't proved. All 342 pages of evidence in those cases marked the right actions, with the right numbers.
- **Wrong reports that fit every session,** in 30 cases, with up to 11 in a case. Each of the 101 got a fresh session that disproves it, and a right report was accepted afterwards, with needless bans where I found such a spelling.
- **750,000 more cases,** through a throwaway caller: numbers 10000 to 149999 of each level, and on to 199999 at lead. None panicked, no step's evidence has all the steps in order, and every coincidence fits the playtests. In intern cases 1 to 2000, no other filter of two steps and at most one ban fits.
- **How easily `k` freezes.** On 5,489 random and repeating filters of 20 to 100 pieces, the second `k` always answered within about 20 ms. So the bug needs a pattern like the one above.
- **A key held for a minute,** as 1,800 pieces, then run, reported and kept. Each answer took a second or less. With both a filter and a test run of that length, typing slows to 0.2 s a key.
- **The terminal:** Ctrl-Z with a resize before `fg`, closing it, SIGHUP, SIGINT and SIGQUIT, piped output, NO_COLOR, three other values of TERM, 60 by 16, shrinking from 250 by 70, bytes that aren't UTF-8, Esc with a capital right behind it, keys typed under a dialog, and bad options.
