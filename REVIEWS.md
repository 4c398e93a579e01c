# Reviews

## 2027-01-09, at 83f1f6f
One bug, which needs an unusual filter. I saw no wrong answer and no panic.

### Bug: `k` can freeze the game for minutes
**Input.** Run `tmp/main --level senior --case 8131`, and press Enter. Type this filter of 97 pieces, which is `h` and then `BbCcDdFfGgHhJjLlMmPpSsTt` four times, and press `k` twice:

    hBbCcDdFfGgHhJjLlMmPpSsTtBbCcDdFfGgHhJjLlMmPpSsTtBbCcDdFfGgHhJjLlMmPpSsTtBbCcDdFfGgHhJjLlMmPpSsTt

**The right answer.** The second `k` says "Not kept: no session could tell this from theory 1." within a second or so. NOTES.md has `k` refuse a duplicate, a filter has no limit on its length, and other filters of 320 pieces get their answer in 20 ms or less.

**What it did.** The first `k` kept the theory at once. The second hadn't answered after five minutes, when I killed the game. Ctrl-C doesn't stop it, so the player has to kill it from outside, and loses the case and the notebook. SIGTERM does end it, and puts the terminal back.

| The filter's first | The second `k` takes |
|-|-|
| 57 pieces | 0.2 s |
| 65 | 1 s |
| 73 | 8 s |
| 81 | 65 s |
| 97 | over 300 s |

The two filters needn't be the same. With the first 81 pieces and a `b` kept, keeping those steps without their bans hadn't answered after 8 s either. Nobody needs such a filter to solve a case, but a player who runs along the action keys could type one.

### For the owner to decide
These all follow NOTES.md. Each starts in senior case 8131, and "the three" are `tJhGl`, `tDhGl` and `tJh`, kept in that order.

1. **A discard can be out of reach for the rest of the case.** Keep the three, and empty the notebook with Backspace. Keep each of `b`, `c`, `d`, `f`, `g`, `h` and `j`, and press `u` three times in the notebook. Two come back, and the third press says that the notebook is full. Discarding another theory to make room doesn't help, since `u` then brings that one back. So `tJhGl`, the right answer, is lost, though the ticket promises a way back "to the start of the case". Should a player be able to make room?
2. **A theory can come back under another number.** Keep the three, discard theory 2, keep `b` and press `u` in the notebook. `tDhGl` comes back as theory 4, and the notebook says so, but the ticket asks for "its old number". Is that acceptable?
3. **The notebook can hold one theory twice.** Keep `tJhGl`, discard it, keep it again and press `u` in the notebook. The lab takes the two for rivals, and warns "All theories agree: this run can't tell them apart", which no script can change. Should `u` skip a duplicate?
4. **Loading a theory loses a filter that wasn't kept.** Keep any theory, type `xhSm` and press `1`. Nothing brings `hSm` back. Should that have a way back too?
5. **Two long theories can look the same.** Keep `tCDJThGHLTl` and `tCDJThGHLTPl`. On 80 columns, the notebook cuts both short at the same words. In a closed case neither can be loaded, so only a wider terminal shows the rest. Should a long row wrap?

### What I tried
- **50 cases on the built game,** in a terminal of 80 by 24, with 6,000 random moves, against a separate model. The moves were typing, keeping, loading, bursts of discards and `u`, `w`, test runs, wrong and right reports, pasted text and stray keys. Every session's outcome, and the counts, tabs, notebook rows, predictions, named theories and gauges agreed.
- **Cases 0 to 9999 of all five levels,** through a throwaway caller. Every coincidence fits the playtests and is wrong, no step's evidence has all the steps in order, and the tests' detective wins every case with its first report.
- **By hand:** nine theories on each screen, resizing down to 1 by 1 while discarding and bringing back, the debrief at legend, and going on from case 4294967295.
- **The time that `k` takes,** on over 20 patterns of filter, of up to 320 pieces. Apart from the bug's, the slowest took 1.6 s, at 260 pieces.
