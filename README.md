# Steps to Reproduce

This is a terminal game about finding a bug. An imaginary adventure game crashes for some testers and never for others, and one hidden sequence of actions is to blame. You search the testers' sessions for that sequence, use a few test runs to rule out coincidences, and file the steps as a bug report. It's a puzzle in reasoning from evidence, and you don't need to be a programmer to play.

## Starting the game
You need Stet to build it, and a terminal of 80 by 24 or more to play it.

    stet build                         # writes tmp/main
    tmp/main                           # starts a random case, at the easiest level
    tmp/main --level lead --case 77    # the same level and number always give the same case

The levels are intern, tester, senior, lead and legend, and solving a case moves you up one.

## How to play
Each case starts with 72 recorded sessions, or *playtests*, of which 24 crashed and 48 ran clean. You type a *filter*, and the game counts the sessions that match it. A small letter adds an action as a *step*, and a capital *bans* that action between the steps on either side. So `hSm` means "mount a horse, and later open the map, with no save in between". Steps and bans are both called *pieces*.

You want a filter that matches every crash and no clean session. From the second level on, more than one filter does, because of coincidences in the way that the testers played. You can keep up to nine of these rivals in a notebook, as *theories*. To tell them apart, you write a script in the lab, and a tester plays exactly those actions. A case allows four of these test runs.

When you're sure, you file the filter as your report. A wrong report comes back with a session that disproves it, and you can try again as often as you like. You start with three stars and lose one for each rejection, though a solved case always keeps one. Giving up shows the answer, and earns none.

### One case, from start to finish
1. Run `stet build`, and then `tmp/main --level senior --case 8131`. Read the briefing, and press Enter.
2. Type `h`. All 24 crashes have someone mounting a horse, but so do 38 clean sessions.
3. Press `x` to clear the filter, and type `thl`, which is trade, then horse, then lock. Every crash still matches, and only 10 clean sessions do. Perhaps something between the steps saved those.
4. Type `xtDhGl`, which also bans diving before the horse and the goose after it. Now no clean session matches. Press `k` to keep this as theory 1.
5. Type `xtJhGl`, which bans jumping in place of diving. This fits every session too, so one of the two bans may be a coincidence. Press `k` to keep it as theory 2.
6. Press `r` to open the lab. Type `xtdhl`, to clear the script and write one with a dive and no jump. Theory 1 predicts a clean run, and theory 2 predicts a crash.
7. Press Enter to run it. The game crashes, and the page says "This rules out theory 1." The dive was the coincidence. Press Esc to go back.
8. The filter is still `tJhGl`. Press `!` and then Enter to file it. The report is accepted with three stars, and a debrief shows why each part of the answer matters. Press `n` for the next case, or `q` to quit.

### The keys
| Key | What it does |
|-|-|
| `b c d f g h j l m p s t` | Adds that action to the filter as a step. The screen lists the actions. |
| The same, in capitals | Bans that action between the steps on either side. |
| Left, Right, Backspace, Delete, `x` | These edit the filter, and `x` clears it. |
| Up, Down, Enter | These choose a session and open it. Its page marks how far it gets with your steps, and what stopped it. |
| Tab | Switches between the matching, left out, unexplained and crashed sessions. The unexplained ones contradict your filter. |
| `k` | Keeps the filter as a theory. |
| `1` to `9` | Loads the theory that has that number. |
| `o` | Opens the notebook, from the board or the debrief. There `w` shows the session that rules a theory out, Enter loads the theory, Backspace or Delete discards it, and Esc leaves. |
| `u` | In the notebook, brings back the theory that you discarded last. If the notebook is full, discard one and press `u` again. |
| `r` | Opens the lab, to write a test run. |
| `!` | Files the filter as your report. |
| `n`, `?`, `q` | These give up the case, show the briefing and quit. |

A theory can have at most 40 pieces, but a filter, a script or a report can have any number. Every key slows down once both the filter and the test runs have thousands of pieces.

## How sure it is
Stet proves some of the game's rules for every level, every case number, and filters and sessions of any length. The other rules are only tested, which means that they were tried on examples. `stet prove` checks the proofs, `stet prove --list-claims` says exactly what they cover, and `stet test --scripts` runs the tests.

| About | What is proved | What is only tested |
|-|-|-|
| The bug | A session crashes exactly when it contains the hidden sequence. No key changes an open case's sequence, or a session that you've seen. | A level and a number always give the same case. |
| A new case | It has 24 crashed and 48 clean sessions, and no playtest has an action twice in a row. | Its sequence suits the level, and its coincidences fit every playtest. |
| The evidence | Each step, each ban and the order of each two neighboring steps has a clean session with everything but that. (A first or last step takes the ban beside it along.) | The debrief picks the clearest such session, and marks the right lines as steps. |
| Browsing | The counts and the lists have just the sessions that belong in them. A page marks an attempt that gets furthest with your steps. | It marks the latest such attempt, and the advice below the counts is right. |
| Reports | A report is accepted exactly when no possible session could tell it from the hidden sequence. A rejection opens a session that disproves it. | Judging a long report is quick. |
| Test runs and stars | You get four test runs, and each plays just your script. Only a rejection or giving up costs stars. | |
| Theories | A theory is ruled out exactly when a session contradicts it, and predicts a crash exactly when the script contains it. | `k` answers within a second, on the slowest notebooks that we could find. |
| The notebook | A theory stays as it is until you discard it or start the next case. One that's brought back has the same pieces, and replaces no other. | Every discard can be got back, and the right theory is loaded. |
| Fairness | An open case won't give its answer to a screen, or call a theory right or wrong. | Nothing else on a screen gives a hint. A simple program that sees only what you see wins the first 40 cases of each level. |

The proofs are about what a screen is given to show, and about single actions such as filing a report. How a screen is drawn is only tested, and so is that each key does its own job and never makes the game panic. For that, the tests play generated moves and compare the screens with a plain model of the game.

The game checks as it runs that a test run, a report or giving up is only asked of a case that allows it, and that only a closed case is debriefed. If one of those checks failed, the key would be undone. Stet's own libraries are taken on trust, including the one that reads the keys and draws on the terminal.

## The code
NOTES.md lists the rules that a change has to keep. These are the modules in src/.

| Modules | What they have |
|-|-|
| action, sequence, parts | The actions, what it means for a session to contain a sequence, and the parts of one |
| attempt, marks | How far a session gets with a sequence, and what its page marks |
| report_search | The search that tells a report from the bug |
| theory_search, progress_bits | The search that tells one theory from another |
| mystery, noise, story | Inventing a bug and its playtests, and their words |
| case, browse, notebook, draft | The rules of a case, the counts and lists, the theories, and the line editor |
| main, app, view | The command line, the interface's state, and the choice of screen |
| board, reader, theories, lab, dialogs, debrief, help, widgets | The screens and their keys, and the pieces that they share |
| sequence_proof, theory_search_proof, mystery_proof | Why matching and comparing theories are right, and why every case has its near misses |

A module's tests are beside it, in a .tests file of the same name. The other .tests files span several modules. The scripts in test/ type into the built program.

| Tests | What they have |
|-|-|
| helpers, playing | Shorthand for sequences and keys, and a player that needs no terminal |
| model, agreement | The plain model of the game, and the tests that compare the screens with it |
| keys, layout | How keys behave on every screen, and what has to fit on one |
| hints, fairness | That a case gives nothing away, and can still be won |
| walkthrough | The case that's played above |
