# Steps to Reproduce

A terminal game about finding a bug. An imaginary adventure game crashes for some testers and never for others, and one hidden sequence of actions is to blame. You filter their sessions by what happened in what order, spend a few test runs on ruling out coincidences, and file the steps as a bug report.

    stet build                         # writes tmp/main
    tmp/main                           # a random case, at the easiest level
    tmp/main --level lead --case 77    # the same level and number always give the same case

It needs a terminal of 80 by 24 or more. The levels are intern, tester, senior, lead and legend, and solving a case moves you up one.

## Playing
Type `hSm` for "mount a horse, and later open the map, with no save in between". You want a filter that matches every crash and no clean session. From the second level on, more than one filter does, and only a fresh test run can tell you which is the cause.

| Key | What it does |
|-|-|
| `b c d f g h j l m p s t` | Adds that action to the filter as a step |
| The same, in capitals | Bans that action between the steps on either side |
| Left, Right, Backspace, Delete, `x` | Edit the filter. `x` clears it |
| Up, Down, Enter | Choose a session and read it |
| Tab | Switches between the matching, left out, unexplained and crashed sessions |
| `k`, `1` to `9` | Keep the filter as a theory, or load the theory that has that number |
| `o` | Opens the notebook, from the board or the debrief. There `w` shows the session that rules a theory out, Enter loads it, Backspace or Delete discards it, and Esc leaves |
| `u` | In the notebook, brings back the theory that you discarded last. Press it again for the one before. If its number has been taken since, it gets a free one. If the notebook is full, discard one and press `u` again, and the one that made room waits behind all the other discards |
| `r` | Requests a test run, from a script that you write. A case has four |
| `!` | Files the filter as your report. A rejection costs a star |
| `n`, `?`, `q` | Give up the case, show the briefing, quit |

Keep the rivals in the notebook, which holds nine. A theory can have at most 40 steps and bans, but a filter, a script or a report can have any number. As you write a script, the lab shows what each one that still fits predicts, so you can pick a run that tells them apart. A session that lacks your steps is marked as far as it gets, with what stopped it.

## How sure it is
The proofs cover every level and case number, and filters, scripts and sessions of any length. `stet prove --list-claims` lists them. Two gaps apply to the whole table:

- **Drawing.** The proofs are about the values that a screen is given. Its words, digits, marks and layout are only tested, and so is that it draws every row.
- **Keys.** Most proofs are about one action, such as discarding a theory or filing a report. That a key does its own action, once, and nothing more is only tested, except where a rule says "no key" or "only".

A *piece* is a step or a ban. Two sequences *mean the same* if no possible session could tell them apart. A session *contradicts* a theory or a report if it has its steps and ran clean, or lacks them and crashed.

| About | Proved | Only tested |
|-|-|-|
| Crashes | A session counts as crashed exactly when it contains the hidden sequence | |
| The bug never moves | While a case is open, no key changes its hidden sequence, changes or removes a session, or swaps it for another case. A closed case never reopens | |
| Making a case | It always finishes, without a panic, with 24 crashed and 48 clean sessions. No playtest has the same action twice in a row | That a level and a number keep giving the same case, that the sequence is as large as the level says, and that the coincidences fit every playtest |
| The next case | A newly made case has an empty notebook, and nothing to bring back | That `n` moves on to the right case, and carries no theory or discard over |
| Every part matters | The parts are each step, each ban, and the order of each two neighboring steps. Each has a clean session with everything but that part. (Without a first or last step, the ban beside it goes too.) The debrief lists just those parts, and opens such a session for each. For a step, it picks one that really lacks a step, and doesn't just break a ban, if there is one. An order's page marks a banned action exactly when its session has all the steps in the right order too, and that action spoiled such an attempt | That a step always has such a session, which lines are marked as steps, and that the least ambiguous session is picked |
| Typing | Adding or erasing a piece changes just the one at the cursor, and moving the cursor changes none. A piece is typed only by its own key. The filter has the line's steps, in order, with just the bans between them | |
| Counts | The two bars count just the crashed and the clean sessions that contain the filter | The advice below them |
| Lists | Each list has just the sessions that belong on it, once each and newest first. Its size agrees with the counts | The numbers on the tabs, and which actions a row marks |
| Marks | A session's page marks an attempt that gets furthest through the filter or the theory. If a ban stopped the next step, it marks the first banned action after that attempt, and otherwise none | That it's the latest such attempt |
| Keeping a theory | It's refused exactly when there's no step, there are over 40 pieces, a kept theory means the same, or nine are kept, for the first of those reasons. Otherwise it takes the lowest free number | That `k` keeps the filter, and that it answers within a second, which is timed on the slowest notebooks that a long search found (test/keeping.stet) |
| Kept theories | No key changes a kept theory or its number, except Backspace or Delete in the notebook, or starting the next case. Discarding removes just the chosen theory, and remembers it once, with its number and steps. It goes to the front of the line of discards, except that the first after `u` was refused for want of room, in the same visit to the notebook, goes to the back | That a digit or Enter loads the right theory |
| Bringing one back | Only `u` in an open case's notebook brings one back. It's the one at the front of the line, with just its steps and bans, and it comes back once, with its row chosen. It gets its old number if that's free, and never replaces or moves a kept theory. It's refused exactly when there's no discard or nine are kept, and then the notebook doesn't change. Bringing it back leaves the filter alone | Which number it gets if its own is taken, and that pressing `u` and making room reaches every discard |
| The notebook | Each theory has its own counts, and is ruled out by the first session that contradicts it, if any does. That's the session that `w` opens. In a closed case, a theory is called right exactly when its report would be accepted, and no key in the notebook changes the theories or the filter | Which theories a fresh session's page names |
| The notebook is free | No key on the board or in the notebook costs a star or a test run, or changes a session | |
| Predictions | The lab predicts for the filter, if it has a step, and for just the theories that fit. Each predicts a crash exactly when the script contains its steps | That the warning shows when it should |
| Reports | The report that's shown and filed is the filter. Judging it always ends, and accepts it exactly when it means the same as the hidden sequence. A rejection opens a session that contradicts it, and that's one you already had if any will do | How long judging takes |
| Test runs | An open case allows four, and nothing else uses one up. Running a script that isn't empty adds a session of just its actions, and opens it | |
| Stars | There are three, less one for each rejection down to one, and none after giving up | |
| No hints | The debrief is only shown once the case is closed. Until then, the case won't give its answer or call a theory right or wrong, and its stars and test runs follow from what you've seen. No screen peeks by making the case again, or by secretly trying a report, a test run or giving up | That nothing else on a screen gives a hint. The same keys are typed in two cases with the same sessions and different secrets, and the screens have to match, colors included |

The screens are tested against a plain model of the game, on generated moves (src/board.tests). That no key makes a screen panic is only tested too. So is fairness: a simple detective that sees only what you see wins the first 40 cases of each level with its first report.

**Checked at run time:** that a test run, a report or giving up is only asked of a case that allows it, and that only a closed case is debriefed. If one of those failed, the key would be undone.

**Taken on trust:** the claims of Stet's own libraries, and that term_ui delivers each key and draws what it's given.

## The code
| In src/ | What it has |
|-|-|
| action, sequence, attempt, parts, marks | Actions, matching, how far a session gets, the parts of a sequence, and what a page marks |
| report_search, theory_search, progress_bits | Telling a report from the bug, and one theory from another |
| mystery, noise, story | Inventing a bug and its playtests, and their words |
| case, browse, notebook, draft, app | The rules of a case, the counts and lists, the theories, the line editor, and the interface's state |
| view, board, reader, theories, lab, dialogs, debrief, help, widgets | The screens and their keys |
| sequence_proof, theory_search_proof, mystery_proof | Why matching and comparing theories are right, and why every case has its near misses |
