# Steps to Reproduce

A terminal game about finding a bug. An imaginary adventure game crashes for some testers and never for others, and one hidden sequence of actions is to blame. You filter their sessions by what happened in what order, spend a few test runs on ruling out coincidences, and file the steps as a bug report.

    stet build                         # writes tmp/main
    tmp/main                           # a random case, at the easiest level
    tmp/main --level lead --case 77    # the same level and number always give the same case

It needs a terminal of 80 by 24 or more. The levels are intern, tester, senior, lead and legend, and solving a case moves you up one.

## Playing
Type `hSm` for "mount a horse, and later open the map, with no save in between". You want a filter that matches every crash and no clean session. From the second level on, more than one filter does, and only a fresh test run can tell you which is the cause.

| Key | What it does |
|-|-|
| `b c d f g h j l m p s t` | Adds that action to the filter as a step |
| The same, in capitals | Bans that action between the steps on either side |
| Left, Right, Backspace, Delete, `x` | Edit the filter. `x` clears it |
| Up, Down, Enter | Choose a session and read it |
| Tab | Switches between the matching, left out, unexplained and crashed sessions |
| `k`, `1` to `9` | Keep the filter as a theory, or load the theory that has that number |
| `o` | Opens the notebook, from the board or the debrief. There `w` shows the session that rules a theory out, Enter loads it, Backspace or Delete discards it, and Esc leaves |
| `u` | In the notebook, brings back the theory that you discarded last. Press it again for the one before. If its number has been taken since, it gets a free one |
| `r` | Requests a test run, from a script that you write. A case has four |
| `!` | Files the filter as your report. A rejection costs a star |
| `n`, `?`, `q` | Give up the case, show the briefing, quit |

Keep the rivals in the notebook, which holds nine. As you write a script, the lab shows what each one that still fits predicts, so you can pick a run that tells them apart. A session that lacks your steps is marked as far as it gets, with what stopped it.

## How sure it is
The proofs cover every level and case number, and filters, scripts and sessions of any length. They stop at the values that are handed to the code that draws. `stet prove --list-claims` lists them.

| About | Proved | Only tested |
|-|-|-|
| Crashes | A session is marked as crashed exactly when it contains the hidden sequence | That the screen says CRASH for just those |
| The bug never moves | No key changes an open case's hidden sequence, changes or removes one of its sessions, or swaps it for another case. A closed case never reopens | |
| Making a case | It always finishes, without a panic, with 24 crashed and 48 clean sessions | That a level and a number keep giving the same case, that the sequence is as large as the level says, and that planted coincidences fit every playtest |
| Every part matters | Every step, every ban and the order of each two neighboring steps has a clean session with everything but that part, where a first or last step takes the ban beside it away too. The debrief's evidence has all of those parts and no others, and the page that it opens for one is such a session. For a step, it's one that really lacks a step and doesn't just break a ban, if the playtests have any | That they always do have one, the words and session numbers in the debrief's list, the marks on that page, and that the least ambiguous session is chosen |
| Typing | Adding or erasing a piece changes just the one at the cursor, and moving the cursor changes none. A piece is added only for its own key. The filter has the steps in the line, in order, each with just the bans between it and the step before | That every key does its edit, and how the line is drawn |
| Counts | The two bars are given the numbers of crashed and of clean sessions that contain the filter in the line above them | The digits and cells in the bars, and the advice below them |
| Lists | Each list has just the sessions that belong on it, once each and newest first, and its size agrees with the counts. A row is only drawn for a session that belongs on the chosen list. | The numbers on the tabs, that every row is drawn and in order, and the marks in a row |
| Marks | A session's page is given a real attempt at the filter or the theory, and no attempt has more steps. It's given a spoiler exactly when the next step's action follows such an attempt, and that's the first banned action after the one that's marked | How the marks are drawn and numbered, the page's words, and that the latest attempt is chosen |
| Keeping theories | Keeping is refused exactly when there's no step, no possible session could tell the steps from a kept theory, or nine are kept, for the first of those reasons. Otherwise they take the lowest free number. No key changes a theory or its number, except by discarding the chosen one with Backspace or Delete, or starting the next case, whose notebook is empty. No key on the board or in the notebook changes the case, so none costs a star or a test run | That `k` keeps the filter, that a digit or Enter loads the right theory, the words of the answer, and that comparing two theories ends, and how soon |
| Bringing one back | A discard is remembered once, with its number and steps, and nothing but bringing it back or the next case removes it. Only `u` in an open case's notebook brings one back. That takes the latest discard, with just its steps and bans, uses it up and chooses its row. It gets its old number exactly when that's free, and never replaces or moves a kept theory. It's refused exactly when there's no discard or nine are kept, and then the notebook doesn't change. The filter, the sessions, the stars and the test runs stay as they are. A new case has no discards | That `u` asks for it, which number it gets if its own is taken, the words of the answer and how long they show, and that the keys fit |
| The notebook | A theory's row is given its own counts and the first session that contradicts it, or none if no session does. A page that `w` opens is that session. Once the case is closed, a theory is called right exactly when its report would be accepted, and the notebook changes neither the theories nor the filter | That every theory is listed, the words in its row, that `w` opens the page, and which theories a fresh session's page names |
| Predictions | The lab's predictions are for the filter, if it has a step, and for just the theories that fit. Each is a crash exactly when the script contains its steps | That each is drawn, and that the warning shows when it should |
| Reports | The report that's shown and filed is the filter. Judging it always ends. It's accepted exactly when no possible session could tell it from the hidden sequence. A rejection opens a session that has its steps and ran clean, or lacks them and crashed, and that's one you already had if any will do | That the dialog draws all of it, that `!` and Enter file it, and how long judging takes |
| Test runs | An open case allows one exactly when fewer than four have been run, and nothing else uses one up. Running a script that isn't empty always adds a session of just its actions, and opens it | That `r` and Enter ask for it, and the gauge |
| Stars | There are three, less one for each rejection down to one, and none after giving up | The gauge |
| No hints | The debrief is only shown when the case is closed, and nothing else is then but the notebook and its pages. While it's open, the case refuses to give its answer or to call a theory right or wrong, and its stars and test runs follow from what you've seen. No screen invents the case again, or tries a report, a test run or giving up without it counting | That nothing else on a screen gives a hint. The same keys are typed in two cases that have the same sessions and different secrets, and the screens have to match, colors included |

The screens are tested against a plain model of the game, on generated moves (src/board.tests). That no key makes a screen panic is only tested too. So is fairness: a simple detective that sees only what you see wins the first 40 cases of each level with its first report.

**Checked at run time:** that a test run, a report or giving up is only asked of a case that allows it, and that only a closed case is debriefed. If one of those failed, the key would be undone.

**Taken on trust:** the claims of Stet's own libraries, and that term_ui delivers each key and draws what it's given.

## The code
| In src/ | What it has |
|-|-|
| action, sequence, attempt, parts | Actions, matching, how far a session gets, and the parts of a sequence |
| compare, implication | Telling a report from the bug, and one theory from another |
| mystery, noise, story | Inventing a bug and its playtests, and their words |
| case, browse, notebook, draft, app | The rules of a case, the counts and lists, the theories, the line editor, and the interface's state |
| view, board, reader, theories, lab, dialogs, debrief, help, widgets | The screens and their keys |
| sequence_proof, implication_proof, mystery_proof | Why matching and comparing theories are right, and why every case has its near misses |
