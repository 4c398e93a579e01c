# Steps to Reproduce

A terminal game about finding a bug. An imaginary adventure game crashes for some testers and never for others, and one hidden sequence of actions is to blame. You filter their sessions by what happened in what order, spend a few test runs on ruling out coincidences, and file the steps as a bug report.

    stet build                         # writes tmp/main
    tmp/main                           # a random case, at the easiest level
    tmp/main --level lead --case 77    # the same level and number always give the same case

It needs a terminal of 80 by 24 or more. The levels are intern, tester, senior, lead and legend, and solving a case moves you up one.

## Playing
Type `hSm` for "mount a horse, and later open the map, with no save in between". You want a filter that matches every crash and no clean session. From the second level on, more than one filter does, and only a fresh test run can tell you which is the cause.

| Key | What it does |
|-|-|
| `b c d f g h j l m p s t` | Adds that action to the filter as a step |
| The same, in capitals | Bans that action between the steps on either side |
| Left, Right, Backspace, Delete, `x` | Edit the filter. `x` clears it |
| Up, Down, Enter | Choose a session and read it |
| Tab | Switches between the matching, left out, unexplained and crashed sessions |
| `r` | Requests a test run, from a script that you write. A case has four |
| `!` | Files the filter as your report. A rejection costs a star |
| `n`, `?`, `q` | Give up the case, show the briefing, quit |

## How sure it is
**Proved,** for every sequence and every session of any length (src/case.stet, src/browse.stet):
- A session is marked as crashed exactly when it contains the hidden sequence.
- The hidden sequence never changes during a case, and no session is changed or removed.
- A report is accepted exactly when no possible session could tell it from the hidden sequence.
- A rejected report comes with a session that either has its steps and ran clean, or lacks them and crashed.
- The counts are the numbers of crashed and of clean sessions that contain the filter.
- A test run plays exactly its script. A case has at most four, and nothing else uses one up.

**Checked each time a case is made:** every step, every ban and the order of each two neighboring steps has a clean session with everything but that part. The program would stop sooner than deal a case without one. That it never has to, and how a sequence is split into parts, are only tested.

**Only tested:** turning keys into a filter or a script, all that's drawn (including the lists and the marks on matched steps), the stars, and that planted coincidences fit every playtest. So is fairness: a simple detective that sees only what you see wins the first 40 cases of each level with its first report.

## The code
| In src/ | What it has |
|-|-|
| action, sequence, parts, compare | Actions, matching, the parts of a sequence, and telling two sequences apart |
| mystery, noise, story | Inventing a bug and its playtests, and their words |
| case, browse, draft, app | The rules of a case, the counts and lists, the line editor, and the interface's state |
| view, board, reader, lab, dialogs, debrief, help, widgets | The screens and their keys |
