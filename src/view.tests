// These tests play the game with no terminal. The bug in the first intern case is "mSh": open the
// map, and then mount a horse with no save in between.
import ./action { Action }
import ./helpers
import ./playing {
  Player, backspace, command_keys, ctrl_h, delete, down, end, escape, home, left, marks_on, right,
  up,
}
import ./sequence { Step }
import ./story

test "the counts and the advice follow the filter as it's typed" {
  var player = Player.new()
  start = player.press("")
  expect start.contains("24 of 24")
    and start.contains("48 of 48")
    and start.contains("Find the steps")
  expect player.press("hm").contains("so something in it is wrong")
  expect player.press("xmh").contains("Every crash matches")
  fitted = player.press("{left}S")
  expect fitted.contains("24 of 24")
    and fitted.contains(" 0 of 48")
    and fitted.contains("fits every session")
  expect player.press(backspace).contains("Every crash matches")
}

test "Tab goes through the lists" {
  var player = Player.new()
  matching = player.press("mSh")
  expect matching.contains("CRASH") and not matching.contains("clean")
  left_out = player.press("\t")
  expect left_out.contains("clean") and not left_out.contains("CRASH")
  expect player.press("\t").contains("No sessions here")
  crashes = player.press("\t")
  expect crashes.contains("CRASH") and not crashes.contains("clean")
  expect player.press("\t") == matching
}

test "a long filter scrolls to its cursor" {
  var player = Player.new()
  expect player.press("h".repeat(50) + "g").contains("goose ┃")
}

test "every session opens for reading, with each action and how it ended" {
  var player = Player.new(:legend)
  _ = player.press("\r")
  for index, session in reverse copy player.app.hunt.sessions {
    page = player.press("")
    expect page.contains("Session {widgets.session_name(index)}")
    for at, action in session.actions { expect page.contains("{at + 1}  {action.name}") }
    expect page.contains("CRASH") == session.crashed
    _ = player.press(right)
  }

  expect player.app.screen == :reading(0)
}

test "the reader marks the filter's steps, and goes back to the same row" {
  var player = Player.new()
  page = player.press("mSh{down}\r")
  expect page.contains("has your steps, and it crashed")
  expect page.lines().any(line => line.contains(" map ") and line.contains("◀ 1 of 2"))
  expect page.lines().any(line => line.contains(" horse ") and line.contains("◀ 2 of 2"))
  expect player.press(escape).contains("Filter") and player.app.selected == 1
}

test "Enter does nothing in an empty list" {
  var player = Player.new()
  expect player.press("mSh\t\t\r").contains("No sessions here")
}

test "a test run starts from the filter's steps, and joins the counts" {
  var player = Player.new()
  expect player.press("mShr").contains(" map   horse ┃")
  result = player.press("\r")
  expect result.contains("Test run") and result.contains("CRASH") and result.contains("●●●○")
  expect player.press(escape).contains("25 of 25")

  expect player.press("r{left}s\r").contains("doesn't have your steps, and it ran clean")
  expect player.press(escape).contains("0 of 49")
  expect player.app.listing()[player.app.selected] == 73
}

test "a canceled or empty script costs no run, and a fifth is refused" {
  var player = Player.new()
  expect player.press("r\r").contains("Request a test run")
  expect player.press("h{escape}").contains("●●●●")
  expect player.press("rh\r\r".repeat(4) + "r").contains("○○○○")
  expect player.app.screen is :board and player.app.hunt.sessions.size == 76
}

test "the right report closes the case" {
  var player = Player.new()
  dialog = player.press("mSh!")
  expect dialog.contains("1. open the map") and dialog.contains("don't save the game")
  verdict = player.press("\r")
  expect verdict.contains("Report accepted") and verdict.contains("★★★")
}

test "a rejected report opens the session that disproves it" {
  var player = Player.new()
  too_loose = player.press("mh!\r")
  expect too_loose.contains("Report rejected. This session has your steps, yet it ran clean.")
  expect too_loose.contains("★★☆")
  too_tight = player.press("{escape}{left}Sg!\r")
  expect too_tight.contains(
    "Report rejected. This session doesn't have your steps, yet it crashed."
  )
  expect too_tight.contains("★☆☆")
}

test "a report needs a step, and can be called off" {
  var player = Player.new()
  expect not player.press("S!").contains("File this")
  expect player.press("h!g{escape}").contains("★★★")
  expect player.app.screen is :board and player.app.filter.actions() == [:horse]
}

test "giving up shows the answer, and a clean session for each part" {
  var player = Player.new(each(Level.all))
  debrief = player.press("n\r")
  expect debrief.contains("Someone else found it") and debrief.contains("☆☆☆")
  solution = player.app.solution()
  expect debrief.count("was a coincidence") == player.app.level.coincidences
  for evidence in solution.evidence {
    expect debrief.contains("{widgets.session_name(evidence.session)} clean")
    page = player.press("\r")
    expect page.contains("Session {widgets.session_name(evidence.session)}")
      and page.contains("ran clean")
    _ = player.press("{escape}{down}")
  }
}

test "only a solved case leads to a harder one" {
  var player = Player.new()
  expect player.press("mSh!\rn").contains("Case 2 · tester")
  next = player.press("n\rn")
  expect next.contains("Case 3 · tester") and next.contains("★★★") and next.contains("24 of 24")
}

test "the hardest level and the last case number still have a next case" {
  var player = Player.new(:legend, u32.max_value())
  _ = player.press("{helpers.keys_of(player.solution().steps)}!\r")
  expect player.app.hunt.status is :solved
  expect player.press("n").contains("Case 0 · legend")
}

test "quitting in the middle of a case asks first" {
  var player = Player.new()
  expect player.press("q").contains("Quit?")
  _ = player.press(escape)
  expect not player.terminal.has_quit()
  _ = player.press("q\r")
  expect player.terminal.has_quit()
}

test "the briefing fits on the screen, and leaves the filter alone" {
  var player = Player.new()
  board = player.press("mh")
  briefing = player.press("?g")
  expect briefing.contains("Goose of Destiny") and briefing.contains("show this page, quit")
  expect player.press("\r") == board
}

// The longer ones get to screens that single keys seldom reach.
const every_key: List<Text> =
  command_keys + ["m", "h", "S", "g", "q", up, delete, end, "mSh!\r", "gkow", "gko{backspace}"]

test "no keys at any size crash the game, change a session or reveal an open case" (
  choices: List<u8>,
  columns: u8,
  rows: u8,
) {
  var player = Player.new(size: (Int(columns), Int(rows)))
  for choice in choices.first_items(40) {
    before = copy player.app
    _ = player.press(every_key[choice % every_key.size])
    hunt = player.app.hunt

    // The notebook is the one place that both an open case and a closed one have.
    if player.app.screen is not :notebook | :ruled_out(_, _) {
      expect (player.app.screen is :debrief | :evidence) == (hunt.status is not :open)
    }

    if player.app.number == before.number {
      expect hunt.sessions.first_items(before.hunt.sessions.size) == before.hunt.sessions
    }
  }
}

test "keys that arrive together do what they do one at a time" (choices: List<u8>) {
  // Without q, since keys that arrive behind a quit are rightly dropped.
  keys = choices.first_items(30)
    .map(choice => every_key[choice % every_key.size])
    .filter(key => key != "q")
  var steady = Player.new(), hasty = Player.new()
  for key in keys { _ = steady.press(key) }
  _ = hasty.press(keys.join(""))
  expect hasty.app.filter == steady.app.filter and hasty.app.screen == steady.app.screen
  expect hasty.app.hunt.sessions == steady.app.hunt.sessions
  expect hasty.app.notebook == steady.app.notebook and hasty.app.keeping == steady.app.keeping
  expect hasty.app.recall == steady.app.recall
}

// Each flaw in the debrief's words, with a sequence that has all the other parts. It's written
// without the parts module, so that a slip in that one shows.
fn flaws_of(steps: [Step]) -> List<(Text, List<Step>)> {
  var flaws = List<(Text, List<Step>)>()
  for at, step in steps {
    var shorter = steps[..at] + steps[at + 1..]
    if at < shorter.size { shorter[at].without += step.without }
    flaws.push(("without step {at + 1} ({step.action.name})", shorter))
    if at == 0 { continue }

    var swapped = copy steps
    (swapped[at - 1].action, swapped[at].action) = (step.action, steps[at - 1].action)
    flaws.push(("with {at} and {at + 1} swapped", swapped))
    for banned in step.without {
      var looser = copy steps
      looser[at].without = step.without.filter(other => other != banned)
      flaws.push(("with {banned.name} between {at} and {at + 1}", looser))
    }
  }

  flaws
}

test "the debrief names every part, beside a session that has all but that part" (
  level: Level,
  number: u32,
) {
  var player = Player.new(level, number)
  rows = player.press("n\r").lines().filter_map(line => line.cut('#').1.map(row => Text(row)))
  steps = player.app.solution().steps
  expect rows.size == flaws_of(steps).size
  for (flaw, rest) in flaws_of(steps) {
    row = rows.first_where(each => each.contains(" clean {flaw} ")) else panic("no row says {flaw}")
    name = row.cut(' ').0.to_int() else panic("a row begins with its session's number")
    actions = player.app.hunt.sessions[name - 1].actions
    expect helpers.model_contains(actions, rest) and not helpers.model_contains(actions, steps)
  }
}

// The answer's numbers for the steps that a flaw leaves, in the order that it leaves them.
fn numbers_left(flaw: Str, size: Size) -> List<Int> {
  var numbers = List.filled_by(size, at => at + 1)
  numbers.retain(number => not flaw.starts_with("without step {number} "))
  for at in 1..size {
    if flaw == "with {at} and {at + 1} swapped" { numbers.swap(at - 1, at) }
  }

  numbers
}

test "a page of evidence marks all the other parts, where they happened" (
  level: Level,
  number: u32,
) {
  var player = Player.new(level, number)
  _ = player.press("n\r")
  steps = player.app.solution().steps
  flaws = flaws_of(steps)
  for _ in flaws {
    page = player.press("\r")
    (named, rest) = flaws.first_where(((flaw, _)) => page.contains("but {flaw}, this ran clean"))
      else panic("the headline names no part")

    numbers = numbers_left(named, steps.size)

    // A marked line has to be the next step, and an unmarked one mustn't break that step's ban.
    var done = 0
    for text in page.lines() {
      action = Action.from_name(text.words().get(2) else "") else continue
      if text.contains("◀") and not text.contains("◀ spoils") {
        expect action == rest[done].action and text.contains("◀ {numbers[done]} of {steps.size}")
        done += 1
      } else if 0 < done < rest.size {
        expect not rest[done].without.has(action)
      }
    }

    expect done == rest.size
    _ = player.press("{escape}{down}")
  }
}

// The action at `at` is the first that's banned after an attempt at the steps before `step`, and
// that step and all the later ones follow it.
fn spoils_an_attempt(actions: [Action], at: Size, steps: [Step], step: Size) -> Bool {
  // A stand-in for the action pins the attempt to its place.
  pin = Action.all.first_where(
    action => not steps.any(each => each.action == action or each.without.has(action))
  ) else panic("a bug leaves some action out")
  pinned = actions[..at].filter(action => action != pin) + [pin]
  steps[step].without.has(actions[at])
    and helpers.model_contains(pinned, steps[..step] + [Step { ..steps[step], action: pin }])
    and helpers.model_contains(actions[at + 1..], unbanned(steps[step..]))
}

fn unbanned(steps: [Step]) -> List<Step> { steps.map(step => Step { action: step.action }) }

fn expect_every_clean_run_explained(level: Level, number: u32) {
  var player = Player.new(level, number)
  _ = player.press("n\r")
  solution = player.app.solution()
  for evidence in solution.evidence {
    (page, session) = (player.press("\r"), player.app.hunt.sessions[evidence.session])
    spoilers = marks_on(page).filter(mark => mark.contains("spoils"))

    // The headline of a ban's evidence names that ban already.
    if helpers.model_contains(session.actions, unbanned(solution.steps))
        and evidence.part is not :ban(_, _) {
      expect spoilers.size == 1
      line = spoilers[0].cut(':').0.to_int() else panic("a mark begins with its line")
      step = spoilers[0].last_bytes(1).to_int() else panic("this mark ends with its step")
      expect spoils_an_attempt(session.actions, line - 1, solution.steps, step - 1)
      expect page.contains(
        "right order too, but the {session.actions[line - 1].name} on line {line} spoiled step {step}."
      )
    } else {
      expect not page.contains("spoil") and not page.contains("right order")
    }

    expect page.contains(story.ending(session, evidence.session)) and page.contains("Esc back")
    _ = player.press("{escape}{down}")
  }
}

test "evidence that has all the steps in order says which ban saved it, and still fits" (
  level: Level,
  number: u32,
) {
  expect_every_clean_run_explained(level, number)
}

// Generated cases seldom have such evidence, and legend has the most, and the longest sessions.
test "so does the evidence of the first cases at lead and legend" {
  expect_every_clean_run_explained(each(Level.lead, :legend), u32(each(1..=60)))
}

// The bug is "tJhGl". Session 6 trades, mounts a horse and picks a lock, and only a goose saves it.
test "the debrief doesn't blame a missing step for what a ban did" {
  var player = Player.new(:senior, 8131)
  debrief = player.press("n\r")
  expect debrief.contains("#06 clean with goose between 2 and 3")
  expect debrief.contains("clean without step 3 (lock)")
  expect not debrief.contains("#06 clean without step 3 (lock)")
}

test "a report that's taller than the screen still shows its cost and its keys" {
  var player = Player.new(:legend)
  dialog = player.press("bCDFGcBDFGdBCFGfBCDGg!")
  expect dialog.contains("costs a star") and dialog.contains("Enter yes")
}

// The keys that lead to each screen of an open case, and what it has to say however full it is.
const screens: List<(Str, List<Str>)> = [
  ("", ["Enter read", "q quit"]),
  ("?", ["Enter get to work"]),
  ("r", ["Enter run it", "Esc cancel"]),
  ("ko", ["Enter load", "Esc back"]),
  ("kow", ["Theory 1 is ruled out", "Esc back"]),
  ("r\r", ["Session #73", "Esc back"]),
  ("!", ["costs a star", "Enter yes", "Esc not yet"]),
  ("!\r", ["Report rejected", "Esc back to work"]),
  ("n", ["get no stars", "Enter yes", "Esc not yet"]),
  ("q", ["won't be saved", "Enter yes", "Esc not yet"]),
]

test "every screen shows its warning and its keys, however much was typed" {
  var player = Player.new(size: (80, each(24, 31)))
  _ = player.press("b" + "Cd".repeat(each(0..=16)))
  (keys, phrases) = each(screens)
  screen = player.press(keys)
  for phrase in phrases { expect screen.contains(phrase) }
}

test "Down reaches every line of a report or a test run, however long it is" {
  size = each(1..=40)
  (keys, label) = each(("!", ". ring the bell"), ("r\r", "  bell"))
  var player = Player.new()
  var seen = player.press("b".repeat(size) + keys)
  for _ in 0..size { seen += player.press(down) }
  for number in 1..=size { expect seen.contains(" {number}{label}") }
}

test "Down goes back to the list once the report's dialog has closed" {
  var player = Player.new()

  // The report is called off, rejected or accepted.
  _ = player.press(each("mh!{escape}", "mh!\r{escape}{home}", "mSh!\r"))
  _ = player.press(down)
  expect player.app.selected == 1
}

test "Backspace erases on a terminal that sends it as Ctrl-H" {
  var player = Player.new()
  _ = player.press("hm{ctrl_h}")
  expect player.app.filter.actions() == [:horse]
}

// Each key that terminals don't agree on, as the other tests send it and as it may also arrive.
const spellings: List<(Str, Str)> = [
  (backspace, ctrl_h),
  (up, "\x1bOA"),
  (down, "\x1bOB"),
  (right, "\x1bOC"),
  (left, "\x1bOD"),
]

test "a key does the same on every screen, however the terminal sends it" {
  (usual, other) = each(spellings)
  var one = Player.new()
  _ = one.press(
    "{down}mhg{left}" + each("", "\r", "r{left}", "!", "?", "n\r{down}", "kdkdko{down}")
  )
  var twin = copy one
  expect one.frame_after(usual).runs() == twin.frame_after(other).runs()
}

// Playtests #04 and #63 once had fish twice in a row, which gave away that it's two of the steps.
test "the playtests of legend case 2 don't favor its answer over its coincidence" {
  var player = Player.new(:legend, 2)
  expect player.app.hunt.sessions.filter(session => helpers.has_a_double(session.actions)) == []
  for filter in ["tLhPfdSf", "tLhPcdSf"] {
    board = player.press("x{filter}")
    expect board.contains("24 of 24") and board.contains(" 0 of 48")
  }

  rejection = player.press("!\r")
  expect rejection.contains("Report rejected") and rejection.contains("Session #73")
  expect player.press("{escape}xtLhPfdSf!\r").contains("Report accepted")
}

test "a script may have an action twice in a row" {
  var player = Player.new(:legend, 2)
  _ = player.press("rff\r")
  expect player.app.hunt.sessions[72].actions == [:fish, :fish]
}

// This case's bug begins and ends with a horse.
test "the diagnosis doesn't set an action against itself" {
  var player = Player.new(:legend, 3)
  expect not player.press("n\r").contains("The horse and the horse")
}
