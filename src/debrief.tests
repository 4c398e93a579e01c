import ./action { Action }
import ./helpers { keys_of, model_contains, model_unbanned }
import ./mystery { Level }
import ./playing { Player, down, escape, marks_on }

// The debrief's list of evidence. Each row begins with its session's number.
fn evidence_rows(screen: Str) -> List<Text> {
  screen.lines().filter_map(text => text.cut('#').1.map(row => Text(row)))
}

test "giving up shows the answer, and a clean session for each part" {
  var player = Player.new(each(Level.all))
  debrief = player.press("n\r")
  expect debrief.contains("Someone else found it") and debrief.contains("☆☆☆")
  solution = player.app.solution()
  expect debrief.count("was a coincidence") == player.app.level.coincidences
  for evidence in solution.evidence {
    expect debrief.contains("{widgets.session_name(evidence.session)} clean")
    page = player.press("\r")
    expect page.contains("Session {widgets.session_name(evidence.session)}")
      and page.contains("ran clean")
    _ = player.press("{escape}{down}")
  }
}

test "only a solved case leads to a harder one" {
  var player = Player.new()
  expect player.press("mSh!\rn").contains("Case 2 · tester")
  next = player.press("n\rn")
  expect next.contains("Case 3 · tester") and next.contains("★★★") and next.contains("24 of 24")
}

test "the hardest level and the last case number still have a next case" {
  var player = Player.new(:legend, u32.max_value())
  _ = player.press("{keys_of(player.solution().steps)}!\r")
  expect player.app.hunt.status is :solved
  expect player.press("n").contains("Case 0 · legend")
}

// This case's bug begins and ends with a horse.
test "the diagnosis doesn't set an action against itself" {
  var player = Player.new(:legend, 3)
  expect not player.press("n\r").contains("The horse and the horse")
}

// Each flaw in the debrief's words, with a sequence that has all the other parts. It's written
// without the parts module, so that a slip in that one shows.
fn flaws_of(steps: [Step]) -> List<(Text, List<Step>)> {
  var flaws = List<(Text, List<Step>)>()
  for at, step in steps {
    var shorter = steps[..at] + steps[at + 1..]
    if at < shorter.size { shorter[at].without += step.without }
    flaws.push(("without step {at + 1} ({step.action.name})", shorter))
    if at == 0 { continue }

    var swapped = copy steps
    (swapped[at - 1].action, swapped[at].action) = (step.action, steps[at - 1].action)
    flaws.push(("with {at} and {at + 1} swapped", swapped))
    for banned in step.without {
      var looser = copy steps
      looser[at].without = step.without.filter(other => other != banned)
      flaws.push(("with {banned.name} between {at} and {at + 1}", looser))
    }
  }

  flaws
}

test "the debrief names every part, beside a session that has all but that part" (
  level: Level,
  number: u32,
) {
  var player = Player.new(level, number)
  rows = evidence_rows(player.press("n\r"))
  steps = player.app.solution().steps
  expect rows.size == flaws_of(steps).size
  for (flaw, rest) in flaws_of(steps) {
    row = rows.first_where(each => each.contains(" clean {flaw} ")) else panic("no row says {flaw}")
    name = row.cut(' ').0.to_int() else panic("a row begins with its session's number")
    actions = player.app.hunt.sessions[name - 1].actions
    expect model_contains(actions, rest) and not model_contains(actions, steps)
  }
}

// The bug is "tJhGl". Session 6 trades, mounts a horse and picks a lock, and only a goose saves it.
test "the debrief doesn't blame a missing step for what a ban did" {
  var player = Player.new(:senior, 8131)
  debrief = player.press("n\r")
  expect debrief.contains("#06 clean with goose between 2 and 3")
  expect debrief.contains("clean without step 3 (lock)")
  expect not debrief.contains("#06 clean without step 3 (lock)")
}

// The answer's numbers for the steps that a flaw leaves, in the order that it leaves them.
fn numbers_left(flaw: Str, size: Size) -> List<Int> {
  var numbers = List.filled_by(size, at => at + 1)
  numbers.retain(number => not flaw.starts_with("without step {number} "))
  for at in 1..size {
    if flaw == "with {at} and {at + 1} swapped" { numbers.swap(at - 1, at) }
  }

  numbers
}

test "a page of evidence marks all the other parts, where they happened" (
  level: Level,
  number: u32,
) {
  var player = Player.new(level, number)
  _ = player.press("n\r")
  steps = player.app.solution().steps
  flaws = flaws_of(steps)
  for _ in flaws {
    page = player.press("\r")
    (named, rest) = flaws.first_where(((flaw, _)) => page.contains("but {flaw}, this ran clean"))
      else panic("the headline names no part")

    numbers = numbers_left(named, steps.size)

    // A marked line has to be the next step, and an unmarked one mustn't break that step's ban.
    var done = 0
    for text in page.lines() {
      action = Action.from_name(text.words().get(2) else "") else continue
      if text.contains("◀") and not text.contains("◀ spoils") {
        expect action == rest[done].action and text.contains("◀ {numbers[done]} of {steps.size}")
        done += 1
      } else if 0 < done < rest.size {
        expect not rest[done].without.has(action)
      }
    }

    expect done == rest.size
    _ = player.press("{escape}{down}")
  }
}

// Opens the page for a flaw, by default in senior case 8131, whose bug is "tJhGl".
fn evidence_for(flaw: Str, level: Level = :senior, number: u32 = 8131) -> Text {
  var player = Player.new(level, number)
  rows = evidence_rows(player.press("n\r"))
  row = rows.find_where(text => text.contains(flaw)) else panic("no row says {flaw}")
  player.press(down.repeat(row) + "\r")
}

test "a page of evidence numbers its marks as the answer does" {
  shorter = evidence_for("without step 1")
  expect shorter.contains("Session #17")
  expect marks_on(shorter).map(mark => Text(mark.last_bytes(6))) == ["2 of 3", "3 of 3"]
  swapped = evidence_for("1 and 2 swapped")
  expect swapped.contains("Session #20")
  expect marks_on(swapped) == ["2: 2 of 3", "9: 1 of 3", "10: 3 of 3"]
}

// The bug is "bLpj".
test "the evidence for an order says what spoiled its steps in the right order" {
  page = evidence_for("1 and 2 swapped", :tester, 43)
  expect page.contains("Session #02") and page.contains("with 1 and 2 swapped, this ran clean.")
  expect page.contains("Steps come in the right order too, but the lock on line 5 spoiled step 2.")
  expect marks_on(page) == ["1: 2 of 3", "3: 1 of 3", "5: spoils step 2", "12: 3 of 3"]

  plain = evidence_for("2 and 3 swapped", :tester, 43)
  expect plain.contains("Session #21") and not plain.contains("spoil")
  expect marks_on(plain) == ["2: 1 of 3", "5: 3 of 3", "7: 2 of 3"]
}

// The bug is "hJmSd".
test "the evidence for an order names a later step that was spoiled" {
  page = evidence_for("2 and 3 swapped", :senior, 42)
  expect page.contains("Session #05") and page.contains("the save on line 5 spoiled step 3.")
  expect marks_on(page) == ["1: 1 of 3", "5: spoils step 3", "8: 3 of 3", "13: 2 of 3"]
}

test "the widest sentence about a spoiled order fits above the longest log" {
  page = evidence_for("3 and 4 swapped", :lead, 807)
  expect page.contains(
    "Steps come in the right order too, but the potion on line 12 spoiled step 3."
  )
  expect page.contains(" 16  ") and page.contains("     clean   ") and page.contains("Esc back")
}

// The action at `at` is the first that's banned after an attempt at the steps before `step`, and
// that step and all the later ones follow it.
fn spoils_an_attempt(actions: [Action], at: Size, steps: [Step], step: Size) -> Bool {
  // A stand-in for the action pins the attempt to its place.
  pin = Action.all.first_where(
    action => not steps.any(each => each.action == action or each.without.has(action))
  ) else panic("a bug leaves some action out")
  pinned = actions[..at].filter(action => action != pin) + [pin]
  steps[step].without.has(actions[at])
    and model_contains(pinned, steps[..step] + [Step { ..steps[step], action: pin }])
    and model_contains(actions[at + 1..], model_unbanned(steps[step..]))
}

fn expect_every_clean_run_explained(level: Level, number: u32) {
  var player = Player.new(level, number)
  _ = player.press("n\r")
  solution = player.app.solution()
  for evidence in solution.evidence {
    (page, session) = (player.press("\r"), player.app.hunt.sessions[evidence.session])
    spoilers = marks_on(page).filter(mark => mark.contains("spoils"))

    // The headline of a ban's evidence names that ban already.
    if model_contains(session.actions, model_unbanned(solution.steps))
        and evidence.part is not :ban(_, _) {
      expect spoilers.size == 1
      line = spoilers[0].cut(':').0.to_int() else panic("a mark begins with its line")
      step = spoilers[0].last_bytes(1).to_int() else panic("this mark ends with its step")
      expect spoils_an_attempt(session.actions, line - 1, solution.steps, step - 1)
      expect page.contains(
        "right order too, but the {session.actions[line - 1].name} on line {line} spoiled step {step}."
      )
    } else {
      expect not page.contains("spoil") and not page.contains("right order")
    }

    expect page.contains(story.ending(session, evidence.session)) and page.contains("Esc back")
    _ = player.press("{escape}{down}")
  }
}

test "evidence that has all the steps in order says which ban saved it, and still fits" (
  level: Level,
  number: u32,
) {
  expect_every_clean_run_explained(level, number)
}

// Generated cases seldom have such evidence, and legend has the most, and the longest sessions.
test "evidence in the first cases at lead and legend says which ban saved it, and still fits" {
  expect_every_clean_run_explained(each(Level.lead, :legend), u32(each(1..=60)))
}
