// Plays generated moves, and compares what's drawn after each with the model in model.tests.
import ./action { Action }
import ./draft { Draft }
import ./helpers { keys_of, model_contains, played, sequence_of, tokens_of }
import ./model { Letter, Model, outcome }
import ./mystery { Level }
import ./playing {
  Player, backspace, delete, down, escape, home, left, marks_on, nine_rivals, right, rows_of, up,
}
import ./sequence { Step }

type Digit = Int where 0 <= it <= 9

type Move =
  | step(Letter)
  | ban(Letter)
  | go_left
  | go_right
  | erase
  | delete
  | clear
  | next_list
  | read_first
  | run_test(List<Letter>)
  | report
  | keep
  | keep_suspect(u8)  // Types the bug or one of its rivals, and keeps that.
  | step_and_keep(Letter)
  | load(Digit)
  | discard(u8)
  | bring_back
  | make_room(u8)     // Presses u, discards a theory and presses u again, all in one visit.
  | visit(List<u8?>)  // Presses any keys in one visit, as `visit_notebook` reads them.

type NotebookMove = Move
  where it is :step_and_keep(_) | :discard(_) | :bring_back | :make_room(_) | :visit(_)

// The words of a row of the list, without its author.
fn row_words(text: Str) -> Text {
  words = text.words().map(word => Text(word))
  start =
    words.find_where(word => word == "CRASH" or word == "clean") else panic("no outcome in {text}")
  ([words[0]] + words[start..]).join(" ")
}

fn bar(title: Str, matching: Int, total: Int) -> Text {
  numbers = "{matching} of {total}"
  "{title.pad_end(8)}{numbers.pad_start(8)}  {"■".repeat(matching)}{"·".repeat(total - matching)} "
}

fn expect_board(edit player: Player, model: Model) {
  frame = player.frame_after("")
  (screen, lists) = (frame.text(), model.lists())
  (matching, crashes) = (lists[0], lists[3])
  caught = matching.count(index => crashes.has(index))
  expect screen.contains("│ {model.chips()}")
  expect screen.contains(bar("Crashed", caught, crashes.size))
  expect screen.contains(bar("Clean", matching.size - caught, model.sessions.size - crashes.size))
  expect screen.contains(
    "Matching {matching.size}  Left out {lists[1].size}  Unexplained {lists[2].size}  Crashes {crashes.size} "
  )
  expect screen.count("●") == model.runs_left and screen.count("★") == model.stars
  if not model.filter().is_empty() {
    expect screen.contains("This misses {crashes.size - caught} crash") == (caught < crashes.size)
    expect screen.contains("fits every session") == lists[2].is_empty()
  }

  rows = screen.lines()
    .filter(text => text.starts_with("│ #"))
    .map(text => row_words(text.split_text("│").get(1) else ""))
  expect rows == lists[model.list].map(index => model.row(index))

  // A row underlines the filter's steps if it has them all, and otherwise nothing.
  steps = model.filter().map(step => "{step.action.key}").join("")
  marks = frame.runs()
    .map(runs => runs.filter(each => each.style.underline).map(each => each.text).join(""))
  marked = if steps.is_empty() { 0 } else { lists[model.list].count(index => matching.has(index)) }
  expect marks.filter(text => not text.is_empty()) == List.filled(marked, steps)
}

// A page marks the longest opening part of the steps that its session has, and says what's next.
fn expect_marks(page: Str, actions: [Action], steps: [Step]) {
  var done = steps.size
  while not model_contains(actions, steps[..done]) { done -= 1 }
  is_spoiled = done < steps.size
    and model_contains(actions, steps[..done] + [Step { action: steps[done].action }])
  var marks = List.filled_by(done, at => "{at + 1} of {steps.size}")
  if is_spoiled { marks.push("spoils step {done + 1}") }
  expect marks_on(page).map(mark => Text(mark.cut(' ').1 else "")) == marks
  expect page.contains("spoiled step {done + 1}.") == is_spoiled
  expect page.contains("Step 1 never comes") == (done == 0)
  expect page.contains("step {done + 1} never follows")
    == (0 < done < steps.size and not is_spoiled)
}

// Reads the page of a session, checks it against the model, and returns its index.
fn expect_page(page: Str, edit model: Model) -> Size {
  number = (page.cut('#').1 else panic("it's no session: {page}")).cut(' ').0
  index = (number.to_int() else panic("{number} is no number")) - 1
  actions = page.lines().filter_map(text => {
    _line_number = try (try text.words().get(1)).to_int()
    Action.from_name(try text.words().get(2))
  })

  if index == model.sessions.size { model.sessions.push(actions) }
  expect actions == model.sessions[index] and page.contains("CRASH") == model.crashed(index)
  expect page.contains(" crashed.") == model.crashed(index)
  if not model.filter().is_empty() {
    expect page.contains("has your steps") == model.is_match(index)
    expect_marks(page, actions, model.filter())
  }

  index
}

// Reads the whole notebook, with the session that rules out each theory.
fn expect_notebook(edit player: Player, model: Model) {
  if model.theories.is_empty() { return }
  expect rows_of(player.press("o")) == model.numbers().flat_map(number => model.entry(number))
  for number in model.numbers() {
    if model.ruled_out_by(number) is some(index) {
      page = player.press("w")
      expect page.contains("Session #{(index + 1).zero_pad(2)}")
      expect_marks(page, model.sessions[index], model.theories[number])
      _ = player.press(escape)
    }

    _ = player.press(down)
  }

  _ = player.press(escape)
}

fn expect_predictions(lab: Str, model: Model, script: [Action]) {
  outcomes = model.fitting().map(number => model_contains(script, model.theories[number]))
  expect lab.count("Theory ") == outcomes.size
  for at, number in model.fitting() {
    expect lab.contains(
      "Theory {number} {outcome(outcomes[at])} {keys_of(model.theories[number])} "
    )
  }

  expect lab.contains("Filter   {outcome(model_contains(script, model.filter()))}")
    == not model.filter().is_empty()
  expect lab.contains("can't tell them apart")
    == (outcomes.size >= 2 and Set.of(outcomes).size == 1)
}

// The page names the theories that fitted before it was opened, and no longer do.
fn expect_news(page: Str, model: Model, fitted: [Int]) {
  news = rows_of(page).first_where(row => row.starts_with("This rules out")) else ""
  named = news.char_list().filter_map(char => char.to_digit(10).map(digit => Int(digit)))
  expect named == fitted.filter(number => not model.fitting().has(number))
}

fn keep(edit player: Player, edit model: Model) {
  (filter, board) = (Draft.new(tokens_of(model.filter())).steps(), player.press("k"))
  if filter.is_empty() {
    expect board.contains("has no step")
  } else if keys_of(filter).size > 40 {
    expect board.contains("at most 40 steps and bans")
  } else if model.twin_of(filter) is some(number) {
    expect board.contains("could tell this from theory {number}.")
  } else if [1, 2, 3, 4, 5, 6, 7, 8, 9].first_where(number => not model.theories.has(number))
      is some(free) {
    expect board.contains("Kept as theory {free}.")
    model.theories[free] = filter
  } else {
    expect board.contains("is full")
  }

  // Any key brings the advice back.
  _ = player.press("z")
}

// Goes through the notebook's keys in one visit. A number discards that row, and none presses u.
fn visit_notebook(edit player: Player, edit model: Model, keys: [u8?]) {
  _ = player.press("o")
  var was_refused = false
  for key in keys {
    if key is some(choice) {
      discard(edit player, edit model, choice, was_refused)
      was_refused = false
    } else {
      was_refused = model.theories.size == 9 and not model.discards.is_empty()
      bring_back(edit player, edit model)
    }
  }

  _ = player.press(escape)
}

fn discard(edit player: Player, edit model: Model, choice: u8, was_refused: Bool) {
  if model.theories.is_empty() { return }
  row = choice % model.theories.size
  _ = player.press("{up.repeat(player.app.visit().theory_row)}{down.repeat(row)}{backspace}")
  number = model.numbers()[row]
  model.discards.insert(
    if was_refused { model.discards.size } else { 0 },
    (number, model.theories[number]),
  )
  _ = model.theories.swap_remove(number)
}

fn bring_back(edit player: Player, edit model: Model) {
  screen = player.press("u")
  free = [1, 2, 3, 4, 5, 6, 7, 8, 9].filter(number => not model.theories.has(number))
  if model.discards.is_empty() {
    expect screen.contains("There's nothing to bring back.")
  } else if free.is_empty() {
    expect screen.contains("is full. Discard one to make room, and press u again.")
  } else {
    (was, steps) = model.discards.remove(0)
    awaited = model.discards.map(each => each.0)
    number = free.sorted_by(each => (each != was, awaited.has(each), each))[0]
    model.theories[number] = steps
    expect screen.contains("Theory {number} is back.")
    expect screen.contains("It was theory {was},") == (number != was)
    expect model.numbers()[player.app.visit().theory_row] == number
  }
}

fn run_test(edit player: Player, edit model: Model, extra: Str) {
  script = model.filter().map(step => step.action) + played(extra)
  expect player.press("r").contains("Request a test run") == (model.runs_left > 0)
  if model.runs_left == 0 { return }

  // The capital is there to be ignored.
  expect_predictions(player.press("S{extra}"), model, script)
  (page, fitted) = (player.press("\r"), model.fitting())
  if not script.is_empty() {
    model.sessions.push(script)
    model.runs_left -= 1
    expect expect_page(page, edit model) == model.sessions.size - 1
    expect_news(page, model, fitted)
    model.turn_to(model.sessions.size - 1)
  }

  _ = player.press(escape)
}

fn report(edit player: Player, edit model: Model) {
  filter = model.filter()
  dialog = player.press("!")
  expect dialog.contains("File this") == not filter.is_empty()
  if filter.is_empty() { return }
  for at, step in filter { expect dialog.contains(" {at + 1}. {step.action.phrase}") }
  expect dialog.count("don't ") == filter.sum(step => Set.of(step.without).size)

  (overlooked, fitted) = (model.lists()[2], model.fitting())
  page = player.press("\r")
  if page.contains("Report accepted") {
    expect overlooked.is_empty()
    model.is_solved = true
    return
  }

  expect filter != model.hidden and page.contains("Report rejected")
  expected = overlooked.last() else model.sessions.size
  index = expect_page(page, edit model)
  expect index == expected and model.crashed(index) != model.is_match(index)
  expect_news(page, model, fitted)
  (model.list, model.stars) = (2, max(model.stars - 1, 1))
  _ = player.press(escape)
}

// Makes the move in both the game and the model, and checks any screen that it passes through.
fn make_move(edit player: Player, edit model: Model, move: Move) {
  keys: Text = match move {
    :step(letter) | :step_and_keep(letter) => "{model.key(letter)}"
    :ban(letter) => "{model.key(letter).upper_ascii()}"
    :go_left => left
    :go_right => right
    :erase => backspace
    :delete => delete
    :clear => "x"
    :next_list => "\t"
    :load(digit) => "{digit}"
    :keep_suspect(choice) => "x" + keys_of(model.suspects[choice % model.suspects.size])
    :read_first | :run_test(_) | :report | :keep => ""
    :discard(_) | :bring_back | :make_room(_) | :visit(_) => ""
  }

  _ = player.press(keys)
  match move {
    :step(_) | :ban(_) => model.before += keys
    :go_left => if model.before.pop() is some(key) { model.after = "{key}{model.after}" }
    :go_right | :delete => if not model.after.is_empty() {
      if move is :go_right { model.before += model.after[..1] }
      model.after = Text(model.after[1..])
    }
    :erase => _ = model.before.pop()
    :clear => (model.before, model.after) = ("", "")
    :next_list => model.list = (model.list + 1) % 4
    :read_first => if model.lists()[model.list].first() is some(first) {
      expect expect_page(player.press("{home}\r"), edit model) == first
      _ = player.press(escape)
    }
    :run_test(letters) => run_test(
      edit player,
      edit model,
      letters.first_items(6).map(letter => "{model.key(letter)}").join(""),
    )
    :report => report(edit player, edit model)
    :keep => keep(edit player, edit model)
    :keep_suspect(_) => {
      (model.before, model.after) = (Text(keys[1..]), "")
      keep(edit player, edit model)
    }
    :step_and_keep(_) => {
      model.before += keys
      keep(edit player, edit model)
    }
    :load(digit) => if model.theories.get(digit) is some(steps) {
      (model.before, model.after) = (keys_of(steps), "")
    }
    :discard(choice) => visit_notebook(edit player, edit model, [choice])
    :bring_back => visit_notebook(edit player, edit model, [none])
    :make_room(choice) => visit_notebook(edit player, edit model, [none, choice, none])
    :visit(presses) => visit_notebook(edit player, edit model, presses.first_items(6))
  }
}

// Reads the board and the whole notebook after each move, until the case is solved.
fn play(edit player: Player, edit model: Model, moves: [Move]) {
  for move in moves {
    make_move(edit player, edit model, move)
    if model.is_solved { return }
    expect_board(edit player, model)
    expect_notebook(edit player, model)
  }
}

// It's large enough to show every row whole.
const roomy = (250, 120)

test "the screens agree with a plain model" (level: Level, number: u32, moves: List<Move>) {
  set_time_limit(120s)
  var player = Player.new(level, number, roomy)
  var model = Model.of(player)
  play(edit player, edit model, moves.first_items(20))
}

// Generated moves seldom reach a fifth test run or the right report.
test "the screens agree with the model through a whole case" {
  var player = Player.new(:intern, 1, roomy)
  var model = Model.of(player)
  (map, save, horse, bell) = (u8(0), u8(1), u8(2), u8(3))
  play(edit player, edit model, [:step(map), :step(horse), :report, :go_left, :ban(save)])
  play(edit player, edit model, List.filled(5, Move.run_test([save, map])))
  expect model.runs_left == 0 and model.sessions.size == 76

  play(edit player, edit model, [:ban(bell), :report, :erase, :read_first, :report])
  expect player.app.hunt.status is :solved
}

test "a coincidence fits the board, until its rebuttal joins the counts" {
  var player = Player.new(each(Level.tester, :senior, :lead, :legend), 1, roomy)
  var model = Model.of(player)
  model.before = keys_of(player.solution().coincidences[0].rival(model.hidden))
  expect player.press(model.before).contains("fits every session")
  play(edit player, edit model, [:report, :report])
  expect model.sessions.size == 73 and model.lists()[2] == [72]
}

// Generated moves seldom fill the notebook, or rule out a theory that fitted.
test "the notebook agrees with the model through a whole case" {
  var player = Player.new(each(Level.tester, :senior, :lead, :legend), 1, roomy)
  var model = Model.of(player)
  play(edit player, edit model, [
    :keep_suspect(0),
    :keep_suspect(2),
    :keep_suspect(1),
    :run_test([]),
  ])
  play(edit player, edit model, [:load(2), :report, :run_test([0, 1, 2]), :clear])
  for letter in 0..9 { play(edit player, edit model, [:step(u8(letter)), :keep]) }
  expect model.theories.size == 9 and not model.fitting().has(2)

  play(edit player, edit model, [:discard(4), :discard(1), :load(2), :keep])

  // Theory 2's number has been taken, so it gets theory 5's, and then that one has no room.
  play(edit player, edit model, [:bring_back, :bring_back])
  expect model.theories.size == 9 and model.discards.size == 1

  refused = copy model.discards[0].1
  play(edit player, edit model, [:make_room(8)])
  expect model.theories[9] == refused and model.discards.size == 1

  play(edit player, edit model, [:load(1), :report])
  expect player.app.hunt.status is :solved
}

// Generated moves seldom bring a theory back after its number was taken. These start from a
// notebook that's nearly full, so they also reach one that has no number left.
test "keeping, discarding and bringing back agree with the model" (moves: List<NotebookMove>) {
  set_time_limit(120s)
  var player = Player.new(:senior, 8131)
  var model = Model.of(player)
  for at, keys in nine_rivals[..7] {
    _ = player.press("{keys}kx")
    model.theories[at + 1] = sequence_of(keys)
  }

  for move in moves.first_items(30) {
    make_move(edit player, edit model, move)
    expect player.app.notebook.theories().map(each => (Int(each.number), each.steps))
      == model.numbers().map(number => (number, model.theories[number]))
  }
}
