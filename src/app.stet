// The state of the interface, and what the player can do to it. It knows nothing about the screen.
import ./browse { Shelf, Tally }
import ./case { Case, Solution, disproves }
import ./draft { Draft, typed_actions }
import ./mystery { Level }
import ./notebook { Keeping, Notebook, Number, Recall, Theory }
import ./sequence

// What a screen holds ends with it, so nothing has to reset that. A session `is_fresh` if it has
// just joined the case, and is open for the first time.
pub type Screen =
  | board
  | briefing
  | reading(session: Size, is_fresh: Bool)
  | scripting
  | notebook(Visit)
  // Shows the session that rules the theory out, as part of a visit to the notebook.
  | ruled_out(Visit, Theory, session: Size)
  | asking(Question)
  // Shows the session that disproves the report.
  | rejected(session: Size, is_fresh: Bool)
  // The case is closed.
  | debrief
  // Shows the session that's selected in the debrief.
  | evidence

// One visit to the notebook, from `o` until Esc or Enter.
pub data Visit {
  theory_row: Size = 0,
  is_making_room: Bool = false,  // A full notebook refused `u`, and nothing's been discarded since.
}

pub fn Screen.visit(self) -> Visit? {
  if self is :notebook(visit) | :ruled_out(visit, _, _) { visit } else { none }
}

pub table Question | title: Str              | warning: Str {
  report           | "File this bug report?" | "A rejected report costs a star."
  give_up          | "Give up on this case?" | "You'll see the answer, and get no stars."
  quit             | "Quit?"                 | "Your work on this case won't be saved."
}

// What came of the last key, if that was `k` or `u`. It shows until the next one.
pub type Answer = keeping(Keeping) | recall(Recall)

pub data App {
  level: Level,
  number: u32,  // With the level, this decides the whole case.
  hunt: Case,
  screen: Screen = :board,
  filter: Draft = Draft.new(),
  script: Draft = Draft.new(),  // The test run that's being written.
  shelf: Shelf = :matching,
  session_row: Size = 0,   // The selected row of the shelf's listing.
  evidence_row: Size = 0,  // The selected row of the debrief's evidence.
  notebook: Notebook = Notebook.new(),
  answer: Answer? = none,
}

// The screen suits the case. In particular, the debrief is only shown when the case is closed, and
// nothing else is shown then but the notebook.
pub spec fn App.is_consistent(self) -> Bool {
  is_open = @hunt.status is :open
  match @screen {
    :board | :briefing | :asking(_) => is_open
    :scripting => @hunt.can_run_test()
    :reading(index, _) => is_open and index < @hunt.sessions.size
    :rejected(index, _) =>
      is_open and index < @hunt.sessions.size and disproves(@hunt.sessions[index], @filter.steps())
    :notebook(_) => true
    :ruled_out(_, theory, index) =>
      @notebook.get(theory.number) == theory.steps and theory.ruled_out_by(@hunt.sessions) == index
    :debrief | :evidence => not is_open
  }
}

pub fn App.new(level: Level, number: u32) -> App {
  claim never panics
  claim result.is_consistent() and result.hunt.status is :open and result.hunt.test_runs_left == 4
  claim result.filter.tokens.is_empty() and result.script.tokens.is_empty()
  claim every theory: Number { result.notebook.get(theory) is none }
  claim result.notebook.discarded.is_empty()

  App { level, number, hunt: Case.new(level, number) }
}

pub fn App.tally(self) -> Tally { browse.tally(@hunt.sessions, @filter.steps()) }

pub fn App.listing(self) -> List<Size> { @shelf.listing(@hunt.sessions, @filter.steps()) }

pub fn App.next_shelf(edit self) {
  @shelf = @shelf.next()
  @session_row = 0
}

pub fn App.read_selected(edit self) {
  index = @listing().get(@session_row) else return
  @screen = :reading(index, is_fresh: false)
}

// Turns to the session that's `offset` rows further down the list, if there is one.
pub fn App.read_neighbor(edit self, offset: Int) {
  if 0 <= @session_row + offset < @listing().size {
    @session_row += offset
    @read_selected()
  }
}

pub fn App.keep_filter(edit self) { @answer = :keeping(@notebook.keep(@filter.steps())) }

// A free number does nothing.
pub fn App.load_theory(edit self, number: Number) {
  if @notebook.get(number) is some(steps) { @filter = Draft.spelling(steps) }
}

pub fn App.open_notebook(edit self) { @screen = :notebook(Visit {}) }

pub fn App.close_notebook(edit self) {
  @screen = if @hunt.status is :open { :board } else { :debrief }
}

pub fn App.visit(self) -> Visit {
  proved require @screen is :notebook(_)

  @screen.visit() else panic("the notebook is open")
}

pub fn App.choose_theory(edit self, row: Size) {
  proved require @screen is :notebook(_)

  @screen = :notebook(Visit { ..@visit(), theory_row: row })
}

pub fn App.chosen_theory(self) -> Theory? {
  @notebook.theories().get((try @screen.visit()).theory_row)
}

pub fn App.load_chosen(edit self) {
  theory = @chosen_theory() else return
  @load_theory(theory.number)
  @screen = :board
}

// Opens the session that rules out the chosen theory, if there is one.
pub fn App.explain_chosen(edit self) {
  proved require @screen is :notebook(_)

  theory = @chosen_theory() else return
  if theory.ruled_out_by(@hunt.sessions) is some(index) {
    @screen = :ruled_out(@visit(), theory, index)
  }
}

pub fn App.discard_chosen(edit self) {
  proved require @screen is :notebook(_)
  claim @screen is :notebook(_)
  claim every number: Number {
    if (old self).chosen_theory()?.number == number {
      @notebook.get(number) is none
    } else {
      @notebook.get(number) == (old @notebook).get(number)
    }
  }

  // Only the first discard after a refusal goes to the back of the line.
  claim if (old self).chosen_theory() is some(theory) {
    @notebook.has_lined_up(theory, old @notebook, at_back: (old self).visit().is_making_room)
      and not @visit().is_making_room
  } else {
    @notebook.discarded == (old @notebook).discarded
  }

  theory = @chosen_theory() else return
  @notebook.discard(theory.number, @visit().is_making_room)
  @screen = :notebook(Visit { ..@visit(), is_making_room: false })
}

pub fn App.bring_back(edit self) {
  proved require @screen is :notebook(_)
  claim never panics

  // The case and the filter stay as they are.
  claim identical(self, App { ..old self, notebook: @notebook, screen: @screen, answer: @answer })

  claim @screen is :notebook(visit) and visit.is_making_room == (@answer is some(:recall(:full)))

  // The theory that's said to be back is chosen. It was next in line, and no longer waits.
  claim if @answer is some(:recall(:back(number, _))) {
    (old @notebook).discarded.first() is some(next)
      and @chosen_theory() == Theory { number, steps: next.steps }
      and [next] + @notebook.discarded == (old @notebook).discarded
  } else {
    @notebook == old @notebook and @visit().theory_row == (old self).visit().theory_row
  }

  recall = @notebook.bring_back()
  @answer = :recall(recall)
  @screen = :notebook(Visit { ..@visit(), is_making_room: recall is :full })
  if recall is :back(number, _) {
    row = @notebook.theories().find_where(theory => theory.number == number)
      else panic("a theory that's back is listed")
    @choose_theory(row)
  }
}

pub fn App.start_script(edit self) {
  claim if @hunt.can_run_test() {
    @screen is :scripting and typed_actions(@script.tokens) == typed_actions(@filter.tokens)
  } else {
    @screen == old @screen
  }

  if not @hunt.can_run_test() { return }
  @script = Draft.new(@filter.actions().map(action => :step(action)))
  @screen = :scripting
}

// An empty script would only waste a run.
pub fn App.run_script(edit self) {
  require @hunt.can_run_test()
  claim never panics
  claim terminates
  claim if old @script.tokens.is_empty() {
    identical(self, old self)
  } else {
    @screen is :reading(index, is_fresh)
      and is_fresh
      and index == old @hunt.sessions.size
      and @hunt.sessions.size == index + 1
      and @hunt.sessions[index].source is :test_run
      and @hunt.sessions[index].actions == typed_actions(old @script.tokens)
  }

  if @script.tokens.is_empty() { return }
  index = @hunt.run_test(@script.actions())
  @select(index)
  @screen = :reading(index, is_fresh: true)
}

pub fn App.start_report(edit self) {
  claim @screen
    == if draft.step_count(@filter.tokens) > 0 { Screen.asking(:report) } else { old @screen }

  if not @filter.steps().is_empty() { @screen = :asking(:report) }
}

pub fn App.submit(edit self) {
  claim terminates
  claim @filter == old @filter
  claim if @hunt.is_right(@filter.steps()) {
    @hunt.status is :solved and @screen is :debrief
  } else {
    @hunt.status is :open
      and @screen is :rejected(index, is_fresh)
      and index < @hunt.sessions.size
      and disproves(@hunt.sessions[index], @filter.steps())
      and is_fresh == (index >= old @hunt.sessions.size)
  }

  seen = @hunt.sessions.size
  match @hunt.submit(@filter.steps()) {
    :accepted => @screen = :debrief
    :rejected(index) => {
      @shelf = :unexplained
      @select(index)
      @screen = :rejected(index, is_fresh: index >= seen)
    }
  }
}

pub fn App.give_up(edit self) {
  @hunt.give_up()
  @screen = :debrief
}

// Solving a case earns a promotion, if there's one left.
pub fn App.next_level(self) -> Level {
  if @hunt.status is :solved and Level.all.get(Int(@level) + 1) is some(harder) {
    harder
  } else {
    @level
  }
}

pub fn App.next_case(edit self) { self = App.new(@next_level(), @number +% 1) }

pub fn App.solution(self) -> Solution {
  @hunt.revealed() else panic("only a closed case is debriefed")
}

// Moves to a session, on a shelf that lists it.
fn App.select(edit self, index: Size) {
  proved require index < @hunt.sessions.size
  claim never panics
  claim terminates
  claim identical(self, App { ..old self, shelf: @shelf, session_row: @session_row })
  claim @listing().get(@session_row) == index

  // Every session is on one of the first two shelves.
  spec home = if sequence.contains(@hunt.sessions[index].actions, @filter.steps()) { 0 } else { 1 }
  while not @listing().has(index) {
    decreases (home + Shelf.all.size - Int(@shelf)) % Shelf.all.size

    @next_shelf()
  }

  @session_row = @listing().find(index) else panic("the listing has it")
}
