// A plain model of the whole game, written from the rules and not from the code. agreement.tests
// compares the screens with it.
import ./action { Action }
import ./helpers { model_contains, sequence_of, token_of }
import ./playing { Player }
import ./report_search
import ./sequence { Step }

// A Letter picks one of the case's own actions, so that filters often match some sessions.
pub type Letter = u8

pub data Model {
  hidden: List<Step>,
  sessions: List<List<Action>>,
  before: Text = "",  // The keys of the filter, on either side of the cursor.
  after: Text = "",
  list: Size = 0,
  runs_left: Size = 4,
  stars: Size = 3,
  is_solved: Bool = false,
  suspects: List<List<Step>>,
  theories: Map<Int, List<Step>> = Map(),
  discards: List<(Int, List<Step>)> = [],  // The next to come back is first.
}

pub fn Model.of(player: Player) -> Model {
  solution = player.solution()
  Model {
    hidden: solution.steps,
    suspects: [solution.steps] + solution.coincidences.map(each => each.rival(solution.steps)),
    sessions: player.app.hunt.sessions.map(each => each.actions),
  }
}

pub fn Model.key(self, letter: Letter) -> Char {
  actions = @hidden.flat_map(step => step.without + [step.action]) + [Action.bell]
  actions[letter % actions.size].key
}

pub fn Model.filter(self) -> List<Step> {
  var steps = sequence_of(@before + @after)
  if not steps.is_empty() { steps[0].without = [] }
  steps
}

// The filter as it's drawn. A ban that lacks a step on either side is in parentheses.
pub fn Model.chips(self) -> Text {
  keys = @before + @after
  var chips = ""
  for at, key in keys.char_list() {
    is_at_an_end = sequence_of(keys[..at]).is_empty() or sequence_of(keys[at..]).is_empty()
    chips += if at == @before.size { "┃" } else { " " }
    chips += match token_of(key) {
      :step(action) => " {action.name} "
      :ban(action) if is_at_an_end => "(no {action.name})"
      :ban(action) => " no {action.name} "
    }
  }

  chips + if @after.is_empty() { "┃" } else { " " }
}

pub fn Model.crashed(self, index: Size) -> Bool { model_contains(@sessions[index], @hidden) }

pub fn Model.is_match(self, index: Size) -> Bool { model_contains(@sessions[index], @filter()) }

// The matching, left out, unexplained and crashed sessions, newest first.
pub fn Model.lists(self) -> List<List<Int>> {
  all = List.filled_by(@sessions.size, index => index).reversed()
  (matching, crashes) =
    (all.filter(index => @is_match(index)), all.filter(index => @crashed(index)))
  left_out = all.filter(index => not matching.has(index))
  [matching, left_out, all.filter(index => matching.has(index) != crashes.has(index)), crashes]
}

// A test run is selected, on the next list that has it.
pub fn Model.turn_to(edit self, index: Size) {
  while not @lists()[@list].has(index) { @list = (@list + 1) % 4 }
}

pub fn Model.numbers(self) -> List<Int> { @theories.keys().sorted() }

pub fn Model.ruled_out_by(self, number: Int) -> Size? {
  @sessions.find_where(
    actions => model_contains(actions, @theories[number]) != model_contains(actions, @hidden)
  )
}

pub fn Model.fitting(self) -> List<Int> {
  @numbers().filter(number => @ruled_out_by(number) is none)
}

pub fn Model.twin_of(self, steps: [Step]) -> Int? {
  @numbers()
    .first_where(number => report_search.find_disagreement(@theories[number], steps) is none)
}

// A theory's two rows in the notebook.
pub fn Model.entry(self, number: Int) -> List<Text> {
  steps = @theories[number]
  pieces = steps.flat_map(step => step.without.map(ban => "no {ban.name}") + ["{step.action.name}"])
  counts = [true, false].map(crashed => {
    group = @sessions.filter(actions => model_contains(actions, @hidden) == crashed)
    "{group.count(actions => model_contains(actions, steps))} of {group.size}"
  })

  standing: Text = if @ruled_out_by(number) is some(index) {
    "ruled out by #{(index + 1).zero_pad(2)}"
  } else {
    "fits"
  }

  ["{number} {pieces.join(", ")}", "{counts[0]} crashed {counts[1]} clean {standing}"]
}

pub fn Model.row(self, index: Size) -> Text {
  keys = @sessions[index].map(action => "{action.key}").join(" ")
  "#{(index + 1).zero_pad(2)} {outcome(@crashed(index))} {keys}"
}

pub fn outcome(crashed: Bool) -> Str {
  if crashed { "CRASH" } else { "clean" }
}
