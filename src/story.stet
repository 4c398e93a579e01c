// The words of the imaginary game. They're only decoration, and hold no clues.
import ./action { Action }
import ./case { Session }
import ./sequence { Step }

table log_lines(action: Action) -> [Str; 3] {
  :bell   => ["Rang the bell. Nobody came.", "Rang the bell and woke the abbot.", "Rang the bell, a little flat."]
  :camp   => ["Made camp under an oak.", "Made camp and burned the stew.", "Made camp in someone's garden."]
  :dive   => ["Dived in a lake, in full armor.", "Dived in a lake and found a spoon.", "Dived in a lake. It was knee deep."]
  :fish   => ["Went fishing and caught a boot.", "Went fishing. The trout won.", "Went fishing in the town well."]
  :goose  => ["Petted the goose. It allowed this.", "Petted the goose and lost 2 health.", "Petted the goose. Honk."]
  :horse  => ["Mounted a horse, facing backward.", "Mounted a horse. It sighed.", "Mounted the mayor's horse."]
  :jump   => ["Jumped a wall, next to the gate.", "Jumped a wall into nettles.", "Jumped a wall, with a flourish."]
  :lock   => ["Picked a lock and found turnips.", "Picked a lock. It wasn't locked.", "Picked a lock while a guard watched."]
  :map    => ["Opened the map. Still lost.", "Opened the map upside down.", "Opened the map: 214 side quests."]
  :potion => ["Drank a potion and turned teal.", "Drank a potion. It was soup.", "Drank a potion without reading it."]
  :save   => ["Saved the game, just in case.", "Saved the game as \"final_v2\".", "Saved the game over a better one."]
  :trade  => ["Traded wares: a sword for a pie.", "Traded wares and was swindled.", "Traded wares: forty cheeses."]
}

const crash_endings = [
  "The sky turned magenta, and the game was gone.",
  "Everyone stuck their arms out sideways. Then, the desktop.",
  "One note of the lute played forever.",
  "The hero fell through the world, and took the game along.",
  "The screen froze on \"Error: no error\".",
]

const clean_endings = [
  "Quit to the menu and went for lunch.",
  "Nothing to report. Lovely sunset.",
  "Ran smoothly to the end.",
  "No trouble at all, apart from the plot.",
]

// `index` is the session's, so that it reads the same each time that it's opened.
pub fn log_line(action: Action, index: Size, at: Size) -> Text {
  lines = log_lines(action)

  // The wordings take turns down the log. Skipping one after each round keeps an action that comes
  // again a round later, which is three lines on, from reading the same.
  lines[(index + at + at / lines.size) % lines.size]
}

pub fn ending(session: Session, index: Size) -> Text {
  if session.crashed {
    crash_endings[index % crash_endings.size]
  } else {
    clean_endings[index % clean_endings.size]
  }
}

// What the developers say once they know the steps.
pub fn diagnosis(steps: [Step]) -> Text {
  require not steps.is_empty()

  // A bug may end with the action that it began with.
  first = steps[0].action
  last = steps.last_where(step => step.action != first)?.action
    else panic("a bug has two different actions")
  match (Int(first) + Int(last)) % 4 {
    0 => "The {first.name} code freed some memory that the {last.name} code was still fond of."
    1 => "The {last.name} turned out to be a subclass of the {first.name}. Nobody knows why."
    2 => "The {first.name} and the {last.name} shared a global variable called temp2."
    else => "The {first.name} code left a TODO, and the {last.name} code tripped over it."
  }
}
