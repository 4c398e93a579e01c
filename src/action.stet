// What a tester can do in the imaginary adventure game.

// Each action's key is the first letter of its name.
pub table Action | key: Char | phrase: Str {
  bell           | 'b'       | "ring the bell"
  camp           | 'c'       | "make camp"
  dive           | 'd'       | "dive in a lake"
  fish           | 'f'       | "go fishing"
  goose          | 'g'       | "pet the goose"
  horse          | 'h'       | "mount a horse"
  jump           | 'j'       | "jump a wall"
  lock           | 'l'       | "pick a lock"
  map            | 'm'       | "open the map"
  potion         | 'p'       | "drink a potion"
  save           | 's'       | "save the game"
  trade          | 't'       | "trade wares"
}

pub fn Action.from_key(key: Char) -> Action? { Action.all.first_where(action => action.key == key) }

// No action comes twice in a row.
pub spec fn has_no_double(actions: [Action]) -> Bool {
  every at in 1..actions.size { actions[at - 1] != actions[at] }
}

test "each action has its own key, which begins its name" {
  action = each(Action.all)
  expect Action.from_key(action.key) == action
  expect action.name.starts_with("{action.key}")
}
