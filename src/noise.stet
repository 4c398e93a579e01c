// Buries the actions that matter among ones that don't, so that a session looks like real play.
import random
import ./action { Action, has_no_double }
import ./sequence { Step, contains, matches }

const tries_per_action = 40

// Inserts random actions until the session has `size` of them, without changing which of the
// `watched` sequences it contains. If hardly any action is harmless, it may stop short.
pub fn pad(
  actions: [Action],
  size: Size,
  watched: [List<Step>],
  edit rng: random.Rng,
) -> List<Action> {
  claim every steps in watched { contains(result, steps) == contains(actions, steps) }
  claim if has_no_double(actions) { has_no_double(result) }

  var padded = copy actions
  for _ in 0..size * tries_per_action {
    if padded.size >= size { break }
    action = Action.all[rng.below(Action.all.size)]
    at = rng.below(padded.size + 1)

    // Nobody mounts a horse twice in a row.
    if padded.get(at - 1) == action or padded.get(at) == action { continue }
    var longer = copy padded
    longer.insert(at, action)
    if watched.all(steps => matches(steps, longer) == matches(steps, actions)) { padded = longer }
  }

  padded
}
