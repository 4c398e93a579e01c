import ./case { Case }
import ./mystery { Level }

test "the diagnosis names two different actions, and both are steps of the bug" {
  var hunt = Case.new(each(Level.all), each(1..=50))
  hunt.give_up()
  steps = (hunt.revealed() else panic("it's closed")).steps
  named = Action.all.filter(action => diagnosis(steps).contains(" {action.name}"))
  expect named.size == 2 and named.all(action => steps.any(step => step.action == action))
}
