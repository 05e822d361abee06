import error
import ./contact { ContactRow }
import ./samples { hour, purchase }

test "the contacts that an earlier version saved fix their campaigns' goals" {
  var state = State {}
  for id in ["boots", "late"] {
    state.contacts.insert((id, hour(1), "old"), ContactRow { campaign: id })
  }

  state.results.set_goal("late", purchase)
  note_all_contacts(edit state)

  expect state.results.set_goal("boots", purchase) fails error.Error { status: 409, .. }
  expect state.results.set_goal("late", none) fails error.Error { status: 409, .. }
  state.results.drop_goal_unless_fixed("late")
  state.results.set_goal("unused", purchase)
  expect ["boots", "late", "unused"].map(id => state.results.goal_of(id) is none)
    == [true, false, false]
}
