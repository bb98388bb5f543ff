// These tests break each rule in `State.rules` on purpose. The routes never do, so nothing else
// would notice if a rule were weakened or removed.
import ./calendar { Calendar }
import ./dates { march }

fn two_day_shelter() -> Shelter {
  Shelter { hold_days: 2, time_zone: "UTC", calendar: Calendar([], march(1)) }
}

// Rex arrived on 1 March, so his hold ends on the 4th.
fn state_with_rex() -> State {
  var state = State {}
  state.put_shelter(two_day_shelter())
  state.animals.put("rex", Animal.arrive("a dog", two_day_shelter(), march(1)))
  state
}

// Returns the name of the rule that this edit breaks on 4 March, if there is one.
fn broken_rule(before: State, role: Role, make_edit: fn(edit State)) -> Text? {
  var after = copy before, tx = saved_state.fake_tx("ann", march(4).start_of_day(), role.number)
  make_edit(edit after)
  saved_state.run_rules(before, after, edit tx)
  broken = try tx.broken_rule
  "{broken.text()}"
}

test "only staff register adopters" {
  role = each(Role.all)
  broken = broken_rule(State {}, role, state => state.adopters.put("bo", Adopter {
    name: "Bo",
    token_hash: "",
  }))

  expect broken == if role is :staff { none } else { "only staff register adopters" }
}

test "only staff set the hold length and calendar" {
  role = each(Role.all)
  broken = broken_rule(State {}, role, state => state.put_shelter(two_day_shelter()))
  expect broken == if role is :staff { none } else { "only staff set the hold length and calendar" }
}

test "a hold starts when staff record the arrival, and stays on record" {
  rule = "a hold starts when staff record the arrival, and stays on record"
  before = state_with_rex()
  cat = Animal.arrive("a cat", two_day_shelter(), march(4))
  backdated = Animal.arrive("a cat", two_day_shelter(), march(3))
  hurried = Animal.arrive("a cat", Shelter { ..two_day_shelter(), hold_days: 1 }, march(each(1, 4)))
  expect broken_rule(before, :staff, state => state.animals.put("tom", cat)) is none
  expect broken_rule(before, :adopter, state => state.animals.put("tom", cat)) == rule
  expect broken_rule(before, :staff, state => state.animals.put("tom", backdated)) == rule
  expect broken_rule(before, :staff, state => state.animals.put("tom", hurried)) == rule
  expect broken_rule(before, :staff, state => state.animals.put("rex", hurried)) == rule
  expect broken_rule(before, :staff, state => state.animals.put("rex", cat)) == rule
  expect broken_rule(before, :staff, state => state.animals.remove("rex")) == rule
}
