// These tests break each rule in `State.rules` on purpose. The routes never do, so nothing else
// would notice if a rule were weakened or removed.
import ./calendar { Calendar }
import ./dates { march }

fn two_day_shelter() -> Shelter {
  Shelter { hold_days: 2, time_zone: "UTC", calendar: Calendar([], march(1)) }
}

// Returns the name of the rule that this edit breaks, if there is one.
fn broken_rule(before: State, role: Role, make_edit: fn(edit State)) -> Text? {
  var after = copy before, tx = saved_state.fake_tx("ann", Moment.epoch(), role.number)
  make_edit(edit after)
  saved_state.run_rules(before, after, edit tx)
  broken = try tx.broken_rule
  "{broken.text()}"
}

test "only staff register adopters" {
  role = each(Role.all)
  broken = broken_rule(State {}, role, state => state.adopters.put("bo", Adopter {
    name: "Bo",
    token_hash: "",
  }))

  expect broken == if role is :staff { none } else { "only staff register adopters" }
}

test "only staff set the hold length and calendar" {
  role = each(Role.all)
  broken = broken_rule(State {}, role, state => state.put_shelter(two_day_shelter()))
  expect broken == if role is :staff { none } else { "only staff set the hold length and calendar" }
}
