// These tests break each rule in `State.rules` on purpose. The routes never do, so nothing else
// would notice if a rule were weakened or removed.
import time { Date }
import ./calendar { Calendar, DayHasBegun }
import ./shelter { HoldDays, ZoneName }
import ./samples { march, medical_hold, rex, two_day_shelter }

fn state_with_rex(queue: [Str] = []) -> State {
  var state = State {}
  state.put_shelter(two_day_shelter())
  state.animals.put("rex", rex(queue))
  state
}

fn state_with_sick_rex() -> State {
  var state = state_with_rex(["bo"])
  _ = state.edit_animal("rex", animal => animal.place_medical_hold(medical_hold("cough")))
  state
}

// Returns the name of the rule that this edit breaks on 4 March, if there is one. Ann makes it.
fn broken_rule(before: State, role: Role, make_edit: fn(edit State)) -> Text? {
  broken_rule_on(4, before, role, make_edit)
}

fn broken_rule_on(day: Int, before: State, role: Role, make_edit: fn(edit State)) -> Text? {
  var after = copy before, tx = saved_state.fake_tx("ann", march(day).start_of_day(), role.number)
  make_edit(edit after)
  saved_state.run_rules(before, after, edit tx)
  broken = try tx.broken_rule
  "{broken.text()}"
}

test "only staff register adopters" {
  role = each(Role.all)
  broken = broken_rule(State {}, role, state => state.adopters.put("bo", Adopter {
    name: "Bo",
    token_hash: "",
  }))

  expect broken == if role is :staff { none } else { "only staff register adopters" }
}

test "only staff set the hold length and calendar" {
  role = each(Role.all)
  broken = broken_rule(State {}, role, state => state.put_shelter(two_day_shelter()))
  expect broken == if role is :staff { none } else { "only staff set the hold length and calendar" }
}

// The shelter is closed on Tuesday the 2nd by its week, and on the 4th and 5th by date.
fn calendar_with_closures() -> Calendar {
  var calendar = Calendar([:tuesday], march(1))
  for day in [4, 5] { calendar.set_exception(march(day), false, today: march(1)) }

  calendar
}

fn may_change_calendar(time_zone: ZoneName, change: fn(edit Calendar) fails DayHasBegun) -> Bool {
  var before = State {}
  var shelter = Shelter { hold_days: 2, time_zone, calendar: calendar_with_closures() }
  before.put_shelter(shelter)
  change(edit shelter.calendar)
  broken = broken_rule(before, :staff, state => state.put_shelter(shelter))
  expect broken is none or broken == "a closed day that has begun stays closed"
  broken is none
}

test "a closed day that has begun stays closed, even if a route is wrong about today" {
  earlier = Date { year: 2027, month: 2, day: 1 }
  expect may_change_calendar("UTC", it => it.set_exception(march(5), true, earlier))
  expect may_change_calendar("UTC", it => it.set_exception(march(3), false, earlier))
  expect may_change_calendar("UTC", it => it.set_week([], march(2)))
  expect not may_change_calendar("UTC", it => it.set_exception(march(each(1, 2, 4)), true, earlier))
  expect not may_change_calendar("UTC", it => it.set_exception(march(4), none, earlier))
  expect not may_change_calendar("UTC", it => it.set_week([], march(1)))
  expect not may_change_calendar("UTC", it => it.set_week([:tuesday], earlier))
  expect not may_change_calendar("UTC", it => it = Calendar([:tuesday], march(1)))

  // It's still the 3rd there.
  expect may_change_calendar("Pacific/Honolulu", it => it.set_exception(march(4), true, earlier))
}

test "the calendar can't be removed, to start again without its past" {
  expect broken_rule(state_with_rex(), :staff, state => state.shelters.remove(shelter_key))
    == "a closed day that has begun stays closed"
}

test "the clocks move by at most 20 hours while an animal is in care" {
  rule = "the clocks move by at most 20 hours while an animal is in care"
  var in_care = state_with_rex()
  in_care.put_shelter(Shelter { ..two_day_shelter(), time_zone: "Pacific/Honolulu" })
  near = Shelter { ..two_day_shelter(), time_zone: "Asia/Tokyo", zone_changes: 1 }
  expect broken_rule(in_care, :staff, state => state.put_shelter(near)) is none

  moved = Shelter { ..near, time_zone: "Pacific/Auckland" }
  var all_gone = copy in_care
  reclaim_rex(edit all_gone)
  expect broken_rule(all_gone, :staff, state => state.put_shelter(moved)) is none
  expect broken_rule(in_care, :staff, state => state.put_shelter(moved)) == rule

  // Nor may it move in the change in which the last one leaves, or the first one comes.
  expect broken_rule(in_care, :staff, state => {
    reclaim_rex(edit state)
    state.put_shelter(moved)
  }) == rule

  expect broken_rule(all_gone, :staff, state => {
    state.animals.put("tom", Animal.arrive("a cat", moved, march(4)))
    state.put_shelter(moved)
  }) == rule
}

fn may_count_zone_changes(time_zone: ZoneName, zone_changes: Size) -> Bool {
  var before = State {}
  before.put_shelter(Shelter { ..two_day_shelter(), zone_changes: 5 })
  after = Shelter { ..two_day_shelter(), time_zone, zone_changes }
  broken = broken_rule(before, :staff, state => state.put_shelter(after))
  expect broken is none or broken == "each new time zone adds an open day"
  broken is none
}

test "each new time zone adds an open day, and nothing else adds one or takes it back" {
  count = each(0, 4, 5, 6, 7)
  expect may_count_zone_changes("Asia/Tokyo", count) == (count == 6)
  expect may_count_zone_changes("UTC", count) == (count == 5)
}

fn may_count_hold_changes(hold_days: HoldDays, hold_changes: Size) -> Bool {
  var before = State {}
  before.put_shelter(Shelter { ..two_day_shelter(), hold_changes: 5 })
  after = Shelter { ..two_day_shelter(), hold_days, hold_changes }
  broken = broken_rule(before, :staff, state => state.put_shelter(after))
  expect broken is none or broken == "each new hold length is counted"
  broken is none
}

test "each new hold length is counted, and nothing else moves the count" {
  count = each(0, 4, 5, 6, 7)
  expect may_count_hold_changes(each(1, 3), count) == (count == 6)
  expect may_count_hold_changes(2, count) == (count == 5)
}

test "a hold starts when staff record the arrival, and stays on record" {
  rule = "a hold starts when staff record the arrival, and stays on record"
  before = state_with_rex()
  cat = Animal.arrive("a cat", two_day_shelter(), march(4))
  backdated = Animal.arrive("a cat", two_day_shelter(), march(3))
  hurried = Animal.arrive("a cat", Shelter { ..two_day_shelter(), hold_days: 1 }, march(each(1, 4)))
  expect broken_rule(before, :staff, state => state.animals.put("tom", cat)) is none
  expect broken_rule(before, :adopter, state => state.animals.put("tom", cat)) == rule
  expect broken_rule(before, :staff, state => state.animals.put("tom", backdated)) == rule
  expect broken_rule(before, :staff, state => state.animals.put("tom", hurried)) == rule
  expect broken_rule(before, :staff, state => state.animals.put("rex", hurried)) == rule
  expect broken_rule(before, :staff, state => state.animals.put("rex", cat)) == rule
  expect broken_rule(before, :staff, state => state.animals.remove("rex")) == rule

  // These would miss the day that the next time zone adds.
  ahead = Shelter { ..two_day_shelter(), zone_changes: 1 }
  for (id, day) in [("tom", 4), ("rex", 1)] {
    exempt = Animal.arrive("a dog", ahead, march(day))
    expect broken_rule(before, :staff, state => state.animals.put(id, exempt)) == rule
  }
}

fn may_change_queue(role: Role, before: [Str], after: [Str]) -> Bool {
  broken = broken_rule(state_with_rex(before), role, state => state.animals.put("rex", rex(after)))
  expect broken is none
    or broken == "adopters join at the back, and only they or staff give up a place"
  broken is none
}

test "adopters join at the back, and only they or staff give up a place" {
  expect may_change_queue(:adopter, ["bo"], ["bo", "ann"])
  expect may_change_queue(:adopter, ["bo", "ann", "cy"], ["bo", "cy"])
  expect may_change_queue(:staff, ["bo", "cy"], ["cy"])
  expect not may_change_queue(:adopter, ["bo"], ["ann", "bo"])
  expect not may_change_queue(:adopter, ["bo"], ["bo", "cy"])
  expect not may_change_queue(:adopter, ["bo", "ann"], ["ann"])
  expect not may_change_queue(:adopter, ["ann", "bo", "cy"], ["cy", "bo"])
  expect not may_change_queue(:staff, ["bo", "cy"], ["cy", "bo"])
  expect not may_change_queue(:staff, ["bo"], ["bo", "ann"])
  expect not may_change_queue(:veterinarian, ["bo", "cy"], ["cy"])
}

fn reclaim_rex(edit state: State) {
  _ = state.edit_animal("rex", animal => animal.reclaim("Olga", Moment.epoch(), "sam"))
}

test "only staff let an animal leave" {
  role = each(Role.all)
  broken = broken_rule(state_with_rex(), role, state => reclaim_rex(edit state))
  expect broken == if role is :staff { none } else { "only staff let an animal leave" }
}

test "nothing changes once an animal has left" {
  var before = state_with_rex()
  reclaim_rex(edit before)
  expect broken_rule(before, :staff, state => state.animals.put("rex", rex([])))
    == "nothing changes once an animal has left"
}

test "an animal is adopted only after its holds, by the first in its queue" {
  rule = "an animal is adopted only after its holds, by the first in its queue"
  var adopted = rex(["bo"])
  adopted.hand_over("bo", two_day_shelter(), march(4).start_of_day(), "sam")
  var longer_hold = state_with_rex(["bo"])
  longer_hold.put_shelter(Shelter { ..two_day_shelter(), hold_days: 3 })

  expect broken_rule(state_with_rex(["bo"]), :staff, state => state.animals.put("rex", adopted))
    is none
  before = each(longer_hold, state_with_sick_rex(), state_with_rex(["cy", "bo"]))
  expect broken_rule(before, :staff, state => state.animals.put("rex", adopted)) == rule
}

test "only a veterinarian lifts a medical hold" {
  role = each(Role.all)
  broken = broken_rule(state_with_sick_rex(), role, state => {
    _ = state.edit_animal("rex", animal => animal.lift_medical_hold("cough"))
  })

  expect broken
    == if role is :veterinarian { none } else { "only a veterinarian lifts a medical hold" }
}

test "swapping a medical hold for another counts as lifting it" {
  var swapped = rex(["bo"])
  swapped.place_medical_hold(medical_hold("fleas"))
  expect broken_rule(state_with_sick_rex(), :staff, state => state.animals.put("rex", swapped))
    == "only a veterinarian lifts a medical hold"
}

test "a full calendar takes no more dates, even from a new week that closes today" {
  var state = State {}, shelter = two_day_shelter()
  for ahead in 0..10_000 {
    date = march(10).plus_days(ahead) else panic("that's a date")
    shelter.calendar.set_exception(date, false, today: march(1))
  }

  state.put_shelter(shelter)
  shelter.calendar.set_week([:thursday], today: march(4))
  expect state.put_shelter(shelter) fails error.Error { status: 409, .. }
  shelter.calendar.set_exception(march(10), none, today: march(4))
  expect state.put_shelter(shelter) succeeds
}

fn staff_on(day: Int) -> Tx {
  saved_state.fake_tx("sam", march(day).start_of_day(), Role.staff.number)
}

fn set_hold_days(edit state: State, hold_days: HoldDays) {
  var shelter = state.shelter()
  shelter.set_hold_days(hold_days)
  state.put_shelter(shelter)
}

// The code with which an offer of Rex is refused on 4 March.
fn offer_refusal(edit state: State, adopter: Str) -> Text? {
  _ = state.make_offer(staff_on(4), "rex", adopter, 1) catch refusal { return "{refusal.code}" }
  none
}

test "an animal has at most 100 offers, including one that new settings have cancelled" {
  var state = state_with_rex(["ann", "bo"])
  for number in 0..100 {
    set_hold_days(edit state, 1 + number % 2)
    _ = state.make_offer(staff_on(4), "rex", "ann", 1 + number % 30)
  }

  expect offer_refusal(edit state, "ann") == "already_offered"
  set_hold_days(edit state, 1)
  expect offer_refusal(edit state, "bo") == "not_first_in_queue"
  expect offer_refusal(edit state, "ann") == "too_many_offers"
  expect state.offers("rex").map(offer => Int(offer.days)) == List.filled_by(100, at => 1 + at % 30)
}

// Bo has until the end of 5 March.
fn state_with_offer() -> State {
  var state = state_with_rex(["bo", "cy"])
  _ = state.make_offer(staff_on(4), "rex", "bo", 1)
  state
}

fn bos_offer() -> Offer { state_with_offer().offers("rex")[0] }

fn state_with_cancelled_offer() -> State {
  var state = state_with_offer()
  set_hold_days(edit state, 1)
  state
}

fn broken_by_offer(day: Int, before: State, role: Role, offer: Offer) -> Text? {
  broken_rule_on(day, before, role, state => state.latest_offers.put("rex", offer))
}

test "staff make an offer, one at a time, where a handover could be" {
  rule = "staff make an offer, one at a time, where a handover could be"
  (before, offer) = (state_with_rex(["bo", "cy"]), bos_offer())
  expect broken_by_offer(4, before, :staff, offer) is none
  expect broken_by_offer(4, before, each(:adopter, :veterinarian), offer) == rule
  expect broken_by_offer(3, before, :staff, Offer { ..offer, offered_on: march(3) }) == rule
  expect broken_by_offer(5, before, :staff, offer) == rule
  expect broken_by_offer(4, before, :staff, Offer { ..offer, adopter: "cy" }) == rule
  expect broken_by_offer(4, before, :staff, Offer { ..offer, settings_changes: 1 }) == rule
  expect broken_by_offer(4, state_with_sick_rex(), :staff, offer) == rule
  expect broken_by_offer(4, state_with_offer(), :staff, Offer { ..offer, days: 2 }) == rule
}

test "an offer ends once, and stays on record" {
  rule = "an offer ends once, and stays on record"
  (open, cancelled) = (state_with_offer(), state_with_cancelled_offer())
  left = Offer { ..bos_offer(), ending: :left_queue }
  var ended = copy open
  ended.latest_offers.put("rex", left)
  expect broken_by_offer(4, open, :staff, left) is none
  expect broken_by_offer(4, open, :staff, Offer { ..left, days: 2 }) == rule
  expect broken_by_offer(4, cancelled, :staff, left) == rule
  expect broken_by_offer(4, ended, :staff, Offer { ..left, ending: :collected }) == rule
  expect broken_by_offer(4, ended, :staff, bos_offer()) == rule
  expect broken_rule(open, :staff, state => state.latest_offers.remove("rex")) == rule

  var replaced = copy cancelled
  _ = replaced.make_offer(staff_on(4), "rex", "bo", 1)
  expect broken_rule(cancelled, :staff, state => state = copy replaced) is none
  expect broken_rule(replaced, :staff, state => state.earlier_offers.remove(("rex", 0))) == rule
  number = each(0, 1)
  expect broken_rule(replaced, :staff, state => state.earlier_offers.put(("rex", number), left))
    == rule
}

test "no offer outlasts the adopter's turn, a medical hold or the animal's stay" {
  var sick = rex(["bo", "cy"]), reclaimed = rex(["bo", "cy"])
  sick.place_medical_hold(medical_hold("cough"))
  reclaimed.reclaim("Olga", Moment.epoch(), "sam")
  changed = each(sick, reclaimed, rex(["cy"]))
  expect broken_rule(state_with_offer(), :staff, state => state.animals.put("rex", changed))
    == "no offer outlasts the adopter's turn, a medical hold or the animal's stay"
  expect broken_rule(state_with_offer(), :staff, state => {
    _ = state.edit_animal("rex", animal => animal = changed)
  }) is none
}

test "only staff record a no-show, and only once the adopter is overdue" {
  rule = "only staff record a no-show, and only once the adopter is overdue"
  (day, role) = (each(5, 6), each(Role.all))
  expected: Text? = if day == 6 and role is :staff { none } else { rule }
  missed = Offer { ..bos_offer(), ending: :no_show(march(5)) }
  expect broken_by_offer(day, state_with_offer(), role, missed) == expected
}

test "a place becomes a no-show only if that adopter's own open offer is overdue" {
  (day, adopter, is_open) = (each(5, 6), each("bo", "cy"), each(false, true))
  before = if is_open { state_with_offer() } else { state_with_cancelled_offer() }
  broken = broken_rule_on(day, before, :staff, state => {
    _ = state.edit_animal("rex", animal => animal.leave_as_no_show(adopter))
  })

  rule = "only staff record a no-show, and only once the adopter is overdue"
  expect broken == if day == 6 and adopter == "bo" and is_open { none } else { rule }
}

fn with_saved_date(day: Int, take state: State) -> State {
  var shelter = state.shelter()
  shelter.calendar.set_week([], today: march(day))
  state.put_shelter(shelter)
  state
}

test "there's no adoption, offer or no-show while the saved date is over two days after today" {
  rule = "there's no adoption, offer or no-show while the saved date is over two days after today"
  days_ahead = each(0, 1, 2, 3, 20)
  expected: Text? = if days_ahead > 2 { rule } else { none }
  due = with_saved_date(4 + days_ahead, state_with_rex(["bo", "cy"]))
  var adopted = rex(["bo", "cy"])
  adopted.hand_over("bo", two_day_shelter(), march(4).start_of_day(), "sam")
  expect broken_rule(due, :staff, state => state.animals.put("rex", adopted)) == expected
  expect broken_by_offer(4, due, :staff, bos_offer()) == expected

  overdue = with_saved_date(6 + days_ahead, state_with_offer())
  missed = Offer { ..bos_offer(), ending: :no_show(march(5)) }
  expect broken_by_offer(6, overdue, :staff, missed) == expected
  expect broken_rule_on(6, overdue, :staff, state => {
    _ = state.edit_animal("rex", animal => animal.leave_as_no_show("bo"))
  }) == expected

  expect broken_rule_on(6, overdue, :staff, state => reclaim_rex(edit state)) is none
}
