// Compares the real server with a plain model of SPEC.md and NOTES.md, over generated steps. The
// model uses none of the server's code: it ticks off each day as it ends, as on a wall calendar.
import time
import server/scenarios { Reply, TestClient, day, move_clock }
import ./main
import ./scenes { hand_over, id_of, new_adopter, new_animal, reclaim, set_up, staff, vet }

with scenarios

type Who = Int where 0 <= it <= 2
type Length = Int where 1 <= it <= 3
type DaysAway = Int where -2 <= it <= 2
type ClosedDay = Int where 0 <= it <= 6  // 0 is Monday

type Step =
  | pass_days(Length)
  | enter(hold_days: Length, closed: ClosedDay)
  | set_day(DaysAway, is_open: Bool)
  | join(Who)
  | leave(Who)
  | place_medical_hold
  | lift_medical_hold(is_vet: Bool)
  | reclaim
  | hand_over(Who)

// Day 0 is Monday 2027-03-01. It has one animal, and another arrives when that one leaves.
type Model {
  today: Int = 0,
  open_days: Set<Int> = Set(),  // of those that have begun
  planned: Map<Int, Bool> = Map(),
  closed_weekday: Int = 6,
  hold_days: Int = 2,
  arrived: Int = 0,
  hold_days_at_arrival: Int = 2,
  queue: List<Int> = [],
  medical_holds: Int = 0,
}

fn Model.is_adoptable(self) -> Bool {
  waited = @open_days.count(open_day => @arrived < open_day < @today)
  waited >= @hold_days and waited >= @hold_days_at_arrival and @medical_holds == 0
}

fn Model.next_animal(edit self) {
  @arrived = @today
  @hold_days_at_arrival = @hold_days
  @queue = []
  @medical_holds = 0
}

// Returns whether the step is allowed.
fn Model.apply(edit self, step: Step) -> Bool {
  match step {
    :pass_days(count) => for _ in 0..count {
      @today += 1
      if @planned.get(@today) else (@today % 7 != @closed_weekday) { @open_days.add(@today) }
    }
    :enter(hold_days, closed) => {
      @hold_days = hold_days
      @closed_weekday = closed
      if @today % 7 == closed and not @planned.has(@today) { @open_days.retain(d => d != @today) }
    }
    :set_day(away, is_open) => {
      date = @today + away
      if is_open and away <= 0 and not @open_days.has(date) { return false }
      @planned[date] = is_open
      if not is_open { @open_days.retain(d => d != date) }
    }
    :join(who) => if not @queue.has(who) { @queue.push(who) }
    :leave(who) => _ = @queue.remove(@queue.find(who) else return false)
    :place_medical_hold => {
      if @medical_holds == 100 { return false }
      @medical_holds += 1
    }
    :lift_medical_hold(is_vet) => {
      if not is_vet or @medical_holds == 0 { return false }
      @medical_holds -= 1
    }
    :reclaim => @next_animal()
    :hand_over(who) => {
      if not @is_adoptable() or @queue.first() != who { return false }
      @next_animal()
    }
  }

  true
}

type Desk { adopters: List<TestClient>, animal: Text, medical_holds: List<Text> = [] }

const weekdays: List<Text> = [
  "monday", "tuesday", "wednesday", "thursday", "friday", "saturday", "sunday",
]

fn was_done(reply: Reply) -> Bool {
  expect reply.status() is 200 | 201 | 204 | 403 | 404 | 409
  reply.status() < 300
}

fn Desk.next_animal(edit self) {
  @animal = new_animal()
  @medical_holds = []
}

// Takes the step on the server, and returns whether it was allowed.
fn Desk.apply(edit self, step: Step, today: Int) -> Bool {
  match step {
    :pass_days(count) => move_clock(day * count)
    :enter(hold_days, closed) => set_up(hold_days, closed: [weekdays[closed]])
    :set_day(away, is_open) => {
      date = time.Date.of(2027, 3, 1)?.plus_days(today + away) else panic("that's a date")
      return was_done(staff().put("/shelter/days/{date}", "\{\"open\":{is_open}}"))
    }
    :join(who) => return was_done(@adopters[who].put("{@animal}/place", ""))
    :leave(who) => return was_done(@adopters[who].delete("{@animal}/place"))
    :place_medical_hold => {
      placed = staff().post("{@animal}/medical-holds", `{"reason":"unwell"}`)
      if not was_done(placed) { return false }
      @medical_holds.push("{@animal}/medical-holds/{placed.text_at("id")}")
    }
    :lift_medical_hold(is_vet) => {
      path = @medical_holds.last() else "{@animal}/medical-holds/none"
      if not was_done((if is_vet { vet() } else { staff() }).delete(path)) { return false }
      _ = @medical_holds.pop()
    }
    :reclaim => {
      if not was_done(reclaim(@animal)) { return false }
      @next_animal()
    }
    :hand_over(who) => {
      if not was_done(hand_over(@animal, id_of(@adopters[who]))) { return false }
      @next_animal()
    }
  }

  true
}

fn compare(step: Step, edit desk: Desk, edit model: Model) {
  expect desk.apply(step, model.today) == model.apply(step)
  shown = staff().get(desk.animal)
  expect shown.json_at("adoptable") == "{model.is_adoptable()}"
  expect shown.int_at("queue_size") == model.queue.size
  for ahead, who in model.queue {
    expect desk.adopters[who].get("{desk.animal}/place").int_at("place") == ahead + 1
  }
}

test "the server agrees with a plain model" (steps: List<Step>) {
  set_time_limit(5m)
  scenarios.run(main.main, settings: scenes.server_settings(), () => {
    set_up(2, closed: ["sunday"])
    adopters = [new_adopter("ann"), new_adopter("bo"), new_adopter("cy")]
    var model = Model {}, desk = Desk { adopters, animal: new_animal() }
    for step in steps { compare(step, edit desk, edit model) }

    // Few generated runs reach a handover, so each one ends by trying daily until it does.
    while model.medical_holds > 0 { compare(:lift_medical_hold(true), edit desk, edit model) }

    compare(:join(0), edit desk, edit model)
    while not model.queue.is_empty() {
      compare(:pass_days(1), edit desk, edit model)
      for who in 0..=2 { compare(:hand_over(who), edit desk, edit model) }
    }
  })
}
