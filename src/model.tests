// Compares the real server with a plain model of SPEC.md and NOTES.md, over generated steps. The
// model uses none of the server's code: it ticks off each day as it begins, as on a wall calendar.
import time
import server/scenarios { Reply, TestClient, day, move_clock, power_loss, start }
import ./main
import ./scenes {
  hand_over, id_of, new_adopter, put_settings, reclaim, refusal, set_up, staff, vet,
}

with scenarios

type Who = Int where 0 <= it <= 2
type Length = Int where 1 <= it <= 3
type DaysAway = Int where -2 <= it <= 2
type Weekday = Int where 0 <= it <= 6  // 0 is Monday

type Action =
  | join(Who)
  | leave(Who)
  | take_off_queue(Who)
  | place_medical_hold(is_vet: Bool)
  | lift_medical_hold(is_vet: Bool)  // the oldest one
  | reclaim
  | hand_over(Who)

type Event =
  | pass_days(Length)
  | enter(hold_days: Length, closed: Weekday)
  | set_day(DaysAway, is_open: Bool)
  | arrive
  | power_loss

// Half of the steps are about one animal, which is named by how many have arrived since.
type Step = happen(Event) | act(newer_animals: Size, Action)
type Steps = List<Step> where it.size <= 150

// ## The model

// Day 0 is Monday 2027-03-01.
fn date_of(number: Int) -> time.Date {
  time.Date.of(2027, 3, 1)?.plus_days(number) else panic("that's a date")
}

type Stray {
  arrived: Int,
  hold_days: Int,
  queue: List<Int> = [],
  medical_holds: Int = 0,
  status: Text = "in_care",
  adopted_by: Int? = none,
}

type Model {
  today: Int = 0,
  hold_days: Int = 2,
  closed_weekday: Int = 6,
  usually_open: Set<Int> = Set(),  // of the days that have begun
  dates: Map<Int, Bool> = Map(),
  strays: List<Stray> = [],
}

fn Model.is_open(self, number: Int) -> Bool {
  if @dates.get(number) is some(is_open) { return is_open }
  if number <= @today { @usually_open.has(number) } else { number % 7 != @closed_weekday }
}

fn Model.release_day(self, stray: Stray) -> Int {
  var last = stray.arrived, left = max(stray.hold_days, @hold_days)
  while left > 0 {
    last += 1
    if @is_open(last) { left -= 1 }
  }

  last + 1
}

// Several steps in a row are often about the same animal, since small numbers are the likeliest.
fn Model.pick(self, newer_animals: Size) -> Int { @strays.size - 1 - newer_animals % @strays.size }

// These return the refusal, or "done".
fn Model.apply(edit self, step: Step) -> Text {
  match step {
    :happen(event) => @undergo(event)
    :act(newer_animals, action) => {
      at = @pick(newer_animals)
      has_waited = @today >= @release_day(@strays[at])
      @strays[at].apply(action, has_waited)
    }
  }
}

fn Model.undergo(edit self, event: Event) -> Text {
  match event {
    :pass_days(count) => for _ in 0..count {
      @today += 1
      if @today % 7 != @closed_weekday { @usually_open.add(@today) }
    }
    :enter(hold_days, closed) => {
      @hold_days = hold_days
      @closed_weekday = closed
      if @today % 7 == closed and @is_open(@today) and not @dates.has(@today) {
        @dates[@today] = false
      }
    }
    :set_day(away, is_open) => {
      if is_open and away <= 0 and not @is_open(@today + away) { return "409 day_has_begun" }
      @dates[@today + away] = is_open
    }
    :arrive => @strays.push(Stray { arrived: @today, hold_days: @hold_days })
    :power_loss => {}
  }

  "done"
}

fn Stray.apply(edit self, action: Action, has_waited: Bool) -> Text {
  if action is :lift_medical_hold(false) { return "403 wrong_role" }
  if @status != "in_care" { return "409 {@status}" }
  match action {
    :join(who) => if not @queue.has(who) { @queue.push(who) }
    :leave(who) | :take_off_queue(who) => {
      _ = @queue.remove(@queue.find(who) else return "404 not_in_queue")
    }
    :place_medical_hold(_) => {
      if @medical_holds == 100 { return "409 too_many_medical_holds" }
      @medical_holds += 1
    }
    :lift_medical_hold(_) => {
      if @medical_holds == 0 { return "404 no_such_medical_hold" }
      @medical_holds -= 1
    }
    :reclaim => @status = "reclaimed"
    :hand_over(who) => {
      if not has_waited { return "409 stray_hold" }
      if @medical_holds > 0 { return "409 medical_hold" }
      if @queue.first() != who { return "409 not_first_in_queue" }
      @status = "adopted"
      @adopted_by = who
    }
  }

  "done"
}

// ## The server

type Kennel { id: Text, medical_holds: List<Text> = [] }
type Desk { adopters: List<TestClient>, kennels: List<Kennel> = [] }

const weekdays: List<Text> = [
  "monday", "tuesday", "wednesday", "thursday", "friday", "saturday", "sunday",
]

fn outcome(reply: Reply) -> Text {
  if reply.status() is 200 | 201 | 204 { "done" } else { refusal(reply) }
}

// Takes a step that the model has just taken.
fn Desk.apply(edit self, step: Step, model: Model) -> Text {
  match step {
    :happen(event) => @undergo(event, model)
    :act(newer, action) => outcome(@kennels[model.pick(newer)].apply(action, @adopters))
  }
}

fn Desk.undergo(edit self, event: Event, model: Model) -> Text {
  match event {
    :pass_days(count) => move_clock(day * count)
    :enter(hold_days, closed) => return outcome(put_settings(hold_days, [weekdays[closed]]))
    :set_day(away, is_open) => {
      path = "/shelter/days/{date_of(model.today + away)}"
      return outcome(staff().put(path, "\{\"open\":{is_open}}"))
    }
    :arrive => {
      @kennels.push(Kennel {
        id: staff().post("/animals", `{"description":"a dog"}`).text_at("id"),
      })
    }
    :power_loss => {
      power_loss()
      start([])
    }
  }

  "done"
}

fn employee(is_vet: Bool) -> TestClient {
  if is_vet { vet() } else { staff() }
}

fn Kennel.apply(edit self, action: Action, adopters: [TestClient]) -> Reply {
  path = "/animals/{@id}"
  match action {
    :join(who) => adopters[who].put("{path}/place", "")
    :leave(who) => adopters[who].delete("{path}/place")
    :take_off_queue(who) => staff().delete("{path}/queue/{id_of(adopters[who])}")
    :place_medical_hold(is_vet) => {
      placed = employee(is_vet).post("{path}/medical-holds", `{"reason":"unwell"}`)
      if placed.status() == 201 { @medical_holds.push(placed.text_at("id")) }
      placed
    }
    :lift_medical_hold(is_vet) => {
      lifted = employee(is_vet).delete("{path}/medical-holds/{@medical_holds.first() else "none"}")
      if lifted.status() == 204 { _ = @medical_holds.remove(0) }
      lifted
    }
    :reclaim => reclaim(path)
    :hand_over(who) => hand_over(path, id_of(adopters[who]))
  }
}

// ## Comparing them

fn check_animal(id: Str, stray: Stray, model: Model) {
  shown = staff().get("/animals/{id}")
  (is_here, release_day) = (stray.status == "in_care", model.release_day(stray))
  is_adoptable = is_here and model.today >= release_day and stray.medical_holds == 0
  expect shown.text_at("status") == stray.status
  expect shown.text_at("arrived_on") == "{date_of(stray.arrived)}"
  expect shown.json_at("release_on") == if is_here { "\"{date_of(release_day)}\"" } else { "null" }
  expect shown.json_at("adoptable") == "{is_adoptable}"
  expect shown.json_at("on_medical_hold") == "{stray.medical_holds > 0}"
  expect shown.int_at("queue_size") == if is_here { stray.queue.size } else { 0 }
}

fn check_places(who: Int, desk: Desk, model: Model) {
  shown = desk.adopters[who].get("/me/places?limit=200")
  var count = 0
  for at, stray in model.strays {
    ahead = stray.queue.find(who) else continue
    (status, place) = match stray.status[..] {
      "in_care" => ("waiting", "{ahead + 1}")
      "reclaimed" => ("reclaimed", "null")
      else =>
        (if stray.adopted_by == who { "adopted_by_you" } else { "adopted_by_another" }, "null")
    }

    expect shown.text_at("places.{count}.animal") == desk.kennels[at].id
    expect shown.text_at("places.{count}.status") == status
    expect shown.json_at("places.{count}.place") == place
    count += 1
  }

  expect shown.int_at("places.size") == count
}

fn compare(step: Step, edit desk: Desk, edit model: Model) {
  expected = model.apply(step)
  expect desk.apply(step, model) == expected
  for at, stray in model.strays { check_animal(desk.kennels[at].id, stray, model) }

  for who in 0..=2 { check_places(who, desk, model) }
}

fn compare_all(steps: [Step]) {
  scenarios.run(main.main, settings: scenes.server_settings(), () => {
    set_up(2, closed: ["sunday"])
    var model = Model {}
    var desk = Desk { adopters: [new_adopter("ann"), new_adopter("bo"), new_adopter("cy")] }
    for _ in 0..2 { compare(:happen(:arrive), edit desk, edit model) }

    for step in steps { compare(step, edit desk, edit model) }

    // Few generated runs reach a handover, so each one ends by trying daily until it does.
    at = model.strays.find_last_where(stray => stray.status == "in_care") else return
    newer = model.strays.size - 1 - at
    while model.strays[at].medical_holds > 0 {
      compare(:act(newer, :lift_medical_hold(true)), edit desk, edit model)
    }

    compare(:act(newer, :join(0)), edit desk, edit model)
    while model.strays[at].status == "in_care" {
      compare(:happen(:pass_days(1)), edit desk, edit model)
      for who in 0..=2 { compare(:act(newer, :hand_over(who)), edit desk, edit model) }
    }
  })
}

test "the server agrees with a plain model" (steps: Steps) {
  set_time_limit(5m)
  compare_all(steps)
}
