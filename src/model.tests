// Compares the real server with a plain model of SPEC.md and NOTES.md, over generated steps. The
// model uses none of the server's code: it ticks off each day as it begins, as on a wall calendar.
import json
import time
import server/scenarios { Reply, TestClient, power_loss, start }
import ./main
import ./scenes {
  hand_over, id_of, new_adopter, put_settings, put_time_zone, reclaim, refusal, set_clock, set_up,
  staff, vet,
}

with scenarios

type Who = Int where 0 <= it <= 2
type Length = Int where 1 <= it <= 3
type DaysAway = Int where -2 <= it <= 2
type Weekday = Int where 0 <= it <= 6               // 0 is Monday
type Week { open: Weekday, closed: List<Weekday> }  // `open` wins, so that a week has an open day

// These are up to 25 hours apart, so a change of zone can move today by two days either way.
table Zone   | id: Str              | minutes_ahead: Int {
  new_york   | "America/New_York"   | -300
  utc        | "UTC"                | 0
  kolkata    | "Asia/Kolkata"       | 330
  kiritimati | "Pacific/Kiritimati" | 840
  pago_pago  | "Pacific/Pago_Pago"  | -660
}

type Action =
  | join(Who)
  | leave(Who)
  | take_off_queue(Who)
  | place_medical_hold(is_vet: Bool)
  | lift_medical_hold(is_vet: Bool)  // the oldest one
  | reclaim
  | hand_over(Who)

type Event =
  | pass_days(Length)
  | wait_for_midnight(is_minute_early: Bool)
  | enter(hold_days: Length, Week, new_zone: Zone?)
  | change_zone(Zone)
  | set_day(DaysAway, is_open: Bool?)  // none puts it back to the usual week
  | arrive
  | power_loss

// Half of the steps are about one animal, which is named by how many have arrived since.
type Step = happen(Event) | act(newer_animals: Size, Action)
type Steps = List<Step> where it.size <= 75

// ## The model

// Days count from Monday 2027-03-01, and minutes from its start in UTC.
fn date_of(number: Int) -> time.Date {
  time.Date.of(2027, 3, 1)?.plus_days(number) else panic("that's a date")
}

const minutes_a_day = 1_440

// New York's clocks go forward on March's second Sunday, and back on November's first.
fn is_summer_time(minute: Int) -> Bool {
  number = minute / minutes_a_day
  sunday = number - (number + 1) % 7
  latest = date_of(sunday)
  if latest.month == 3 and 8 <= latest.day <= 14 { return minute >= sunday * minutes_a_day + 420 }
  if latest.month == 11 and latest.day <= 7 { return minute < sunday * minutes_a_day + 360 }
  (latest.month == 3 and latest.day > 14) or 4 <= latest.month <= 10
}

fn Zone.clock_at(self, minute: Int) -> Int {
  summer = if self is :new_york and is_summer_time(minute) { 60 } else { 0 }
  minute + @minutes_ahead + summer
}

fn Zone.day_at(self, minute: Int) -> Int { @clock_at(minute) / minutes_a_day }

fn Week.closed_days(self) -> List<Int> {
  @closed.filter(weekday => weekday != @open).map(weekday => Int(weekday))
}

type Stray {
  arrived: Int,
  hold_days: Int,
  extra_days: Int = 0,
  queue: List<Int> = [],
  medical_holds: Int = 0,
  status: Text = "in_care",
  adopted_by: Int? = none,
}

// This is noon, in UTC, on the Thursday before New York's clocks go forward.
const start_minute = 10 * minutes_a_day + 720

type Model {
  zone: Zone,
  minute: Int = start_minute,
  today: Int,
  last_page: Int,  // the latest day that has begun, which is after today if a zone turned that back
  hold_days: Int = 2,
  closed_weekdays: List<Int> = [6],
  usually_open: Set<Int> = Set(),  // the days that were open by their weekday as they began
  cut_short: Set<Int> = Set(),     // those whose weekday was closed before they ended
  dates: Map<Int, Bool> = Map(),
  strays: List<Stray> = [],
}

fn Model.is_usually_open(self, number: Int) -> Bool {
  if number > @last_page { return not @closed_weekdays.has(number % 7) }
  @usually_open.has(number) and not @cut_short.has(number)
}

fn Model.is_open(self, number: Int) -> Bool { @dates.get(number) else @is_usually_open(number) }

// Turns the calendar to the day that the clock shows. A new zone can turn it back.
fn Model.turn_page(edit self) {
  @today = @zone.day_at(@minute)
  while @last_page < @today {
    if @is_usually_open(@last_page + 1) { @usually_open.add(@last_page + 1) }
    @last_page += 1
  }
}

fn Model.has_animals_in_care(self) -> Bool { @strays.any(stray => stray.status == "in_care") }

fn Model.release_day(self, stray: Stray) -> Int {
  var last = stray.arrived, left = max(stray.hold_days, @hold_days) + stray.extra_days
  while left > 0 {
    last += 1
    if @is_open(last) { left -= 1 }
  }

  last + 1
}

// Several steps in a row are often about the same animal, since small numbers are the likeliest.
fn Model.pick(self, newer_animals: Size) -> Int { @strays.size - 1 - newer_animals % @strays.size }

// These return the refusal, or "done".
fn Model.apply(edit self, step: Step) -> Text {
  match step {
    :happen(event) => @undergo(event)
    :act(newer_animals, action) => {
      at = @pick(newer_animals)
      has_waited = @today >= @release_day(@strays[at])
      @strays[at].apply(action, has_waited)
    }
  }
}

fn Model.undergo(edit self, event: Event) -> Text {
  match event {
    :pass_days(count) => {
      @minute += count * minutes_a_day
      @turn_page()
    }
    :wait_for_midnight(is_minute_early) => {
      var midnight = (@minute + 1).round_up(30)
      while @zone.day_at(midnight) == @today { midnight += 30 }

      @minute = if is_minute_early { midnight - 1 } else { midnight }
      @turn_page()
    }
    :enter(hold_days, week, new_zone) => {
      zone = new_zone else @zone
      if zone != @zone and @has_animals_in_care() { return "409 animals_in_care" }
      @zone = zone
      @turn_page()

      // The new week applies from tomorrow, even if that had begun in another zone.
      today = @today
      @usually_open.retain(number => number <= today)
      @cut_short.retain(number => number < today)
      @last_page = today

      @hold_days = hold_days
      @closed_weekdays = week.closed_days()
      if @is_usually_open(@today) and @closed_weekdays.has(@today % 7) {
        @cut_short.add(@today)
        _ = @dates.get_or_insert(@today, false)
      }
    }
    :change_zone(zone) => if zone != @zone {
      minutes_apart = (zone.clock_at(@minute) - @zone.clock_at(@minute)).abs()
      if minutes_apart > 20 * 60 and @has_animals_in_care() { return "409 zones_too_far_apart" }
      @zone = zone
      @turn_page()
      for edit stray in @strays {
        if stray.status == "in_care" { stray.extra_days += 1 }
      }
    }
    :set_day(away, is_open) => {
      date = @today + away
      would_be_open = is_open else @is_usually_open(date)
      if away <= 0 and would_be_open and not @is_open(date) { return "409 day_has_begun" }
      if is_open is none and not @cut_short.has(date) {
        _ = @dates.swap_remove(date)
      } else {
        @dates[date] = would_be_open
      }
    }
    :arrive => @strays.push(Stray { arrived: @today, hold_days: @hold_days })
    :power_loss => {}
  }

  "done"
}

fn Stray.apply(edit self, action: Action, has_waited: Bool) -> Text {
  if action is :lift_medical_hold(false) { return "403 wrong_role" }
  if @status != "in_care" { return "409 {@status}" }
  match action {
    :join(who) => if not @queue.has(who) { @queue.push(who) }
    :leave(who) | :take_off_queue(who) => {
      _ = @queue.remove(@queue.find(who) else return "404 not_in_queue")
    }
    :place_medical_hold(_) => {
      if @medical_holds == 100 { return "409 too_many_medical_holds" }
      @medical_holds += 1
    }
    :lift_medical_hold(_) => {
      if @medical_holds == 0 { return "404 no_such_medical_hold" }
      @medical_holds -= 1
    }
    :reclaim => @status = "reclaimed"
    :hand_over(who) => {
      if not has_waited { return "409 stray_hold" }
      if @medical_holds > 0 { return "409 medical_hold" }
      if @queue.first() != who { return "409 not_first_in_queue" }
      @status = "adopted"
      @adopted_by = who
    }
  }

  "done"
}

// ## The server

type Kennel { id: Text, medical_holds: List<Text> = [] }
type Desk { adopters: List<TestClient>, kennels: List<Kennel> = [] }

const weekdays: List<Text> = [
  "monday", "tuesday", "wednesday", "thursday", "friday", "saturday", "sunday",
]

fn set_clock_to(minute: Int) {
  set_clock(time.format(date_of(0).start_of_day() + 1m * minute))
}

fn outcome(reply: Reply) -> Text {
  if reply.status() is 200 | 201 | 204 { "done" } else { refusal(reply) }
}

// Takes a step that the model has just taken.
fn Desk.apply(edit self, step: Step, model: Model) -> Text {
  match step {
    :happen(event) => @undergo(event, model)
    :act(newer, action) => outcome(@kennels[model.pick(newer)].apply(action, @adopters))
  }
}

fn Desk.undergo(edit self, event: Event, model: Model) -> Text {
  match event {
    :pass_days(_) | :wait_for_midnight(_) => set_clock_to(model.minute)
    :enter(hold_days, week, new_zone) => {
      closed = week.closed_days().map(weekday => weekdays[weekday])
      return outcome(put_settings(hold_days, closed, (new_zone else model.zone).id))
    }
    :change_zone(zone) => return outcome(put_time_zone(zone.id))
    :set_day(away, is_open) => {
      path = "/shelter/days/{date_of(model.today + away)}"
      wanted = is_open else return outcome(staff().delete(path))
      return outcome(staff().put(path, "\{\"open\":{wanted}}"))
    }
    :arrive => {
      @kennels.push(Kennel {
        id: staff().post("/animals", `{"description":"a dog"}`).text_at("id"),
      })
    }
    :power_loss => {
      power_loss()
      start([])
    }
  }

  "done"
}

fn employee(is_vet: Bool) -> TestClient {
  if is_vet { vet() } else { staff() }
}

fn Kennel.apply(edit self, action: Action, adopters: [TestClient]) -> Reply {
  path = "/animals/{@id}"
  match action {
    :join(who) => adopters[who].put("{path}/place", "")
    :leave(who) => adopters[who].delete("{path}/place")
    :take_off_queue(who) => staff().delete("{path}/queue/{id_of(adopters[who])}")
    :place_medical_hold(is_vet) => {
      placed = employee(is_vet).post("{path}/medical-holds", `{"reason":"unwell"}`)
      if placed.status() == 201 { @medical_holds.push(placed.text_at("id")) }
      placed
    }
    :lift_medical_hold(is_vet) => {
      lifted = employee(is_vet).delete("{path}/medical-holds/{@medical_holds.first() else "none"}")
      if lifted.status() == 204 { _ = @medical_holds.remove(0) }
      lifted
    }
    :reclaim => reclaim(path)
    :hand_over(who) => hand_over(path, id_of(adopters[who]))
  }
}

// ## Comparing them

fn check_shelter(model: Model) {
  shown = staff().get("/shelter")
  expect shown.text_at("today") == "{date_of(model.today)}"
  expect shown.text_at("time_zone") == model.zone.id
  expect shown.int_at("hold_days") == model.hold_days
  closed = model.closed_weekdays.map(weekday => weekdays[weekday])
  expect shown.json_at("closed_weekdays") == json.encode(weekdays.filter(name => closed.has(name)))
  days = model.dates.keys().sorted().map(number => {
    "\{\"date\":\"{date_of(number)}\",\"open\":{model.is_open(number)}}"
  })

  expect shown.json_at("days") == "[{days.join(",")}]"
}

fn check_animal(id: Str, stray: Stray, model: Model) {
  shown = staff().get("/animals/{id}")
  (is_here, release_day) = (stray.status == "in_care", model.release_day(stray))
  is_adoptable = is_here and model.today >= release_day and stray.medical_holds == 0
  expect shown.text_at("status") == stray.status
  expect shown.text_at("arrived_on") == "{date_of(stray.arrived)}"
  expect shown.json_at("release_on") == if is_here { "\"{date_of(release_day)}\"" } else { "null" }
  expect shown.json_at("adoptable") == "{is_adoptable}"
  expect shown.json_at("on_medical_hold") == "{stray.medical_holds > 0}"
  expect shown.int_at("queue_size") == if is_here { stray.queue.size } else { 0 }
  if not is_here {
    departure = staff().get("/animals/{id}/departure")
    expect departure.json_at("on_medical_hold") == "{stray.medical_holds > 0}"
  }
}

fn check_places(who: Int, desk: Desk, model: Model) {
  shown = desk.adopters[who].get("/me/places?limit=200")
  var count = 0
  for at, stray in model.strays {
    ahead = stray.queue.find(who) else continue
    (status, place) = match stray.status[..] {
      "in_care" => ("waiting", "{ahead + 1}")
      "reclaimed" => ("reclaimed", "null")
      else =>
        (if stray.adopted_by == who { "adopted_by_you" } else { "adopted_by_another" }, "null")
    }

    expect shown.text_at("places.{count}.animal") == desk.kennels[at].id
    expect shown.text_at("places.{count}.status") == status
    expect shown.json_at("places.{count}.place") == place
    count += 1
  }

  expect shown.int_at("places.size") == count
}

fn compare(step: Step, edit desk: Desk, edit model: Model) {
  expected = model.apply(step)
  expect desk.apply(step, model) == expected
  check_shelter(model)
  for at, stray in model.strays { check_animal(desk.kennels[at].id, stray, model) }

  for who in 0..=2 { check_places(who, desk, model) }
}

fn take_action(at: Int, action: Action, edit desk: Desk, edit model: Model) {
  compare(:act(model.strays.size - 1 - at, action), edit desk, edit model)
}

// Few generated steps reach a handover, so this tries on both sides of each midnight until every
// animal has gone.
fn adopt_them_all(edit desk: Desk, edit model: Model) {
  for at in 0..model.strays.size {
    if model.strays[at].status != "in_care" { continue }
    while model.strays[at].medical_holds > 0 {
      take_action(at, :lift_medical_hold(true), edit desk, edit model)
    }

    take_action(at, :join(0), edit desk, edit model)
    var is_minute_early = true
    while model.strays[at].status == "in_care" {
      if model.today < model.release_day(model.strays[at]) {
        compare(:happen(:wait_for_midnight(is_minute_early)), edit desk, edit model)
        is_minute_early = not is_minute_early
      }

      if model.today + 1 < model.release_day(model.strays[at]) { continue }
      for who in 0..=2 { take_action(at, :hand_over(who), edit desk, edit model) }
    }
  }
}

// The shelter is empty between the two rounds, and moves to the second zone then.
fn compare_rounds(first_zone: Zone, first: [Step], second_zone: Zone, second: [Step]) {
  scenarios.run(main.main, settings: scenes.server_settings(), () => {
    today = first_zone.day_at(start_minute)
    var model = Model { zone: first_zone, today, last_page: today }
    set_clock_to(model.minute)
    set_up(2, closed: ["sunday"], time_zone: first_zone.id)
    var desk = Desk { adopters: [new_adopter("ann"), new_adopter("bo"), new_adopter("cy")] }
    for (zone, steps) in [(first_zone, first), (second_zone, second)] {
      compare(:happen(:enter(2, Week { open: 0, closed: [6] }, zone)), edit desk, edit model)
      for _ in 0..2 { compare(:happen(:arrive), edit desk, edit model) }

      for step in steps { compare(step, edit desk, edit model) }

      adopt_them_all(edit desk, edit model)
    }
  })
}

test "the server agrees with a plain model" (
  first_zone: Zone,
  first: Steps,
  second_zone: Zone,
  second: Steps,
) {
  set_time_limit(5m)
  compare_rounds(first_zone, first, second_zone, second)
}
