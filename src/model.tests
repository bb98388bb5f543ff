// Compares the real server with a plain model of SPEC.md, README.md and NOTES.md, over generated
// steps. The model uses none of the server's code: it ticks off each day as it begins, as on a wall
// calendar.
import json
import time
import server/scenarios { Reply, TestClient, power_loss, start }
import ./scenes {
  hand_over, id_of, make_offer, new_adopter, no_show, put_settings, put_time_zone, refusal,
  set_clock, set_up, staff, vet, with_server,
}

with scenarios

type Who = Int where 0 <= it <= 2
type Length = Int where 1 <= it <= 3
type DaysFast = Int where 1 <= it <= 5
type DaysAway = Int where -2 <= it <= 2
type Weekday = Int where 0 <= it <= 6               // 0 is Monday
type Week { open: Weekday, closed: List<Weekday> }  // `open` wins, so that a week has an open day

// These are up to 25 hours apart, so a change of zone can move today by two days either way.
table Zone   | id: Str              | minutes_ahead: Int {
  new_york   | "America/New_York"   | -300
  utc        | "UTC"                | 0
  kolkata    | "Asia/Kolkata"       | 330
  kiritimati | "Pacific/Kiritimati" | 840
  pago_pago  | "Pacific/Pago_Pago"  | -660
}

// These are few, so that a search often finds something.
table Sign | written: Str | folded: Str {
  small_a  | "a"          | "a"
  space    | " "          | " "
  big_z    | "Z"          | "z"
  big_a    | "A"          | "a"
  small_z  | "z"          | "z"
  small_e  | "ë"          | "ë"
  big_e    | "Ë"          | "Ë"
  dot      | "."          | "."
}

type Phrase = List<Sign> where it.size <= 6

fn written(phrase: [Sign]) -> Text { phrase.map(sign => sign.written).join("") }

// A description, a reason or a name can't be blank.
fn entered(phrase: [Sign]) -> List<Sign> {
  if phrase.all(sign => sign is :space) { [:dot] } else { copy phrase }
}

type Action =
  | join(Who)
  | leave(Who)
  | take_off_queue(Who)
  | place_medical_hold(is_vet: Bool, reason: Phrase)
  | lift_medical_hold(is_vet: Bool)  // the oldest one
  | reclaim(owner: Phrase)
  | hand_over(Who)
  | offer(Who, days: Length)
  | no_show(Who)

type Event =
  | pass_days(Length)
  | put_clock_back(DaysFast)
  | wait_for_midnight(is_minute_early: Bool)
  | enter(hold_days: Length, Week, new_zone: Zone?)
  | change_zone(Zone)
  | set_day(DaysAway, is_open: Bool?)  // none puts it back to the usual week
  | arrive(description: Phrase)
  | power_loss

// Half of the steps are about one animal, which is named by how many have arrived since.
type Step = happen(Event) | act(newer_animals: Size, Action)
type Steps = List<Step> where it.size <= 75

// ## The model

// Days count from Monday 2027-03-01, and minutes from its start in UTC.
fn date_of(number: Int) -> time.Date {
  time.Date.of(2027, 3, 1)?.plus_days(number) else panic("that's a date")
}

const minutes_a_day = 1_440

// New York's clocks go forward on March's second Sunday, and back on November's first.
fn is_summer_time(minute: Int) -> Bool {
  number = minute / minutes_a_day
  sunday = number - (number + 1) % 7
  latest = date_of(sunday)
  if latest.month == 3 and 8 <= latest.day <= 14 { return minute >= sunday * minutes_a_day + 420 }
  if latest.month == 11 and latest.day <= 7 { return minute < sunday * minutes_a_day + 360 }
  (latest.month == 3 and latest.day > 14) or 4 <= latest.month <= 10
}

fn Zone.clock_at(self, minute: Int) -> Int {
  summer = if self is :new_york and is_summer_time(minute) { 60 } else { 0 }
  minute + @minutes_ahead + summer
}

fn Zone.day_at(self, minute: Int) -> Int { @clock_at(minute) / minutes_a_day }

fn Week.closed_days(self) -> List<Int> {
  @closed.filter(weekday => weekday != @open).map(weekday => Int(weekday))
}

// `shown` is the deadline first given, or the one that was missed.
type Promise { who: Int, days: Int, made: Int, shown: Int, outcome: Text = "open" }

type Stray {
  description: List<Sign>,
  arrived: Int,
  hold_days: Int,
  extra_days: Int = 0,
  queue: List<Int> = [],
  medical_holds: List<List<Sign>> = [],  // their reasons
  status: Text = "in_care",
  owner: List<Sign>? = none,
  adopted_by: Int? = none,
  offers: List<Promise> = [],
  no_shows: Set<Int> = Set(),
}

fn Stray.open_offer(self) -> Promise? { @offers.first_where(offer => offer.outcome == "open") }

fn Stray.end_offer(edit self, outcome: Str) {
  for edit offer in @offers {
    if offer.outcome == "open" { offer.outcome = outcome }
  }
}

// This is noon, in UTC, on the Thursday before New York's clocks go forward.
const start_minute = 10 * minutes_a_day + 720

type Model {
  zone: Zone,
  minute: Int = start_minute,
  today: Int,
  last_page: Int,  // the latest day that has begun, which is after today if that was turned back
  saved: Int,      // the saved date
  hold_days: Int = 2,
  closed_weekdays: List<Int> = [6],
  usually_open: Set<Int> = Set(),  // the days that were open by their weekday as they began
  cut_short: Set<Int> = Set(),     // those whose weekday was closed before they ended
  dates: Map<Int, Bool> = Map(),
  strays: List<Stray> = [],
}

fn Model.is_usually_open(self, number: Int) -> Bool {
  if number > @last_page { return not @closed_weekdays.has(number % 7) }
  @usually_open.has(number) and not @cut_short.has(number)
}

fn Model.is_open(self, number: Int) -> Bool { @dates.get(number) else @is_usually_open(number) }

// Turns the calendar to the day that the clock shows. A new zone can turn it back.
fn Model.turn_page(edit self) {
  @today = @zone.day_at(@minute)
  while @last_page < @today {
    if @is_usually_open(@last_page + 1) { @usually_open.add(@last_page + 1) }
    @last_page += 1
  }
}

fn Model.clock_went_back(self) -> Bool { @saved > @today + 2 }

fn Model.has_animals_in_care(self) -> Bool { @strays.any(stray => stray.status == "in_care") }

fn Model.release_day(self, stray: Stray) -> Int {
  var last = stray.arrived, left = max(stray.hold_days, @hold_days) + stray.extra_days
  while left > 0 {
    last += 1
    if @is_open(last) { left -= 1 }
  }

  last + 1
}

fn Model.last_day_to_collect(self, stray: Stray, made: Int, days: Int) -> Int {
  release_day = @release_day(stray)
  var last = made, left = days
  while left > 0 {
    last += 1
    if last >= release_day and @is_open(last) { left -= 1 }
  }

  last
}

fn Model.collect_by(self, stray: Stray, offer: Promise) -> Int {
  if offer.outcome != "open" { return offer.shown }
  max(offer.shown, @last_day_to_collect(stray, offer.made, offer.days))
}

// The deadline of this adopter's open offer.
fn Model.deadline(self, stray: Stray, who: Int) -> Int? {
  offer = try stray.open_offer()
  if offer.who == who { @collect_by(stray, offer) } else { none }
}

fn Model.is_adoptable(self, stray: Stray) -> Bool {
  stray.status == "in_care" and @today >= @release_day(stray) and stray.medical_holds.is_empty()
}

// Several steps in a row are often about the same animal, since small numbers are the likeliest.
fn Model.pick(self, newer_animals: Size) -> Int { @strays.size - 1 - newer_animals % @strays.size }

// These return the refusal, or "done".
fn Model.apply(edit self, step: Step) -> Text {
  match step {
    :happen(event) => @undergo(event)
    :act(newer_animals, action) => {
      at = @pick(newer_animals)
      var stray = @strays[at]
      answer = stray.apply(action, self)
      @strays[at] = stray
      answer
    }
  }
}

fn Model.undergo(edit self, event: Event) -> Text {
  match event {
    :pass_days(count) => {
      @minute += count * minutes_a_day
      @turn_page()
    }
    :put_clock_back(count) => {
      @minute = max(@minute - count * minutes_a_day, 3 * minutes_a_day)  // No day is before day 0.
      @turn_page()
    }
    :wait_for_midnight(is_minute_early) => {
      var midnight = (@minute + 1).round_up(30)
      while @zone.day_at(midnight) == @today { midnight += 30 }

      @minute = if is_minute_early { midnight - 1 } else { midnight }
      @turn_page()
    }
    :enter(hold_days, week, new_zone) => {
      zone = new_zone else @zone
      if zone != @zone and @has_animals_in_care() { return "409 animals_in_care" }
      @zone = zone
      @turn_page()

      // The new week applies from tomorrow, even if that had begun in another zone. But up to the
      // saved date, it only closes days.
      today = @today
      saved = if @saved - today is 1 | 2 { @saved } else { today }
      @usually_open.retain(number => {
        number <= today or (number <= saved and not week.closed_days().has(number % 7))
      })

      @cut_short.retain(number => number < today)
      @last_page = saved
      @saved = saved

      if hold_days != @hold_days {
        for edit stray in @strays { stray.end_offer("cancelled") }
      }

      @hold_days = hold_days
      @closed_weekdays = week.closed_days()
      if @is_usually_open(@today) and @closed_weekdays.has(@today % 7) {
        @cut_short.add(@today)
        _ = @dates.get_or_insert(@today, false)
      }
    }
    :change_zone(zone) => if zone != @zone {
      minutes_apart = (zone.clock_at(@minute) - @zone.clock_at(@minute)).abs()
      if minutes_apart > 20 * 60 and @has_animals_in_care() { return "409 zones_too_far_apart" }
      @zone = zone
      @turn_page()
      for edit stray in @strays {
        if stray.status == "in_care" { stray.extra_days += 1 }
        stray.end_offer("cancelled")
      }
    }
    :set_day(away, is_open) => {
      date = @today + away
      would_be_open = is_open else @is_usually_open(date)
      if away <= 0 and would_be_open and not @is_open(date) { return "409 day_has_begun" }
      if is_open is none and not @cut_short.has(date) {
        _ = @dates.swap_remove(date)
      } else {
        @dates[date] = would_be_open
      }
    }
    :arrive(description) => @strays.push(Stray {
      description: entered(description),
      arrived: @today,
      hold_days: @hold_days,
    })
    :power_loss => {}
  }

  "done"
}

// Why this adopter can't have it today.
fn Stray.why_not(self, who: Int, model: Model) -> Text? {
  if model.today < model.release_day(self) { return "409 stray_hold" }
  if @medical_holds.size > 0 { return "409 medical_hold" }
  if @queue.first() != who { "409 not_first_in_queue" } else { none }
}

fn Stray.apply(edit self, action: Action, model: Model) -> Text {
  if action is :lift_medical_hold(false) { return "403 wrong_role" }
  if @status != "in_care" { return "409 {@status}" }
  match action {
    :join(who) => {
      if not @queue.has(who) { @queue.push(who) }
      _ = @no_shows.swap_remove(who)
    }
    :leave(who) | :take_off_queue(who) => {
      _ = @queue.remove(@queue.find(who) else return "404 not_in_queue")
      if @open_offer()?.who == who { @end_offer("left_queue") }
    }
    :place_medical_hold(_, reason) => {
      if @medical_holds.size == 100 { return "409 too_many_medical_holds" }
      @medical_holds.push(entered(reason))
      @end_offer("cancelled")
    }
    :lift_medical_hold(_) => {
      if @medical_holds.is_empty() { return "404 no_such_medical_hold" }
      _ = @medical_holds.remove(0)
    }
    :reclaim(owner) => {
      @owner = entered(owner)
      @status = "reclaimed"
      @end_offer("cancelled")
    }
    :hand_over(who) => {
      if @why_not(who, model) is some(reason) { return reason }
      if model.clock_went_back() { return "409 clock_went_back" }
      @status = "adopted"
      @adopted_by = who
      @end_offer("collected")
    }
    :offer(who, days) => {
      if @why_not(who, model) is some(reason) { return reason }
      if @open_offer() is not none { return "409 already_offered" }
      if @offers.size == 100 { return "409 too_many_offers" }
      if model.clock_went_back() { return "409 clock_went_back" }
      shown = model.last_day_to_collect(self, model.today, days)
      @offers.push(Promise { who, days, made: model.today, shown })
    }
    :no_show(who) => {
      missed = model.deadline(self, who) else return "409 no_offer"
      if model.today <= missed { return "409 not_overdue" }
      if model.clock_went_back() { return "409 clock_went_back" }
      @offers[@offers.size - 1].shown = missed
      @end_offer("no_show")
      @queue.retain(other => other != who)
      @no_shows.add(who)
    }
  }

  "done"
}

fn has_word(phrase: [Sign], word: [Sign]) -> Bool {
  for start in 0..=phrase.size - word.size {
    if every at in 0..word.size { phrase[start + at].folded == word[at].folded } { return true }
  }

  false
}

fn Stray.is_found(self, wanted: [Sign], is_adopter: Bool) -> Bool {
  var words: List<List<Sign>> = [[]]
  for sign in wanted {
    if sign is :space { words.push([]) } else { words[words.size - 1].push(sign) }
  }

  words.all(word => {
    if has_word(@description, word) { return true }
    if is_adopter { return false }
    @medical_holds.any(reason => has_word(reason, word))
      or (@owner is some(owner) and has_word(owner, word))
  })
}

// ## The server

type Kennel { id: Text, medical_holds: List<Text> = [] }
type Desk { adopters: List<TestClient>, kennels: List<Kennel> = [] }

const weekdays: List<Text> = [
  "monday", "tuesday", "wednesday", "thursday", "friday", "saturday", "sunday",
]

fn set_clock_to(minute: Int) {
  set_clock(time.format(date_of(0).start_of_day() + 1m * minute))
}

fn body_with(field: Str, phrase: [Sign]) -> Text {
  json.object().put(field, written(entered(phrase))).finish()
}

fn outcome(reply: Reply) -> Text {
  if reply.status() is 200 | 201 | 204 { "done" } else { refusal(reply) }
}

// Takes a step that the model has just taken.
fn Desk.apply(edit self, step: Step, model: Model) -> Text {
  match step {
    :happen(event) => @undergo(event, model)
    :act(newer, action) => outcome(@kennels[model.pick(newer)].apply(action, @adopters))
  }
}

fn Desk.undergo(edit self, event: Event, model: Model) -> Text {
  match event {
    :pass_days(_) | :put_clock_back(_) | :wait_for_midnight(_) => set_clock_to(model.minute)
    :enter(hold_days, week, new_zone) => {
      closed = week.closed_days().map(weekday => weekdays[weekday])
      return outcome(put_settings(hold_days, closed, (new_zone else model.zone).id))
    }
    :change_zone(zone) => return outcome(put_time_zone(zone.id))
    :set_day(away, is_open) => {
      path = "/shelter/days/{date_of(model.today + away)}"
      wanted = is_open else return outcome(staff().delete(path))
      return outcome(staff().put(path, "\{\"open\":{wanted}}"))
    }
    :arrive(description) => {
      @kennels.push(Kennel {
        id: staff().post("/animals", body_with("description", description)).text_at("id"),
      })
    }
    :power_loss => {
      power_loss()
      start([])
    }
  }

  "done"
}

fn employee(is_vet: Bool) -> TestClient {
  if is_vet { vet() } else { staff() }
}

fn Kennel.apply(edit self, action: Action, adopters: [TestClient]) -> Reply {
  path = "/animals/{@id}"
  match action {
    :join(who) => adopters[who].put("{path}/place", "")
    :leave(who) => adopters[who].delete("{path}/place")
    :take_off_queue(who) => staff().delete("{path}/queue/{id_of(adopters[who])}")
    :place_medical_hold(is_vet, reason) => {
      placed = employee(is_vet).post("{path}/medical-holds", body_with("reason", reason))
      if placed.status() == 201 { @medical_holds.push(placed.text_at("id")) }
      placed
    }
    :lift_medical_hold(is_vet) => {
      lifted = employee(is_vet).delete("{path}/medical-holds/{@medical_holds.first() else "none"}")
      if lifted.status() == 204 { _ = @medical_holds.remove(0) }
      lifted
    }
    :reclaim(owner) => staff().post("{path}/reclaim", body_with("owner", owner))
    :hand_over(who) => hand_over(path, id_of(adopters[who]))
    :offer(who, days) => make_offer(path, id_of(adopters[who]), days)
    :no_show(who) => no_show(path, id_of(adopters[who]))
  }
}

// ## Comparing them

fn check_shelter(model: Model) {
  shown = staff().get("/shelter")
  expect shown.text_at("today") == "{date_of(model.today)}"
  expect shown.text_at("time_zone") == model.zone.id
  expect shown.int_at("hold_days") == model.hold_days
  closed = model.closed_weekdays.map(weekday => weekdays[weekday])
  expect shown.json_at("closed_weekdays") == json.encode(weekdays.filter(name => closed.has(name)))
  days = model.dates.keys().sorted().map(number => {
    "\{\"date\":\"{date_of(number)}\",\"open\":{model.is_open(number)}}"
  })

  expect shown.json_at("days") == "[{days.join(",")}]"
}

fn check_animal(id: Str, stray: Stray, model: Model) {
  shown = staff().get("/animals/{id}")
  (is_here, release_day) = (stray.status == "in_care", model.release_day(stray))
  expect shown.text_at("status") == stray.status
  expect shown.text_at("arrived_on") == "{date_of(stray.arrived)}"
  expect shown.json_at("release_on") == if is_here { "\"{date_of(release_day)}\"" } else { "null" }
  expect shown.json_at("adoptable") == "{model.is_adoptable(stray)}"
  expect shown.json_at("on_medical_hold") == "{stray.medical_holds.size > 0}"
  expect shown.int_at("queue_size") == if is_here { stray.queue.size } else { 0 }
  if not is_here {
    departure = staff().get("/animals/{id}/departure")
    expect departure.json_at("on_medical_hold") == "{stray.medical_holds.size > 0}"
  }
}

const names: List<Text> = ["ann", "bo", "cy"]

fn json_date(number: Int?) -> Text {
  if number is some(day) { "\"{date_of(day)}\"" } else { "null" }
}

fn check_offers(id: Str, stray: Stray, model: Model) {
  shown = staff().get("/animals/{id}/offers")
  expect shown.int_at("offers.size") == stray.offers.size
  for at, offer in stray.offers {
    expect shown.text_at("offers.{at}.adopter.name") == names[offer.who]
    expect shown.int_at("offers.{at}.days") == offer.days
    expect shown.json_at("offers.{at}.offered_on") == json_date(offer.made)
    expect shown.text_at("offers.{at}.outcome") == offer.outcome
    expect shown.json_at("offers.{at}.collect_by") == json_date(model.collect_by(stray, offer))
  }
}

fn check_pickups(desk: Desk, model: Model) {
  shown = staff().get("/pickups?limit=200")
  var count = 0
  for at, stray in model.strays {
    first = stray.queue.first() else continue
    if not model.is_adoptable(stray) { continue }
    deadline = model.deadline(stray, first)
    step =
      deadline.map(day => if model.today > day { "overdue" } else { "offered" }) else "to_offer"
    expect shown.text_at("pickups.{count}.animal") == desk.kennels[at].id
    expect shown.text_at("pickups.{count}.adopter.name") == names[first]
    expect shown.text_at("pickups.{count}.step") == step
    expect shown.json_at("pickups.{count}.collect_by") == json_date(deadline)
    count += 1
  }

  expect shown.int_at("pickups.size") == count
}

fn check_places(who: Int, desk: Desk, model: Model) {
  shown = desk.adopters[who].get("/me/places?limit=200")
  var count = 0
  for at, stray in model.strays {
    if not stray.queue.has(who) and not stray.no_shows.has(who) { continue }
    (status, place) = match (stray.queue.find(who), stray.status[..]) {
      (none, _) => ("no_show", "null")
      (some(ahead), "in_care") => ("waiting", "{ahead + 1}")
      (_, "reclaimed") => ("reclaimed", "null")
      else =>
        (if stray.adopted_by == who { "adopted_by_you" } else { "adopted_by_another" }, "null")
    }

    expect shown.text_at("places.{count}.animal") == desk.kennels[at].id
    expect shown.text_at("places.{count}.status") == status
    expect shown.json_at("places.{count}.place") == place
    expect shown.json_at("places.{count}.collect_by") == json_date(model.deadline(stray, who))
    count += 1
  }

  expect shown.int_at("places.size") == count
}

fn compare(step: Step, edit desk: Desk, edit model: Model) {
  expected = model.apply(step)
  expect desk.apply(step, model) == expected
  check_shelter(model)
  check_pickups(desk, model)
  for at, stray in model.strays {
    check_animal(desk.kennels[at].id, stray, model)
    check_offers(desk.kennels[at].id, stray, model)
  }

  for who in 0..=2 { check_places(who, desk, model) }
}

fn take_action(at: Int, action: Action, edit desk: Desk, edit model: Model) {
  compare(:act(model.strays.size - 1 - at, action), edit desk, edit model)
}

// Few generated steps reach a handover, so this tries on both sides of each midnight until every
// animal has gone.
fn adopt_them_all(edit desk: Desk, edit model: Model) {
  for at in 0..model.strays.size {
    if model.strays[at].status != "in_care" { continue }
    while model.strays[at].medical_holds.size > 0 {
      take_action(at, :lift_medical_hold(true), edit desk, edit model)
    }

    take_action(at, :join(0), edit desk, edit model)
    var is_minute_early = true
    while model.strays[at].status == "in_care" {
      if model.today < model.release_day(model.strays[at]) or model.clock_went_back() {
        compare(:happen(:wait_for_midnight(is_minute_early)), edit desk, edit model)
        is_minute_early = not is_minute_early
      }

      if model.today + 1 < model.release_day(model.strays[at]) { continue }
      for who in 0..=2 { take_action(at, :hand_over(who), edit desk, edit model) }
    }
  }
}

fn start_scene(zone: Zone) -> (Desk, Model) {
  today = zone.day_at(start_minute)
  model = Model { zone, today, last_page: today, saved: today }
  set_clock_to(model.minute)
  set_up(2, closed: ["sunday"], time_zone: zone.id)
  (Desk { adopters: names.map(name => new_adopter(name)) }, model)
}

// The shelter is empty between the two rounds, and moves to the second zone then.
fn compare_rounds(first_zone: Zone, first: [Step], second_zone: Zone, second: [Step]) {
  with_server(() => {
    var (desk, model) = start_scene(first_zone)
    for (zone, steps) in [(first_zone, first), (second_zone, second)] {
      compare(:happen(:enter(2, Week { open: 0, closed: [6] }, zone)), edit desk, edit model)
      for _ in 0..2 { compare(:happen(:arrive([])), edit desk, edit model) }

      for step in steps { compare(step, edit desk, edit model) }

      adopt_them_all(edit desk, edit model)
    }
  })
}

test "the server agrees with a plain model" (
  first_zone: Zone,
  first: Steps,
  second_zone: Zone,
  second: Steps,
) {
  set_time_limit(5m)
  compare_rounds(first_zone, first, second_zone, second)
}

type Round { days: Length, meanwhile: List<Step> } where meanwhile.size <= 5
type Rounds = List<Round> where it.size <= 6

// Few generated steps reach an offer either. So this makes one as soon as the first animal is due,
// takes the round's steps, and tries for a no-show on both sides of each midnight while it's open.
fn run_out_offer(round: Round, edit desk: Desk, edit model: Model) {
  for who in 0..=2 { take_action(0, :join(who), edit desk, edit model) }

  while model.today < model.release_day(model.strays[0]) {
    compare(:happen(:pass_days(1)), edit desk, edit model)
  }

  first = Who.of(model.strays[0].queue[0]) else panic("that's an adopter")
  take_action(0, :offer(first, round.days), edit desk, edit model)
  for step in round.meanwhile { compare(step, edit desk, edit model) }

  var is_minute_early = true
  loop {
    take_action(0, :no_show(first), edit desk, edit model)
    if model.deadline(model.strays[0], first) is none { return }
    compare(:happen(:wait_for_midnight(is_minute_early)), edit desk, edit model)
    is_minute_early = not is_minute_early
  }
}

test "the server agrees with the model about offers" (zone: Zone, rounds: Rounds) {
  set_time_limit(5m)
  with_server(() => {
    var (desk, model) = start_scene(zone)
    compare(:happen(:arrive([])), edit desk, edit model)
    for round in rounds {
      if model.strays[0].status == "in_care" { run_out_offer(round, edit desk, edit model) }
    }
  })
}

// Few generated steps put the clock back past a save while an animal is due, so this always does.
// One animal has an offer that's overdue, and the other has none.
test "the server agrees with the model once a fast clock is put right" (
  zone: Zone,
  days_fast: DaysFast,
  week: Week,
  round: Round,
) {
  set_time_limit(5m)
  with_server(() => {
    var (desk, model) = start_scene(zone)
    var steps = List<Step>()
    for _ in 0..2 {
      steps += [:happen(:arrive([])), :act(0, :join(0)), :act(0, :join(1))]
    }

    steps += [:happen(:pass_days(3)), :happen(:pass_days(3)), :act(0, :offer(0, 1))]
    steps += List.filled(3 + days_fast, Step.happen(:pass_days(1)))
    steps += [:happen(:enter(2, week, none)), :happen(:put_clock_back(days_fast))]
    steps += round.meanwhile
    steps += [:act(0, :no_show(0)), :act(1, :offer(0, round.days)), :act(1, :hand_over(0))]
    for step in steps { compare(step, edit desk, edit model) }

    adopt_them_all(edit desk, edit model)
  })
}

type Save { new_week: Week?, meanwhile: List<Event> } where meanwhile.size <= 2
type Saves = List<Save> where 1 <= it.size <= 4

// Few generated steps save on both sides of a zone that turns today back. Kiritimati's days begin
// first, so at its midnight every other zone does that, by one day or two.
test "the server agrees with the model about saving after today was turned back" (
  weekday: Weekday,
  earlier_week: Week,
  saved_week: Week,
  zone: Zone,
  moves_by_saving: Bool,
  saves: Saves,
) {
  set_time_limit(5m)
  with_server(() => {
    var (desk, model) = start_scene(:kiritimati)
    var events: List<Event> = [:enter(2, earlier_week, none)]
    events += List.filled(weekday + 1, Event.wait_for_midnight(false))
    events.push(:enter(2, saved_week, none))
    events.push(if moves_by_saving { :enter(2, saved_week, zone) } else { :change_zone(zone) })
    events.push(:arrive([]))
    var week = copy saved_week
    for save in saves {
      week = save.new_week else week
      events.push(:enter(2, week, none))
      events += save.meanwhile
    }

    for event in events { compare(:happen(event), edit desk, edit model) }

    adopt_them_all(edit desk, edit model)
  })
}

type PageSize = Int where 1 <= it <= 3

// The ids on all of a search's pages. Each page but the last has to be full.
fn read_pages(by: TestClient, query: Str, limit: PageSize) -> List<Text> {
  var ids = List<Text>(), from = ""
  loop {
    page = by.get("/animals?{query}&limit={limit}&from={from}")
    size = page.int_at("animals.size")
    for at in 0..size { ids.push(page.text_at("animals.{at}.id")) }

    expect size <= limit and (size > 0 or from == "")
    if page.json_at("next") == "null" { return ids }
    expect size == limit
    from = page.text_at("next")
  }
}

fn check_search(wanted: [Sign], limit: PageSize, desk: Desk, model: Model) {
  for (caller, is_adopter) in [(staff(), false), (vet(), false), (desk.adopters[0], true)] {
    for status in ["in_care", "reclaimed", "adopted"] {
      var expected = List<Text>()
      for at, stray in model.strays {
        if stray.status == status and stray.is_found(wanted, is_adopter) {
          expected.push(desk.kennels[at].id)
        }
      }

      query = "status={status}&q={written(wanted).percent_encode()}"
      expect read_pages(caller, query, limit) == expected
    }
  }
}

type Phrases = List<Phrase> where it.size <= 3
type Story { description: Phrase, reasons: Phrases, lifts_one: Bool, owner: Phrase? }
type Stories = List<Story> where it.size <= 5

// Few generated steps give several animals a reason and an owner, so each story does that for one.
fn play_story(story: Story, edit desk: Desk, edit model: Model) {
  var steps: List<Step> = [:happen(:arrive(story.description))]
  for reason in story.reasons { steps.push(:act(0, :place_medical_hold(true, reason))) }

  if story.lifts_one { steps.push(:act(0, :lift_medical_hold(true))) }
  if story.owner is some(owner) { steps.push(:act(0, :reclaim(owner))) }
  for step in steps {
    expected = model.apply(step)
    expect desk.apply(step, model) == expected
  }
}

test "the server agrees with the model about searches" (
  stories: Stories,
  searches: Phrases,
  limit: PageSize,
) {
  set_time_limit(5m)
  with_server(() => {
    var (desk, model) = start_scene(:utc)
    var wanted: List<List<Sign>> = searches.map(phrase => copy phrase[..])
    for story in stories {
      play_story(story, edit desk, edit model)

      // Each text's own words, along with the description's and then run together with them.
      for phrase in story.reasons + [story.owner else []] {
        wanted.push(phrase + [:space] + story.description)
        wanted.push(story.description + phrase)
      }
    }

    for phrase in wanted { check_search(phrase, limit, desk, model) }

    adopt_them_all(edit desk, edit model)
    for phrase in searches { check_search(phrase, limit, desk, model) }
  })
}
