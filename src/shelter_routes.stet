// Staff enter the hold length, the time zone and the calendar, and everyone may read them.
import error
import json { Json }
import time { Date }
import server/http { Request, Response, SignedIn }
import server/verbs { Verbs }
import ./access { AsStaff, check_role }
import ./animal { Animal }
import ./calendar { Calendar, ClosedWeekdays, DayHasBegun, Weekday }
import ./hold
import ./shelter { HoldDays, local_date, Shelter, ZoneName }
import ./state { database }
import ./urgent
import ./zone_change { is_zone_change }

pub fn add_routes(edit router: http.Router<Text>) {
  router.read("GET /shelter", show)
  router.write("PUT /shelter", set_up)
  router.write("PUT /shelter/time-zone", set_time_zone)
  router.write("PUT /shelter/days/:date", set_day)
  router.write("DELETE /shelter/days/:date", reset_day)
}

data DayView { date: Date, open: Bool }

data ShelterView is Json {
  hold_days: Int,
  time_zone: Text,
  closed_weekdays: List<Weekday>,
  days: List<DayView>,
  today: Date,
}

fn view(shelter: Shelter, now: Moment) -> ShelterView {
  days = shelter.calendar.exceptions.map((date, open) => DayView { date, open })
  ShelterView {
    hold_days: shelter.hold_days,
    time_zone: shelter.time_zone,
    closed_weekdays: shelter.calendar.closed_weekdays(),
    days: days.sorted_by(day => day.date),
    today: shelter.today(now),
  }
}

fn show(_: SignedIn<Text>, request: Request) -> ShelterView {
  now = Clock.now()
  database.read(request, state => view(state.shelter(), now))
}

data Settings is Json { hold_days: HoldDays, time_zone: ZoneName, closed_weekdays: ClosedWeekdays }

spec fn Settings.are_those_of(self, shelter: Shelter) -> Bool {
  @hold_days == shelter.hold_days
    and @time_zone == shelter.time_zone
    and shelter.calendar.has_week(@closed_weekdays)
}

// `today` is the date in these settings' time zone.
fn Settings.apply_to(self, edit shelter: Shelter, today: Date) {
  // Unless the clock went back, saving the same settings again never ends my pet's hold sooner.
  claim if @are_those_of(old shelter) and not (old shelter).calendar.clock_went_back(today) {
    every pet: Animal, day: Date {
      if pet.has_waited(shelter, day) { pet.has_waited(old shelter, day) }
    }
  }

  spec earlier = shelter.calendar
  shelter.set_hold_days(@hold_days)
  shelter.set_time_zone(@time_zone)
  shelter.calendar.set_week(@closed_weekdays, today)
  proof hold.closing_days_counts_no_more(earlier, shelter.calendar)
}

fn set_up(staff: AsStaff, request: Request, settings: Settings) -> Response {
  urgent.write(:shelter, request, staff.caller, (state, tx) => {
    // A slip in the time zone lengthens no hold.
    claim if succeeds and (old state).has_animals_in_care() {
      state.find_shelter()?.time_zone == (old state).find_shelter()?.time_zone
    }

    check_role(tx, :staff)
    if state.has_animals_in_care() and state.shelter().time_zone != settings.time_zone {
      fail error.conflict(
        "Animals are in care, so use PUT /shelter/time-zone, which adds a day to their holds.",
        code: "animals_in_care",
      )
    }

    today = local_date(settings.time_zone, tx.now)
    var shelter = state.find_shelter() else Shelter {
      hold_days: settings.hold_days,
      time_zone: settings.time_zone,
      calendar: Calendar(settings.closed_weekdays, today),
    }

    settings.apply_to(edit shelter, today)
    state.put_shelter(shelter)
    http.json_of(200, view(shelter, tx.now))
  })
}

data NewZone is Json { time_zone: ZoneName }

fn set_time_zone(staff: AsStaff, request: Request, new: NewZone) -> Response {
  urgent.write(:shelter, request, staff.caller, (state, tx) => {
    claim identical(state.animals, old state.animals)
    claim if succeeds {
      (old state).find_shelter() is some(before)
        and state.find_shelter() is some(after)
        and after.time_zone == new.time_zone
        and (identical(after, before)
          or not state.has_animals_in_care()
          or is_zone_change(before, after, tx.now))
    }

    check_role(tx, :staff)
    var shelter = state.shelter()
    if state.has_animals_in_care() and not shelter.is_near(new.time_zone, tx.now) {
      fail error.conflict(
        "Animals are in care, and the two zones are over 20 hours apart. Change to UTC first.",
        code: "zones_too_far_apart",
      )
    }

    shelter.set_time_zone(new.time_zone)
    state.put_shelter(shelter)
    http.json_of(200, view(shelter, tx.now))
  })
}

data Opening is Json { open: Bool }

fn set_day(staff: AsStaff, request: Request, date: Date, opening: Opening) -> Response {
  set_exception(staff, request, date, opening.open)
}

fn reset_day(staff: AsStaff, request: Request, date: Date) -> Response {
  set_exception(staff, request, date, none)
}

fn set_exception(staff: AsStaff, request: Request, date: Date, is_open: Bool?) -> Response {
  urgent.write(:shelter, request, staff.caller, (state, tx) => {
    check_role(tx, :staff)
    var shelter = state.shelter()
    shelter.calendar.set_exception(date, is_open, shelter.today(tx.now)) catch DayHasBegun(_) {
      fail error.conflict("A closed day can't be opened once it has begun.", code: "day_has_begun")
    }

    state.put_shelter(shelter)
    http.empty(204)
  })
}
