// Which days the shelter is open. The calendar remembers its past, because a hold is counted over
// the days as they were, and not as the shelter's week is now.
import time { Date }
import server/store

pub type Weekday = monday | tuesday | wednesday | thursday | friday | saturday | sunday

// If the shelter never opened, no hold would end.
pub type ClosedWeekdays = List<Weekday>
  where Weekday.all.any(weekday => not it.has(weekday)), "must leave a day open"

// The usual week on the days after `entered_on`, until another is entered.
type Week {
  entered_on: Date,
  closed: ClosedWeekdays,
  // The saved date, if it's after `entered_on` because today had been turned back.
  later_saved_on: Date? = none,
  // The days from `entered_on` to that later date that were already closed, and so stay closed.
  kept_closed: List<Date> = [],
}
  claim @entered_on <= saved_date(@entered_on, @later_saved_on)
  claim every day in @kept_closed { day <= saved_date(@entered_on, @later_saved_on) }

pub Week is store.Row

// This isn't a method of Week, since the claims above are tested on fields that are being read in.
fn saved_date(entered_on: Date, later_saved_on: Date?) -> Date { later_saved_on else entered_on }

fn Week.opens(self, day: Date) -> Bool {
  claim result
    == (not @kept_closed.has(day)
      and every weekday in @closed { Int(weekday) + 1 != day.weekday() })

  not @kept_closed.has(day) and not @closed.has(Weekday.all[day.weekday() - 1])
}

pub type Calendar {
  weeks: List<Week> = [],
  // Whether the shelter is open on these dates, whatever the usual week says.
  pub readonly exceptions: Map<Date, Bool> = Map(),
}

pub Calendar is store.Row

// No day up to `today` is open, since the shelter hadn't said so in time.
pub fn Calendar.new(closed: ClosedWeekdays, today: Date) -> Calendar {
  claim every day: Date {
    if day <= today { not result.is_open(day) }
  }

  Calendar { weeks: [Week { entered_on: today, closed }] }
}

fn Calendar.latest_week(self) -> Week { @weeks.last() else panic("a calendar is made with a week") }

pub fn Calendar.closed_weekdays(self) -> List<Weekday> {
  week = @latest_week()
  Weekday.all.filter(weekday => week.closed.has(weekday))
}

pub spec fn Calendar.has_week(self, closed: [Weekday]) -> Bool {
  @weeks.last() is some(week)
    and every weekday: Weekday { closed.has(weekday) == week.closed.has(weekday) }
}

// The saved date is the latest date, as the shelter then had it, on which staff saved the settings.
// It's after today only if a new time zone or the clock has turned today back since.
pub fn Calendar.saved_on(self) -> Date {
  week = @latest_week()
  saved_date(week.entered_on, week.later_saved_on)
}

// A new time zone can turn today back by two days, but only the clock can do more. Nobody can then
// tell when the closed weekdays were really entered.
pub fn Calendar.clock_went_back(self, today: Date) -> Bool {
  claim result == (@saved_on().day_number() > today.day_number() + 2)

  time.days_between(today, @saved_on()) > 2
}

pub fn Calendar.is_open(self, day: Date) -> Bool { @exceptions.get(day) else @is_usually_open(day) }

fn Calendar.is_usually_open(self, day: Date) -> Bool {
  @weeks.last_where(week => week.entered_on < day) is some(week) and week.opens(day)
}

// A change can't open a day that has begun, which would shorten the holds that ran over it.
spec fn opens_no_begun_day(before: Calendar, after: Calendar, today: Date) -> Bool {
  every day: Date {
    if day <= today and after.is_open(day) { before.is_open(day) }
  }
}

// Tests that for a change from `before` to this calendar, however it was made.
pub fn Calendar.keeps_begun_days_closed(self, before: Calendar, today: Date) -> Bool {
  claim result == opens_no_begun_day(before, self, today)

  for date, is_open in @exceptions {
    if is_open and date <= today and not before.is_open(date) { return false }
  }

  // No other day is open until a week has been entered.
  first = @weeks.min_by(week => week.entered_on)?.entered_on else return true

  for number in first.day_number()..today.day_number() + 1 {
    invariant every day: Date {
      if day.day_number() < number and day <= today and @is_open(day) { before.is_open(day) }
    }

    date = Date.from_day_number(number)
    if @is_open(date) and not before.is_open(date) { return false }
  }

  true
}

// The new week applies from tomorrow. But if it closes today's weekday, today isn't a full day.
// The days up to the saved date have begun in some time zone, so it opens none of those.
pub fn Calendar.set_week(edit self, closed: ClosedWeekdays, today: Date) {
  claim opens_no_begun_day(old self, self, today)
  claim every day: Date {
    if day < today { @is_open(day) == (old self).is_open(day) }
  }

  claim every day: Date {
    if day > today {
      is_weekday_open = every weekday in closed { Int(weekday) + 1 != day.weekday() }
      may_be_open = day > @saved_on() or (old self).is_usually_open(day)
      @is_open(day) == ((old @exceptions).get(day) else (is_weekday_open and may_be_open))
    }
  }

  // Unless the clock went back, the saved date doesn't either, and no day up to it is opened.
  claim @saved_on()
    == if (old self).clock_went_back(today) { today } else { max(today, (old self).saved_on()) }
  claim opens_no_begun_day(old self, self, @saved_on())

  week = @carry_saved_date_over(Week { entered_on: today, closed })
  @close_today_if_cut_short(week)
  @replace_week(week)
}

// Returns a new week, with the saved date and the closed days up to it if that date is still to
// come. Once the clock has gone back, that date can't be trusted, so today takes its place.
fn Calendar.carry_saved_date_over(self, take week: Week) -> Week {
  (today, saved_on) = (week.entered_on, @saved_on())
  if saved_on <= today or @clock_went_back(today) { return week }
  Week {
    ..week,
    later_saved_on: saved_on,
    kept_closed: today.through(saved_on).filter(day => not @is_usually_open(day)),
  }
}

// A week applies from the next day, so `is_open` wouldn't see that it cuts today short. Listing
// today as closed also shows it to staff, and outlasts another week that's entered today. If staff
// have set today by date, that stands.
fn Calendar.close_today_if_cut_short(edit self, week: Week) {
  today = week.entered_on
  if @is_usually_open(today) and not week.opens(today) and not @exceptions.has(today) {
    @exceptions[today] = false
  }
}

// The weeks that were entered before today stay, since they say which past days were open.
fn Calendar.replace_week(edit self, take week: Week) {
  @weeks.retain(earlier => earlier.entered_on < week.entered_on)
  @weeks.push(week)
}

// Whether a week that was entered on this day closed it. `exceptions` can't say, since it doesn't
// tell such a day from one that staff set, and lacks the closure if they had opened the day by
// date. So undoing a date asks this, or a day that was cut short would count as a full one.
fn Calendar.is_cut_short(self, day: Date) -> Bool {
  @is_usually_open(day) and @weeks.any(week => week.entered_on == day and not week.opens(day))
}

pub data DayHasBegun {}

// Opens or closes one date. If `is_open` is none, the date goes back to the usual week.
pub fn Calendar.set_exception(edit self, date: Date, is_open: Bool?, today: Date) {
  claim opens_no_begun_day(old self, self, today)
  claim if date > today or is_open == false { succeeds }
  claim if succeeds and is_open is some(wanted) { @is_open(date) == wanted }
  claim if succeeds and is_open is none {
    @is_open(date)
      == (@is_usually_open(date)
        and every week in @weeks { week.entered_on != date or week.opens(date) })
  }

  claim every day: Date {
    if day != date { @is_open(day) == (old self).is_open(day) }
  }

  exception = if is_open is none and @is_cut_short(date) { some(false) } else { is_open }
  would_open = (exception else @is_usually_open(date)) and not @is_open(date)
  if would_open and date <= today { fail DayHasBegun {} }
  if exception is some(wanted) {
    @exceptions[date] = wanted
  } else {
    _ = @exceptions.swap_remove(date)
  }
}
