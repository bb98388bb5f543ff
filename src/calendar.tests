import ./samples { march }

// The days from 2 to 14 March that are closed.
fn closed_days(calendar: Calendar) -> List<Int> {
  march(2).through(march(14)).filter(day => not calendar.is_open(day)).map(day => Int(day.day))
}

test "each weekday closes its own dates" {
  weekday = each(Weekday.all)
  first = match weekday {
    :monday => 8
    :tuesday => 2
    :wednesday => 3
    :thursday => 4
    :friday => 5
    :saturday => 6
    :sunday => 7
  }

  expect closed_days(Calendar([weekday], march(1)))
    == if first == 8 { [8] } else { [first, first + 7] }
}

test "a week has to have an open day" {
  expect ClosedWeekdays.of(copy Weekday.all[1..]) is not none
  expect ClosedWeekdays.of(copy Weekday.all[..]) is none
}

test "a new week leaves the past as it was" {
  var calendar = Calendar([:sunday], march(1))
  calendar.set_week([:wednesday], today: march(8))
  expect closed_days(calendar) == [7, 10]
  expect calendar.closed_weekdays() == [:wednesday]
}

test "a new week can close today, but can't open it" {
  var calendar = Calendar([:sunday], march(1))
  calendar.set_week([:wednesday], today: march(3))
  expect closed_days(calendar) == [3, 10]
  calendar.set_week([], today: march(3))
  calendar.set_week([], today: march(3))
  expect closed_days(calendar) == [3]
}

test "a date to come can be opened, closed and put back" {
  var calendar = Calendar([:sunday], march(1))
  calendar.set_exception(march(7), true, today: march(2))
  calendar.set_exception(march(9), false, today: march(2))
  expect closed_days(calendar) == [9, 14]
  for day in [7, 9] { calendar.set_exception(march(day), none, today: march(2)) }

  expect closed_days(calendar) == [7, 14]
}

test "a date that has begun can be closed, but not opened" {
  var calendar = Calendar([:sunday], march(1))
  today = march(each(7, 8))
  calendar.set_exception(march(4), false, today)
  expect calendar.set_exception(march(4), none, today) fails DayHasBegun {}
  expect calendar.set_exception(march(7), true, today) fails DayHasBegun {}
  expect closed_days(calendar) == [4, 7, 14]
}

test "putting today back to the usual week doesn't count it, if today's new week closes it" {
  var calendar = Calendar([], march(1))
  calendar.set_exception(march(3), true, today: march(2))
  calendar.set_week([:wednesday], today: march(3))
  expect closed_days(calendar) == [10]
  calendar.set_exception(march(3), none, today: march(each(3, 4)))
  expect closed_days(calendar) == [3, 10]
}

test "a new week opens no day up to the saved date, unless that's over two days off" {
  var calendar = Calendar([:wednesday, :thursday], march(1))
  calendar.set_week([], today: march(4))
  for today in [3, 2, 3] {
    calendar.set_week([], today: march(today))
    expect closed_days(calendar) == [3, 4] and calendar.saved_on() == march(4)
  }

  calendar.set_week([], today: march(1))
  expect closed_days(calendar) == [] and calendar.saved_on() == march(1)
}
