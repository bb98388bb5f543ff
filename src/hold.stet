// When a stray's waiting period ends.
import time { Date }
import ./calendar { Calendar }

// Changes of time zone can take this past the longest hold that staff may enter.
pub type OpenDays = Int where it >= 1

// The open days after the arrival day that have ended before `today`.
pub spec fn full_open_days(calendar: Calendar, arrived_on: Date, today: Date) -> Int {
  open_days_between(calendar, arrived_on.day_number(), today.day_number())
}

// This counts neither `first` nor `last`.
spec fn open_days_between(calendar: Calendar, first: time.DayNumber, last: time.DayNumber) -> Int {
  decreases last - first

  if last - 1 <= first { return 0 }
  is_open = calendar.is_open(Date.from_day_number(last - 1))
  open_days_between(calendar, first, last - 1) + if is_open { 1 } else { 0 }
}

pub proof fn a_day_counts_at_most_once(
  calendar: Calendar,
  first: time.DayNumber,
  last: time.DayNumber,
  other: time.DayNumber,
) {
  require other <= last + 1
  decreases last - other + 1

  claim open_days_between(calendar, first, other) <= open_days_between(calendar, first, last) + 1

  if other < last { a_day_counts_at_most_once(calendar, first, last - 1, other) }
}

// A change that opens no day adds to no animal's count.
pub proof fn closing_days_counts_no_more(before: Calendar, after: Calendar) {
  claim if opens_no_day(before, after) {
    every first: time.DayNumber, last: time.DayNumber {
      open_days_between(after, first, last) <= open_days_between(before, first, last)
    }
  }
}

spec fn opens_no_day(before: Calendar, after: Calendar) -> Bool {
  every day: Date {
    if after.is_open(day) { before.is_open(day) }
  }
}

// Returns the first day on which the animal may be adopted.
pub fn release_day(calendar: Calendar, arrived_on: Date, length: OpenDays) -> Date {
  claim every today: Date {
    (today >= result) == (full_open_days(calendar, arrived_on, today) >= length)
  }

  // Whatever the calendar says, an owner has that many whole days to come.
  claim time.days_between(arrived_on, result) > length

  first = arrived_on.day_number()
  var day = next_day(first), counted = 0
  while counted < length {
    invariant counted == open_days_between(calendar, first, day)
    invariant every earlier: time.DayNumber {
      if earlier < day { open_days_between(calendar, first, earlier) < length }
    }

    if calendar.is_open(Date.from_day_number(day)) { counted += 1 }
    day = next_day(day)
  }

  Date.from_day_number(day)
}

// This stops at today, so it's quick even if the release day is years away.
pub fn is_over(calendar: Calendar, arrived_on: Date, length: OpenDays, today: Date) -> Bool {
  claim result == (full_open_days(calendar, arrived_on, today) >= length)

  first = arrived_on.day_number()
  if today <= arrived_on { return false }
  var day = next_day(first), counted = 0
  while counted < length and day < today.day_number() {
    invariant counted == open_days_between(calendar, first, day) and day <= today.day_number()

    if calendar.is_open(Date.from_day_number(day)) { counted += 1 }
    day = next_day(day)
  }

  counted >= length
}

fn next_day(day: time.DayNumber) -> time.DayNumber {
  time.DayNumber.of(day + 1)
    else panic("every week has an open day, so a hold ends before the year 10000")
}
