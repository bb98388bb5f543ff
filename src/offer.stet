// An offer tells the first adopter in a queue that it's their turn, and by when to collect.
import time { Date }
import ./animal { Animal }
import ./hold
import ./shelter { Shelter }

pub type OfferDays = Int where 1 <= it <= 30
pub type Ending = collected | no_show(missed: Date) | left_queue | cancelled
pub type Outcome = open | ended(Ending)

pub data Offer {
  adopter: Text,
  days: OfferDays,
  offered_on: Date,
  offered_by: Text,
  first_collect_by: Date,
  settings_changes: Int,   // the shelter's count when the offer was made
  ending: Ending? = none,  // only what was recorded, so ask `outcome` whether it has ended
}

pub fn Offer.new(
  animal: Animal,
  adopter: Str,
  days: OfferDays,
  shelter: Shelter,
  today: Date,
  offered_by: Str,
) -> Offer {
  claim succeeds == (animal.is_adoptable(shelter, today) and animal.queue.first() == adopter)

  // The date first given is the last of the adopter's days, by the calendar as it is.
  claim if succeeds {
    every later: Date {
      (later > result.first_collect_by)
        == (days_to_collect(animal, shelter, today, later.day_number()) >= days)
    }
  }

  animal.check_turn(adopter, shelter, today)
  Offer {
    adopter,
    days,
    offered_on: today,
    offered_by,
    first_collect_by: last_day(animal, shelter, today, days),
    settings_changes: shelter.settings_changes(),
  }
}

// ## The outcome

// A new hold length or time zone cancels an offer without recording an ending, so that it's a small
// change however many are open. `settings_changes` is the shelter's count of those by now.
pub fn Offer.outcome(self, settings_changes: Int) -> Outcome {
  claim (result is :open) == (@ending is none and @settings_changes == settings_changes)

  if @ending is some(ending) { return :ended(ending) }
  if @settings_changes == settings_changes { :open } else { :ended(:cancelled) }
}

// How an open offer ends when its animal comes to be like this, or none if it stays open.
pub fn Offer.ending_for(self, animal: Animal) -> Ending? {
  if animal.status() is :adopted { return :collected }
  if animal.status() is :reclaimed or not animal.medical_holds.is_empty() { return :cancelled }
  if animal.queue.first() != @adopter { :left_queue } else { none }
}

// ## The deadline

// The days on which the adopter could have come, after the offer and before `today`. On each, the
// shelter was open and the animal's waiting period was over.
pub spec fn days_to_collect(
  animal: Animal,
  shelter: Shelter,
  offered_on: Date,
  today: time.DayNumber,
) -> Int {
  decreases today - offered_on.day_number()

  if today - 1 <= offered_on.day_number() { return 0 }
  day = Date.from_day_number(today - 1)
  could_come = shelter.calendar.is_open(day) and animal.has_waited(shelter, day)
  days_to_collect(animal, shelter, offered_on, today - 1) + if could_come { 1 } else { 0 }
}

proof fn days_count_from(
  animal: Animal,
  shelter: Shelter,
  offered_on: Date,
  start: Date,
  today: time.DayNumber,
) {
  require start >= offered_on
  require every day: Date {
    (day > start) == (day > offered_on and animal.has_waited(shelter, day))
  }

  decreases today - offered_on.day_number()

  claim days_to_collect(animal, shelter, offered_on, today)
    == hold.full_open_days(shelter.calendar, start, Date.from_day_number(today))

  if today - 1 > offered_on.day_number() {
    days_count_from(animal, shelter, offered_on, start, today - 1)
  }
}

// The last of the adopter's days.
fn last_day(animal: Animal, shelter: Shelter, offered_on: Date, days: OfferDays) -> Date {
  claim every today: Date {
    (today > result) == (days_to_collect(animal, shelter, offered_on, today.day_number()) >= days)
  }

  start = max(offered_on, day_before(animal.release_day(shelter)))
  prove every today: time.DayNumber {
    days_to_collect(animal, shelter, offered_on, today)
      == hold.full_open_days(shelter.calendar, start, Date.from_day_number(today))
  } by {
    days_count_from(animal, shelter, offered_on, start, today)
  }

  day_before(hold.release_day(shelter.calendar, start, days))
}

fn day_before(release_day: Date) -> Date {
  release_day.plus_days(-1) else panic("a release day comes after the day that it's counted from")
}

// The date that I was first given has ended, and I've had all my full open days to collect.
pub spec fn Offer.has_run_out(self, animal: Animal, shelter: Shelter, today: Date) -> Bool {
  today > @first_collect_by
    and days_to_collect(animal, shelter, @offered_on, today.day_number()) >= @days
}

// This isn't stored, since it moves when the calendar does.
pub fn Offer.collect_by(self, animal: Animal, shelter: Shelter) -> Date {
  claim every today: Date { (today > result) == @has_run_out(animal, shelter, today) }

  max(@first_collect_by, last_day(animal, shelter, @offered_on, @days))
}

pub fn is_overdue(collect_by: Date, today: Date) -> Bool { today > collect_by }
