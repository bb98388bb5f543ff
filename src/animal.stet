// One stray, and the rules for what may happen to it. Only this module can change an Animal.
import time { Date }
import server/store
import ./hold
import ./shelter { HoldDays, Shelter }

pub type Description = Text where not it.is_blank() and it.char_count() <= 2_000

pub type Animal {
  pub readonly description: Description,
  pub readonly arrived_on: Date,
  pub readonly hold_days_at_arrival: HoldDays,
}

pub Animal is store.Row

pub fn Animal.arrive(description: Description, shelter: Shelter, today: Date) -> Animal {
  claim result.arrived_on == today and result.hold_days_at_arrival == shelter.hold_days

  Animal { description, arrived_on: today, hold_days_at_arrival: shelter.hold_days }
}

// Shortening the shelter's hold doesn't cut short one that has begun.
pub fn Animal.hold_days(self, shelter: Shelter) -> HoldDays {
  max(@hold_days_at_arrival, shelter.hold_days)
}

spec fn Animal.has_waited(self, shelter: Shelter, today: Date) -> Bool {
  waited = hold.full_open_days(shelter.calendar, @arrived_on, today)
  waited >= @hold_days_at_arrival and waited >= shelter.hold_days
}

// This isn't stored, since it moves when the calendar or the hold length does.
pub fn Animal.release_day(self, shelter: Shelter) -> Date {
  claim every today: Date { (today >= result) == @has_waited(shelter, today) }

  hold.release_day(shelter.calendar, @arrived_on, @hold_days(shelter))
}
