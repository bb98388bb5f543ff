// An offer tells the first adopter in a queue that it's their turn, and by when to collect.
import time { Date }
import ./animal { Animal }
import ./calendar { Calendar }
import ./hold
import ./shelter { Shelter }

pub type OfferDays = Int where 1 <= it <= 30
pub type Ending = collected | no_show(missed: Date) | left_queue | cancelled

pub data Offer {
  adopter: Text,
  days: OfferDays,
  offered_on: Date,
  offered_by: Text,
  first_collect_by: Date,
  settings_changes: Int,  // the shelter's count when the offer was made
  ending: Ending? = none,
}

pub fn Offer.new(
  animal: Animal,
  adopter: Str,
  days: OfferDays,
  shelter: Shelter,
  today: Date,
  offered_by: Str,
) -> Offer {
  animal.check_turn(adopter, shelter, today)
  Offer {
    adopter,
    days,
    offered_on: today,
    offered_by,
    first_collect_by: last_day(shelter.calendar, today, animal.release_day(shelter), days),
    settings_changes: shelter.settings_changes(),
  }
}

// New settings cancel an offer without recording an ending. This takes the shelter's count of them.
pub fn Offer.is_open(self, settings_changes: Int) -> Bool {
  @ending is none and @settings_changes == settings_changes
}

// Only an offer that isn't open is replaced, so if it has no ending, new settings cancelled it.
pub fn Offer.as_replaced(self) -> Offer { Offer { ..self, ending: @ending else :cancelled } }

// How an open offer ends when its animal comes to be like this, or none if it stays open.
pub fn Offer.ending_for(self, animal: Animal) -> Ending? {
  if animal.status() is :adopted { return :collected }
  if animal.status() is :reclaimed or not animal.medical_holds.is_empty() { return :cancelled }
  if animal.queue.first() != @adopter { :left_queue } else { none }
}

// ## The deadline

// The last of the adopter's days. Those are open, after the offer, and not before the release.
fn last_day(calendar: Calendar, offered_on: Date, release_on: Date, days: OfferDays) -> Date {
  day_before(hold.release_day(calendar, max(offered_on, day_before(release_on)), days))
}

fn day_before(release_day: Date) -> Date {
  release_day.plus_days(-1) else panic("a release day comes after the day that it's counted from")
}

// This isn't stored, since it moves when the calendar does.
pub fn Offer.collect_by(self, animal: Animal, shelter: Shelter) -> Date {
  last = last_day(shelter.calendar, @offered_on, animal.release_day(shelter), @days)
  max(@first_collect_by, last)
}

pub fn is_overdue(collect_by: Date, today: Date) -> Bool { today > collect_by }
