// An offer tells the first adopter in a queue that it's their turn, and by when to collect.
import time { Date }
import ./calendar { Calendar }
import ./hold

pub type OfferDays = Int where 1 <= it <= 30

pub type Ending = collected | no_show(missed: Date) | left_queue | cancelled

pub data Offer {
  adopter: Text,
  days: OfferDays,
  offered_on: Date,
  offered_by: Text,
  first_collect_by: Date,
  settings_changes: Int,  // the shelter's count when the offer was made
  // This is set in place, so that ending an offer needs no room when memory is short.
  ending: Ending? = none,
}

// New settings cancel an offer without recording an ending. This takes the shelter's count of them.
pub fn Offer.is_open(self, settings_changes: Int) -> Bool {
  @ending is none and @settings_changes == settings_changes
}

// The last of the adopter's days. Those are open, after the offer, and not before the release.
pub fn last_day(calendar: Calendar, offered_on: Date, release_on: Date, days: OfferDays) -> Date {
  day_before(hold.release_day(calendar, max(offered_on, day_before(release_on)), days))
}

fn day_before(release_day: Date) -> Date {
  release_day.plus_days(-1) else panic("a release day comes after the day that it's counted from")
}

// This isn't stored, since it moves when the calendar does.
pub fn Offer.collect_by(self, calendar: Calendar, release_on: Date) -> Date {
  max(@first_collect_by, last_day(calendar, @offered_on, release_on, @days))
}

pub fn is_overdue(collect_by: Date, today: Date) -> Bool { today > collect_by }
