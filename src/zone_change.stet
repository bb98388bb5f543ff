// Proves that a change of time zone never makes a hold end at an earlier moment. Nothing calls this
// code.
import time
import ./animal { Animal }
import ./hold
import ./shelter { seconds_ahead, Shelter, ZoneName }

// All that PUT /shelter/time-zone does with another zone, while an animal is in care.
pub spec fn is_zone_change(before: Shelter, after: Shelter, now: Moment) -> Bool {
  before.is_near(after.time_zone, now)
    and after.zone_changes == before.zone_changes + 1
    and after.hold_days == before.hold_days
    and identical(after.calendar, before.calendar)
}

// zone_change.tests checks this of every zone, from 2027 on.
spec fn clocks_move_little(time_zone: ZoneName, one: Moment, other: Moment) -> Bool {
  (seconds_ahead(time_zone, one) - seconds_ahead(time_zone, other)).abs() <= 2 * 3_600
}

// At any moment when my pet would still have been held, it still is.
pub proof fn no_hold_ends_earlier(
  pet: Animal,
  before: Shelter,
  after: Shelter,
  changed_at: Moment,
  moment: Moment,
) {
  require is_zone_change(before, after, changed_at)
  require clocks_move_little(before.time_zone, changed_at, moment)
  require clocks_move_little(after.time_zone, changed_at, moment)
  require time.min_millis <= moment.ms() <= time.max_millis

  claim if not pet.has_waited(before, before.today(moment)) {
    not pet.has_waited(after, after.today(moment))
  }

  (was, now) = (before.today(moment), after.today(moment))
  prove now.day_number() <= was.day_number() + 1
  hold.a_day_counts_at_most_once(
    before.calendar,
    pet.arrived_on.day_number(),
    was.day_number(),
    now.day_number(),
  )
}
