// What staff enter about the shelter.
import time { Date }
import tzdata
import zone { Zone }
import ./calendar { Calendar }

pub type HoldDays = Int where 1 <= it <= 365
pub type ZoneName = Text where tzdata.load(it) is not none, "must be a name such as Europe/Paris"

pub data Shelter {
  hold_days: HoldDays,
  time_zone: ZoneName,
  calendar: Calendar,
  // Each one adds an open day for the animals then in care. Counting them here leaves the animals'
  // records alone, so that a change is small enough to be saved when memory is short.
  zone_changes: Size = 0,
  hold_changes: Size = 0,
}

// Each new hold length or time zone cancels every open offer. An offer keeps this count, and is
// open only while it stays the same, so that too leaves the animals' records alone.
pub fn Shelter.settings_changes(self) -> Int { @hold_changes + @zone_changes }

pub fn Shelter.set_hold_days(edit self, hold_days: HoldDays) {
  if hold_days == @hold_days { return }
  @hold_days = hold_days
  @hold_changes += 1
}

pub fn Shelter.set_time_zone(edit self, time_zone: ZoneName) {
  if time_zone == @time_zone { return }
  @time_zone = time_zone
  @zone_changes += 1
}

fn load(time_zone: ZoneName) -> Zone {
  tzdata.load(time_zone) else panic("a ZoneName is in the database")
}

// Days begin and end at midnight where the shelter is.
pub fn local_date(time_zone: ZoneName, now: Moment) -> Date { load(time_zone).to_local(now).date }

pub fn Shelter.today(self, now: Moment) -> Date { local_date(@time_zone, now) }

pub fn seconds_ahead(time_zone: ZoneName, now: Moment) -> Int {
  load(time_zone).offset_at(now).seconds
}

// One more day makes up for clocks that are up to 24 hours ahead. This limit leaves room for either
// zone's clocks to change before a hold ends.
pub fn Shelter.is_near(self, other: ZoneName, now: Moment) -> Bool {
  (seconds_ahead(other, now) - seconds_ahead(@time_zone, now)).abs() <= 20 * 3_600
}
