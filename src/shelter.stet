// What staff enter about the shelter.
import time { Date }
import tzdata
import ./calendar { Calendar }

pub type HoldDays = Int where 1 <= it <= 365
pub type ZoneName = Text where tzdata.load(it) is not none, "must be a name such as Europe/Paris"

pub data Shelter { hold_days: HoldDays, time_zone: ZoneName, calendar: Calendar }

// Days begin and end at midnight where the shelter is.
pub fn local_date(time_zone: ZoneName, now: Moment) -> Date {
  zone = tzdata.load(time_zone) else panic("a ZoneName is in the database")
  zone.to_local(now).date
}

pub fn Shelter.today(self, now: Moment) -> Date { local_date(@time_zone, now) }
