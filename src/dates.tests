// Dates for tests. March 2027 begins on a Monday.
import time { Date }

pub fn march(day: Int) -> Date { Date.of(2027, 3, day) else panic("March has no such day") }
