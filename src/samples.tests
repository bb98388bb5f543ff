// Sample values for tests. March 2027 begins on a Monday.
import time { Date }
import ./animal { Animal, MedicalHold }
import ./calendar { Calendar }
import ./shelter { Shelter }

pub fn march(day: Int) -> Date { Date.of(2027, 3, day) else panic("March has no such day") }

pub fn two_day_shelter() -> Shelter {
  Shelter { hold_days: 2, time_zone: "UTC", calendar: Calendar([], march(1)) }
}

// He arrived on 1 March, so his hold ends on the 4th.
pub fn rex(queue: [Str]) -> Animal {
  var animal = Animal.arrive("a dog", two_day_shelter(), march(1))
  for adopter in queue { animal.join(adopter) }

  animal
}

pub fn medical_hold(id: Str) -> MedicalHold {
  MedicalHold { id, reason: "unwell", placed_at: Moment.epoch(), placed_by: "val" }
}
