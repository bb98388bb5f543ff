// The rules on the hold length, the calendar and the time zone.
part of state

inline fn only_staff_change_settings(before: State, after: State, edit tx: Tx) {
  is_met = is_by(tx, :staff) or after.shelters.all_changes(before.shelters, (_, _, _) => false)

  kept = tx.keeps_rule("only staff set the hold length and calendar", is_met)
  proved require kept
}

// A route could give the calendar's methods another day as today, or replace the calendar.
inline fn begun_days_stay_closed(before: State, after: State, edit tx: Tx) {
  is_met = after.shelters.all_changes(
    before.shelters,
    (_, old_row, new_row) => match (old_row, new_row) {
      (some(earlier), some(shelter)) =>
        shelter.calendar.keeps_begun_days_closed(earlier.calendar, shelter.today(tx.now))
      (none, some(_)) => true
      (_, none) => false
    },
  )

  kept = tx.keeps_rule("a closed day that has begun stays closed", is_met)
  proved require kept
}

// A zone that's further off could bring a hold's end forward by more than the day that it adds.
inline fn new_zone_is_near(before: State, after: State, edit tx: Tx) {
  is_met = after.shelters.all_changes(before.shelters, (_, old_row, new_row) => {
    (some(earlier), some(shelter)) = (old_row, new_row) else return true
    earlier.is_near(shelter.time_zone, tx.now)
      or not (before.has_animals_in_care() or after.has_animals_in_care())
  })

  kept = tx.keeps_rule("the clocks move by at most 20 hours while an animal is in care", is_met)
  proved require kept
}

// An animal's extra days are the changes of zone that have been counted since its arrival.
inline fn new_zone_is_counted(before: State, after: State, edit tx: Tx) {
  is_met = after.shelters.all_changes(before.shelters, (_, old_row, new_row) => {
    (some(earlier), some(shelter)) = (old_row, new_row) else return true
    added = if shelter.time_zone == earlier.time_zone { 0 } else { 1 }
    shelter.zone_changes - earlier.zone_changes == added
  })

  kept = tx.keeps_rule("each new time zone adds an open day", is_met)
  proved require kept
}

// A count that stood still would leave offers open, and one that went back would reopen them.
inline fn new_hold_length_is_counted(before: State, after: State, edit tx: Tx) {
  is_met = after.shelters.all_changes(before.shelters, (_, old_row, new_row) => {
    (some(earlier), some(shelter)) = (old_row, new_row) else return true
    added = if shelter.hold_days == earlier.hold_days { 0 } else { 1 }
    shelter.hold_changes - earlier.hold_changes == added
  })

  kept = tx.keeps_rule("each new hold length is counted", is_met)
  proved require kept
}
