// The rules on an animal's arrival, its departure and its medical holds.
part of state

inline fn holds_start_at_arrival(before: State, after: State, edit tx: Tx) {
  is_met = after.animals.all_changes(
    before.animals,
    (_, old_row, new_row) => match (old_row, new_row) {
      (none, some(animal)) => is_by(tx, :staff)
        and before.find_shelter() is some(shelter)
        and animal.arrived_on == shelter.today(tx.now)
        and animal.hold_days_at_arrival == shelter.hold_days
        and animal.zone_changes_at_arrival == shelter.zone_changes
      (some(earlier), some(animal)) => animal.arrived_on == earlier.arrived_on
        and animal.hold_days_at_arrival == earlier.hold_days_at_arrival
        and animal.zone_changes_at_arrival == earlier.zone_changes_at_arrival
      (_, none) => false
    },
  )

  kept = tx.keeps_rule("a hold starts when staff record the arrival, and stays on record", is_met)
  proved require kept
}

inline fn only_animals_in_care_change(before: State, after: State, edit tx: Tx) {
  is_met = after.animals.all_old_rows(before.animals, animal => animal.departure is none)

  kept = tx.keeps_rule("nothing changes once an animal has left", is_met)
  proved require kept
}

inline fn only_staff_record_departures(before: State, after: State, edit tx: Tx) {
  is_met = is_by(tx, :staff)
    or after.animals.all_changes(before.animals, (_, _, new_row) => new_row?.departure is none)

  kept = tx.keeps_rule("only staff let an animal leave", is_met)
  proved require kept
}

// A route could give `Animal.hand_over` another shelter or time, so this asks with the real ones.
inline fn adoptions_are_due_and_in_turn(before: State, after: State, edit tx: Tx) {
  is_met = after.animals.all_changes(before.animals, (_, old_row, new_row) => {
    if new_row?.departure?.to is not some(:adopter(adopter)) { return true }
    old_row is some(animal)
      and before.find_shelter() is some(shelter)
      and animal.is_adoptable(shelter, shelter.today(tx.now))
      and animal.queue.first() == adopter
  })

  kept =
    tx.keeps_rule("an animal is adopted only after its holds, by the first in its queue", is_met)
  proved require kept
}

inline fn only_veterinarians_lift_holds(before: State, after: State, edit tx: Tx) {
  is_met = is_by(tx, :veterinarian)
    or after.animals.all_changes(before.animals, (_, old_row, new_row) => {
      remaining = new_row?.medical_holds else []
      (old_row?.medical_holds else []).all(hold => remaining.has(hold))
    })

  kept = tx.keeps_rule("only a veterinarian lifts a medical hold", is_met)
  proved require kept
}
