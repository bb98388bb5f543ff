// The rules on offers and no-shows.
part of state

// A latest offer that has changed and has no ending is a new one.
inline fn new_offers_are_due_and_in_turn(before: State, after: State, edit tx: Tx) {
  is_met = after.latest_offers.all_changes(before.latest_offers, (id, _, new_row) => {
    offer = new_row else return true
    if offer.ending is not none { return true }
    is_by(tx, :staff)
      and before.open_offer(id) is none
      and before.find_shelter() is some(shelter)
      and after.animals.get(id) is some(animal)
      and animal.is_adoptable(shelter, shelter.today(tx.now))
      and animal.queue.first() == offer.adopter
      and offer.offered_on == shelter.today(tx.now)
      and offer.settings_changes == shelter.settings_changes()
  })

  kept = tx.keeps_rule("staff make an offer, one at a time, where a handover could be", is_met)
  proved require kept
}

inline fn offers_end_once_and_are_kept(before: State, after: State, edit tx: Tx) {
  // The latest offer is given an ending while it's open, or makes way for a new one by moving to
  // the earlier offers.
  latest_only_ends_or_moves = after.latest_offers.all_changes(
    before.latest_offers,
    (id, old_row, new_row) => {
      offer = new_row else return false
      if offer.ending is not none {
        return before.open_offer(id) == Offer { ..offer, ending: none }
      }

      old_row is none or after.earlier_offers.has((id, before.earlier_offers.count_under(id)))
    },
  )

  // An offer that moves there keeps its ending. If it had none, new settings had cancelled it.
  earlier_only_gain_the_latest = after.earlier_offers.all_changes(
    before.earlier_offers,
    ((id, _), old_row, new_row) => {
      old_row is none
        and before.latest_offers.get(id) is some(last)
        and new_row == Offer { ..last, ending: last.ending else :cancelled }
    },
  )

  is_met = latest_only_ends_or_moves and earlier_only_gain_the_latest
  kept = tx.keeps_rule("an offer ends once, and stays on record", is_met)
  proved require kept
}

// If an offer stayed open any longer, days on which the adopter couldn't collect would count
// against them.
inline fn open_offers_can_be_collected(before: State, after: State, edit tx: Tx) {
  is_met = after.animals.all_changes(before.animals, (id, old_row, new_row) => {
    (some(_), some(animal)) = (old_row, new_row) else return true
    offer = after.open_offer(id) else return true
    animal.departure is none
      and animal.medical_holds.is_empty()
      and animal.queue.first() == offer.adopter
  })

  kept = tx.keeps_rule(
    "no offer outlasts the adopter's turn, a medical hold or the animal's stay",
    is_met,
  )
  proved require kept
}

// A no-show is recorded in two places: as the offer's ending, and in the animal's `no_shows`.
inline fn no_shows_were_overdue(before: State, after: State, edit tx: Tx) {
  missed_offers_were_overdue = after.latest_offers.all_changes(
    before.latest_offers,
    (id, _, new_row) => {
      offer = new_row else return true
      offer.ending is not some(:no_show(_))
        or (is_by(tx, :staff) and before.is_late(id, offer.adopter, tx.now))
    },
  )

  listed_adopters_were_overdue = after.animals.all_changes(
    before.animals,
    (id, old_row, new_row) => {
      known = old_row?.no_shows else []
      (new_row?.no_shows else []).all(adopter => {
        known.has(adopter) or (is_by(tx, :staff) and before.is_late(id, adopter, tx.now))
      })
    },
  )

  is_met = missed_offers_were_overdue and listed_adopters_were_overdue
  kept = tx.keeps_rule("only staff record a no-show, and only once the adopter is overdue", is_met)
  proved require kept
}

// Whether this adopter has an open offer that's overdue. Only the rule above asks this, and
// `record_no_show` works it out for itself, so that one slip can't change both.
fn State.is_late(self, id: Str, adopter: Str, now: Moment) -> Bool {
  claim result
    == (@animals.row(id) is some(animal)
      and @find_shelter() is some(shelter)
      and @latest_offers.row(id) is some(offer)
      and offer.adopter == adopter
      and offer.ending is none
      and offer.settings_changes == shelter.hold_changes + shelter.zone_changes
      and offer.has_run_out(animal, shelter, shelter.today(now)))

  @animals.get(id) is some(animal)
    and @find_shelter() is some(shelter)
    and @collect_by(id, animal, adopter) is some(collect_by)
    and is_overdue(collect_by, shelter.today(now))
}
