// The rule on a clock that has gone back.
part of state

// While the saved date is over two days after today, the calendar may count days on which the
// shelter was closed. So nothing is recorded that depends on a count of open days.
inline fn no_adoption_offer_or_no_show_if_clock_went_back(
  before: State,
  after: State,
  edit tx: Tx,
) {
  has_no_adoption_or_no_show = after.animals.all_changes(before.animals, (_, old_row, new_row) => {
    animal = new_row else return true
    known = old_row?.no_shows else []
    animal.status() is not :adopted and animal.no_shows.all(adopter => known.has(adopter))
  })

  only_calls_off_offers = after.latest_offers.all_changes(before.latest_offers, (_, _, new_row) => {
    offer = new_row else return true
    offer.ending is some(:left_queue | :cancelled)
  })

  is_met =
    (has_no_adoption_or_no_show and only_calls_off_offers) or not before.clock_went_back(tx.now)
  kept = tx.keeps_rule(
    "there's no adoption, offer or no-show while the saved date is over two days after today",
    is_met,
  )
  proved require kept
}
