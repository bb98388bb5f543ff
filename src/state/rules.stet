// The list of the rules that every change has to pass. Each is a function in the file that's named
// above it. There `keeps_rule` checks it on every write, and `proved require` has it proved for
// every route.
//
// `before` and `after` are the tables on either side of the change. `old_row` and `new_row` are a
// row that it touched. The first is none if the row is added, and the second if it's removed.
part of state

pub State is saved_state.Stored {
  // A token may be replaced while a request that used it is still running.
  fn check_caller(self, user: saved_state.AppUser, _now: Moment) {
    hash = user.key_hash else return
    if @adopters.get(user.id)?.token_hash != hash { fail error.new(401, code: "token_replaced") }
  }

  fn rules(before: State, after: State, edit tx: Tx) {
    // A new table won't compile until it's listed here, as a reminder that it needs rules.
    State { shelters: _, adopters: _, animals, latest_offers: _, earlier_offers: _ } = after
    spec was_refused = tx.broken_rule is not none

    // settings_rules.stet
    only_staff_change_settings(before, after, edit tx)
    begun_days_stay_closed(before, after, edit tx)
    new_zone_is_near(before, after, edit tx)
    new_zone_is_counted(before, after, edit tx)
    new_hold_length_is_counted(before, after, edit tx)

    // adopter_rules.stet
    only_staff_register_adopters(before, after, edit tx)
    queues_change_fairly(before, after, edit tx)

    // animal_rules.stet
    holds_start_at_arrival(before, after, edit tx)
    only_animals_in_care_change(before, after, edit tx)
    only_staff_record_departures(before, after, edit tx)
    adoptions_are_due_and_in_turn(before, after, edit tx)
    only_veterinarians_lift_holds(before, after, edit tx)

    // offer_rules.stet
    new_offers_are_due_and_in_turn(before, after, edit tx)
    offers_end_once_and_are_kept(before, after, edit tx)
    open_offers_can_be_collected(before, after, edit tx)
    no_shows_were_overdue(before, after, edit tx)

    // clock_rule.stet
    no_adoption_offer_or_no_show_if_clock_went_back(before, after, edit tx)

    // No rule refuses an owner's reclaim, even one that's added above and is only guarded.
    if not tx.skips_proof {
      proved require every id: Text {
        if before.is_in_care(id) and animals.row(id)?.departure?.to is some(:owner(_)) {
          was_refused or tx.broken_rule is none
        }
      }
    }
  }
}

fn is_by(tx: Tx, role: Role) -> Bool { tx.role == role.number }
