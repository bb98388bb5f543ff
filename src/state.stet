// The stored data, and the rules that every change to it has to pass.
part state/offers

import error
import time { Date }
import server/saved_state { Tx }
import server/store
import ./access { Role }
import ./animal { Animal, Name, Status }
import ./offer { is_overdue, Offer, OfferDays }
import ./refusal { Refusal }
import ./shelter { Shelter }

pub data Adopter { name: Name, token_hash: Text }
pub data AdopterIndexes { token_hash: store.Index<Text> }

pub AdopterIndexes is store.Indexes<Text, Adopter> {
  fn add_keys(edit self, _id: Text, adopter: Adopter) { @token_hash.add_unique(adopter.token_hash) }
}

pub data AnimalIndexes { status: store.Index<Text>, adopter: store.Index<Text> }

pub AnimalIndexes is store.Indexes<Text, Animal> {
  fn add_keys(edit self, _id: Text, animal: Animal) {
    claim every key: Text {
      @status.has(key) == ((old @status).has(key) or key == animal.status().name)
    }

    @status.add(animal.status().name)
    for adopter in animal.queue { @adopter.add(adopter) }
    for adopter in animal.no_shows { @adopter.add(adopter) }
  }
}

pub type State {
  // This has one row, once staff have set the shelter up. As a field, every change would copy it.
  shelters: store.Table<Text, Shelter> = store.Table(),
  pub adopters: store.Table<Text, Adopter, store.InMemory, AdopterIndexes> = store.Table(),
  pub animals: store.Table<Text, Animal, store.InMemory, AnimalIndexes> = store.Table(),

  // Each animal's latest offer, and those before it, which count from 0. In the animal's row they
  // would use up the room that a reclaim or a medical hold needs when memory is short.
  pub readonly latest_offers: store.Table<Text, Offer> = store.Table(),
  earlier_offers: store.Table<(Text, Int), Offer> = store.Table(),
}

pub State is store.Tables

pub const database = saved_state.Database<State>.new()

const shelter_key = "shelter"

pub fn State.find_shelter(self) -> Shelter? { @shelters.get(shelter_key) }

// This doesn't copy the shelter, whose calendar may be large.
fn State.settings_changes(self) -> Int {
  @shelters.read(shelter_key, shelter => shelter.settings_changes()) else 0
}

fn State.clock_went_back(self, now: Moment) -> Bool {
  @shelters.read(shelter_key, it => it.calendar.clock_went_back(it.today(now))) else false
}

// Call this after the other checks, since their refusals come first.
pub fn State.check_clock(self, now: Moment) {
  if @clock_went_back(now) { fail Refusal.clock_went_back.error() }
}

const max_dates = 10_000

// A calendar that was saved with too many dates may still be changed, but may not grow.
pub fn State.put_shelter(edit self, take shelter: Shelter) {
  listed = @shelters.read(shelter_key, saved => saved.calendar.exceptions.size) else 0
  if shelter.calendar.exceptions.size > max(listed, max_dates) {
    fail error.conflict("The calendar can't list any more dates.", code: "calendar_full")
  }

  @shelters.put(shelter_key, shelter)
}

pub fn State.shelter(self) -> Shelter {
  @find_shelter() else fail error.conflict(
    "Staff have to enter the hold length and calendar first.",
    code: "not_set_up",
  )
}

pub fn State.animal(self, id: Str) -> Animal { error.found(@animals.get(id)) }

pub spec fn State.is_in_care(self, id: Str) -> Bool {
  @animals.row(id) is some(animal) and animal.departure is none
}

pub fn State.has_animals_in_care(self) -> Bool {
  claim result == any id: Text { @is_in_care(id) }

  @animals.count_by(it => it.status, Status.in_care.name) > 0
}

// Returns the animal as it is afterward. Its offer ends if the change calls for that.
pub fn State.edit_animal(edit self, id: Str, change: fn(edit Animal) fails Refusal) -> Animal {
  var animal = @animal(id)
  change(edit animal) catch refusal { fail refusal.error() }
  @animals.put(id, animal)
  if @open_offer(id) is some(offer) and offer.ending_for(animal) is some(ending) {
    @latest_offers.put(id, Offer { ..offer, ending })
  }

  animal
}

// ## The rules

pub State is saved_state.Stored {
  // A token may be replaced while a request that used it is still running.
  fn check_caller(self, user: saved_state.AppUser, _now: Moment) {
    hash = user.key_hash else return
    if @adopters.get(user.id)?.token_hash != hash { fail error.new(401, code: "token_replaced") }
  }

  fn rules(before: State, after: State, edit tx: Tx) {
    // A new table won't compile until it's listed here.
    State { shelters, adopters, animals, latest_offers, earlier_offers } = after
    is_staff = tx.role == Role.staff.number
    spec was_refused = tx.broken_rule is not none

    staff_set_up = is_staff or shelters.all_changes(before.shelters, (_, _, _) => false)
    kept_staff_set_up = tx.keeps_rule("only staff set the hold length and calendar", staff_set_up)
    proved require kept_staff_set_up

    // A route could give the calendar's methods another day as today, or replace the calendar.
    past_stays_closed = shelters.all_changes(before.shelters, (_, was, now) => match (was, now) {
      (some(earlier), some(shelter)) =>
        shelter.calendar.keeps_begun_days_closed(earlier.calendar, shelter.today(tx.now))
      (none, some(_)) => true
      (_, none) => false
    })

    kept_past_stays_closed =
      tx.keeps_rule("a closed day that has begun stays closed", past_stays_closed)
    proved require kept_past_stays_closed

    // A zone that's further off could bring a hold's end forward by more than the day that it adds.
    zone_is_near = shelters.all_changes(before.shelters, (_, was, now) => {
      (some(earlier), some(shelter)) = (was, now) else return true
      earlier.is_near(shelter.time_zone, tx.now)
        or not (before.has_animals_in_care() or after.has_animals_in_care())
    })

    kept_zone_is_near =
      tx.keeps_rule("the clocks move by at most 20 hours while an animal is in care", zone_is_near)
    proved require kept_zone_is_near

    // An animal's extra days are the changes that have been counted since its arrival.
    zone_adds_day = shelters.all_changes(before.shelters, (_, was, now) => {
      (some(earlier), some(shelter)) = (was, now) else return true
      added = if shelter.time_zone == earlier.time_zone { 0 } else { 1 }
      shelter.zone_changes - earlier.zone_changes == added
    })

    kept_zone_adds_day = tx.keeps_rule("each new time zone adds an open day", zone_adds_day)
    proved require kept_zone_adds_day

    // A count that stood still would leave offers open, and one that went back would reopen them.
    holds_counted = shelters.all_changes(before.shelters, (_, was, now) => {
      (some(earlier), some(shelter)) = (was, now) else return true
      added = if shelter.hold_days == earlier.hold_days { 0 } else { 1 }
      shelter.hold_changes - earlier.hold_changes == added
    })

    kept_holds_counted = tx.keeps_rule("each new hold length is counted", holds_counted)
    proved require kept_holds_counted

    staff_register = is_staff or adopters.all_changes(before.adopters, (_, _, _) => false)
    kept_staff_register = tx.keeps_rule("only staff register adopters", staff_register)
    proved require kept_staff_register

    true_arrivals = animals.all_changes(before.animals, (_, was, now) => match (was, now) {
      (none, some(animal)) => is_staff
        and before.find_shelter() is some(shelter)
        and animal.arrived_on == shelter.today(tx.now)
        and animal.hold_days_at_arrival == shelter.hold_days
        and animal.zone_changes_at_arrival == shelter.zone_changes
      (some(earlier), some(animal)) => animal.arrived_on == earlier.arrived_on
        and animal.hold_days_at_arrival == earlier.hold_days_at_arrival
        and animal.zone_changes_at_arrival == earlier.zone_changes_at_arrival
      (_, none) => false
    })

    kept_true_arrivals = tx.keeps_rule(
      "a hold starts when staff record the arrival, and stays on record",
      true_arrivals,
    )
    proved require kept_true_arrivals

    fair_queues = animals.all_changes(before.animals, (_, was, now) => {
      is_fair_queue_change(was?.queue else [], now?.queue else [], tx)
    })

    kept_fair_queues = tx.keeps_rule(
      "adopters join at the back, and only they or staff give up a place",
      fair_queues,
    )
    proved require kept_fair_queues

    leaves_once = animals.all_old_rows(before.animals, animal => animal.departure is none)
    kept_leaves_once = tx.keeps_rule("nothing changes once an animal has left", leaves_once)
    proved require kept_leaves_once

    staff_release =
      is_staff or animals.all_changes(before.animals, (_, _, now) => now?.departure is none)
    kept_staff_release = tx.keeps_rule("only staff let an animal leave", staff_release)
    proved require kept_staff_release

    // A route could give `hand_over` another shelter or time, so this asks with the real ones.
    only_when_due = animals.all_changes(before.animals, (_, was, now) => {
      if now?.departure?.to is not some(:adopter(adopter)) { return true }
      was is some(animal)
        and before.find_shelter() is some(shelter)
        and animal.is_adoptable(shelter, shelter.today(tx.now))
        and animal.queue.first() == adopter
    })

    kept_only_when_due = tx.keeps_rule(
      "an animal is adopted only after its holds, by the first in its queue",
      only_when_due,
    )
    proved require kept_only_when_due

    vets_lift = tx.role == Role.veterinarian.number
      or animals.all_changes(before.animals, (_, was, now) => {
        remaining = now?.medical_holds else []
        (was?.medical_holds else []).all(hold => remaining.has(hold))
      })

    kept_vets_lift = tx.keeps_rule("only a veterinarian lifts a medical hold", vets_lift)
    proved require kept_vets_lift

    // A latest offer that has changed and has no ending is a new one.
    due_offers = latest_offers.all_changes(before.latest_offers, (id, _, now) => {
      offer = now else return true
      if offer.ending is not none { return true }
      is_staff
        and before.open_offer(id) is none
        and before.find_shelter() is some(shelter)
        and animals.get(id) is some(animal)
        and animal.is_adoptable(shelter, shelter.today(tx.now))
        and animal.queue.first() == offer.adopter
        and offer.offered_on == shelter.today(tx.now)
        and offer.settings_changes == shelter.settings_changes()
    })

    kept_due_offers =
      tx.keeps_rule("staff make an offer, one at a time, where a handover could be", due_offers)
    proved require kept_due_offers

    latest_kept = latest_offers.all_changes(before.latest_offers, (id, was, now) => {
      offer = now else return false
      if offer.ending is not none {
        return before.open_offer(id) == Offer { ..offer, ending: none }
      }

      was is none or earlier_offers.has((id, before.earlier_offers.count_under(id)))
    })

    earlier_kept = earlier_offers.all_changes(before.earlier_offers, ((id, _), was, now) => {
      was is none and before.latest_offers.get(id) is some(last) and now == last.as_replaced()
    })

    kept_offers =
      tx.keeps_rule("an offer ends once, and stays on record", latest_kept and earlier_kept)
    proved require kept_offers

    // Otherwise days on which the adopter couldn't collect would count against them.
    offers_end = animals.all_changes(before.animals, (id, was, now) => {
      (some(_), some(animal)) = (was, now) else return true
      offer = after.open_offer(id) else return true
      animal.departure is none
        and animal.medical_holds.is_empty()
        and animal.queue.first() == offer.adopter
    })

    kept_offers_end = tx.keeps_rule(
      "no offer outlasts the adopter's turn, a medical hold or the animal's stay",
      offers_end,
    )
    proved require kept_offers_end

    missed_offers = latest_offers.all_changes(before.latest_offers, (id, _, now) => {
      offer = now else return true
      offer.ending is not some(:no_show(_))
        or (is_staff and before.is_late(id, offer.adopter, tx.now))
    })

    missed_places = animals.all_changes(before.animals, (id, was, now) => {
      known = was?.no_shows else []
      (now?.no_shows else []).all(adopter => {
        known.has(adopter) or (is_staff and before.is_late(id, adopter, tx.now))
      })
    })

    kept_true_no_shows = tx.keeps_rule(
      "only staff record a no-show, and only once the adopter is overdue",
      missed_offers and missed_places,
    )
    proved require kept_true_no_shows

    // The calendar may then count days on which the shelter was closed.
    animals_wait = animals.all_changes(before.animals, (_, was, now) => {
      animal = now else return true
      known = was?.no_shows else []
      (animal.status() is not :adopted and animal.no_shows.all(adopter => known.has(adopter)))
        or not before.clock_went_back(tx.now)
    })

    offers_wait = latest_offers.all_changes(before.latest_offers, (_, _, now) => {
      offer = now else return true
      offer.ending is some(:left_queue | :cancelled) or not before.clock_went_back(tx.now)
    })

    kept_clock_is_right = tx.keeps_rule(
      "there's no adoption, offer or no-show while the saved date is over two days after today",
      animals_wait and offers_wait,
    )
    proved require kept_clock_is_right

    // No rule refuses an owner's reclaim, even one that's added above and is only guarded.
    if not tx.skips_proof {
      proved require every id: Text {
        if before.is_in_care(id) and animals.row(id)?.departure?.to is some(:owner(_)) {
          was_refused or tx.broken_rule is none
        }
      }
    }
  }
}

fn is_fair_queue_change(before: [Text], after: [Text], tx: Tx) -> Bool {
  if after.size >= before.size {
    return after == before or (tx.role == Role.adopter.number and after == before + [tx.user_id])
  }

  var gap = 0
  while gap < after.size and after[gap] == before[gap] { gap += 1 }

  after[gap..] == before[gap + 1..] and (tx.role == Role.staff.number or before[gap] == tx.user_id)
}
