// The stored data. state/rules.stet lists the rules that every change to it has to pass.
part state/offers
part state/rules
part state/settings_rules
part state/adopter_rules
part state/animal_rules
part state/offer_rules
part state/clock_rule

import error
import time { Date }
import server/saved_state { Tx }
import server/store
import ./access { Role }
import ./animal { Animal, Name, Status }
import ./offer { is_overdue, Offer, OfferDays, Outcome }
import ./refusal { Refusal }
import ./shelter { Shelter }

pub data Adopter { name: Name, token_hash: Text }
pub data AdopterIndexes { token_hash: store.Index<Text> }

pub AdopterIndexes is store.Indexes<Text, Adopter> {
  fn add_keys(edit self, _id: Text, adopter: Adopter) { @token_hash.add_unique(adopter.token_hash) }
}

pub data AnimalIndexes { status: store.Index<Text>, adopter: store.Index<Text> }

pub AnimalIndexes is store.Indexes<Text, Animal> {
  fn add_keys(edit self, _id: Text, animal: Animal) {
    claim every key: Text {
      @status.has(key) == ((old @status).has(key) or key == animal.status().name)
    }

    @status.add(animal.status().name)
    for adopter in animal.queue { @adopter.add(adopter) }
    for adopter in animal.no_shows { @adopter.add(adopter) }
  }
}

pub type State {
  // This has one row, once staff have set the shelter up. As a field, every change would copy it.
  shelters: store.Table<Text, Shelter> = store.Table(),
  pub adopters: store.Table<Text, Adopter, store.InMemory, AdopterIndexes> = store.Table(),
  pub animals: store.Table<Text, Animal, store.InMemory, AnimalIndexes> = store.Table(),

  // Each animal's latest offer, and those before it, which count from 0. In the animal's row they
  // would use up the room that a reclaim or a medical hold needs when memory is short.
  pub readonly latest_offers: store.Table<Text, Offer> = store.Table(),
  earlier_offers: store.Table<(Text, Int), Offer> = store.Table(),
}

pub State is store.Tables

pub const database = saved_state.Database<State>.new()

const shelter_key = "shelter"

pub fn State.find_shelter(self) -> Shelter? { @shelters.get(shelter_key) }

// This doesn't copy the shelter, whose calendar may be large.
pub fn State.settings_changes(self) -> Int {
  @shelters.read(shelter_key, shelter => shelter.settings_changes()) else 0
}

fn State.clock_went_back(self, now: Moment) -> Bool {
  @shelters.read(shelter_key, it => it.calendar.clock_went_back(it.today(now))) else false
}

// Call this after the other checks, since their refusals come first.
pub fn State.check_clock(self, now: Moment) {
  if @clock_went_back(now) { fail Refusal.clock_went_back.error() }
}

const max_dates = 10_000

// A calendar that was saved with too many dates may still be changed, but may not grow.
pub fn State.put_shelter(edit self, take shelter: Shelter) {
  listed = @shelters.read(shelter_key, saved => saved.calendar.exceptions.size) else 0
  if shelter.calendar.exceptions.size > max(listed, max_dates) {
    fail error.conflict("The calendar can't list any more dates.", code: "calendar_full")
  }

  @shelters.put(shelter_key, shelter)
}

pub fn State.shelter(self) -> Shelter {
  @find_shelter() else fail error.conflict(
    "Staff have to enter the hold length and calendar first.",
    code: "not_set_up",
  )
}

pub fn State.animal(self, id: Str) -> Animal { error.found(@animals.get(id)) }

pub spec fn State.is_in_care(self, id: Str) -> Bool {
  @animals.row(id) is some(animal) and animal.departure is none
}

pub fn State.has_animals_in_care(self) -> Bool {
  claim result == any id: Text { @is_in_care(id) }

  @animals.count_by(it => it.status, Status.in_care.name) > 0
}

// Returns the animal as it is afterward. Its offer ends if the change calls for that.
pub fn State.edit_animal(edit self, id: Str, change: fn(edit Animal) fails Refusal) -> Animal {
  var animal = @animal(id)
  change(edit animal) catch refusal { fail refusal.error() }
  @animals.put(id, animal)
  if @open_offer(id) is some(offer) and offer.ending_for(animal) is some(ending) {
    @latest_offers.put(id, Offer { ..offer, ending })
  }

  animal
}
