// Reads and makes offers, and records no-shows.
part of state

const max_offers = 100

pub fn State.outcome(self, offer: Offer) -> Outcome { offer.outcome(@settings_changes()) }

fn State.open_offer(self, id: Str) -> Offer? {
  offer = try @latest_offers.get(id)
  if @outcome(offer) is :open { offer } else { none }
}

// The deadline of an open offer for this animal. This doesn't copy the shelter.
pub fn State.deadline(self, offer: Offer, animal: Animal) -> Date {
  @shelters.read(shelter_key, shelter => offer.collect_by(animal, shelter))
    else panic("no offer is made before the shelter is set up")
}

// The deadline of this adopter's open offer, if they have one. `animal` is the one with this id.
pub fn State.collect_by(self, id: Str, animal: Animal, adopter: Str) -> Date? {
  offer = try @open_offer(id)
  if offer.adopter != adopter { return none }
  @deadline(offer, animal)
}

// The oldest comes first.
pub fn State.offers(self, id: Str) -> List<Offer> {
  latest = @latest_offers.get(id) else return []
  @earlier_offers.all().under(id).values() + [latest]
}

pub fn State.make_offer(edit self, tx: Tx, id: Str, adopter: Str, days: OfferDays) -> Offer {
  (shelter, animal) = (@shelter(), @animal(id))
  offer = Offer(animal, adopter, days, shelter, shelter.today(tx.now), tx.user_id) catch refusal {
    fail refusal.error()
  }

  if @latest_offers.get(id) is some(last) {
    :ended(ending) = @outcome(last) else fail Refusal.already_offered.error()
    number = @earlier_offers.count_under(id)
    if number + 1 >= max_offers { fail Refusal.too_many_offers.error() }
    @earlier_offers.insert((id, number), Offer { ..last, ending })
  }

  @check_clock(tx.now)
  @latest_offers.put(id, offer)
  offer
}

// Returns the offer that was missed.
pub fn State.record_no_show(edit self, tx: Tx, id: Str, adopter: Str) -> Offer {
  animal = @animal(id)
  animal.check_in_care() catch refusal { fail refusal.error() }
  offer = @open_offer(id) else fail Refusal.no_offer.error()
  if offer.adopter != adopter { fail Refusal.no_offer.error() }
  shelter = @shelter()
  collect_by = offer.collect_by(animal, shelter)
  if not is_overdue(collect_by, shelter.today(tx.now)) { fail Refusal.not_overdue.error() }
  @check_clock(tx.now)

  missed = Offer { ..offer, ending: :no_show(collect_by) }
  @latest_offers.put(id, missed)
  _ = @edit_animal(id, it => it.leave_as_no_show(adopter))
  missed
}
