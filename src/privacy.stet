// Proves that what an adopter is told about an animal doesn't depend on who the other adopters are,
// on their offers, on an owner's name or on the reason for a medical hold. Nothing calls this code.
// scenes/secrets.tests covers the other routes, and that each handler passes on its real caller.
import error
import time { Date }
import server/http
import server/saved_state { Tx }
import ./access { Role }
import ./animal { Animal }
import ./animal_routes
import ./offer { Offer }
import ./queue_routes
import ./search { Search, SearchText }
import ./shelter { Shelter }
import ./state { State }

spec fn own_offer(state: State, id: Str, viewer: Str) -> Offer? {
  offer = try state.latest_offers.row(id)
  if offer.ending is none and offer.adopter == viewer { offer } else { none }
}

// Whether two animals agree in all that this adopter may learn. Whatever it leaves out is hidden,
// including any field that's added later.
spec fn look_alike(one: Animal, other: Animal, viewer: Str) -> Bool {
  one.description == other.description
    and one.arrived_on == other.arrived_on
    and one.hold_days_at_arrival == other.hold_days_at_arrival
    and one.zone_changes_at_arrival == other.zone_changes_at_arrival
    and one.medical_holds.is_empty() == other.medical_holds.is_empty()
    and one.queue.size == other.queue.size
    and one.queue.find(viewer) == other.queue.find(viewer)
    and one.no_shows.has(viewer) == other.no_shows.has(viewer)
    and match (one.departure?.to, other.departure?.to) {
      (none, none) | (some(:owner(_)), some(:owner(_))) => true
      (some(:adopter(first)), some(:adopter(second))) => (first == viewer) == (second == viewer)
      else => false
    }
}

// The two states may differ in anything else, such as the adopters and their names.
spec fn look_alike_at(one: State, other: State, id: Str, viewer: Str) -> Bool {
  identical(one.find_shelter(), other.find_shelter())
    and own_offer(one, id, viewer) == own_offer(other, id, viewer)
    and match (one.animals.row(id), other.animals.row(id)) {
      (some(first), some(second)) => look_alike(first, second, viewer)
      (none, none) => true
      else => false
    }
}

type Outcome<T> = replied(T) | refused(error.Error)

fn outcome<T>(reply: fn() -> T fails error.Error) -> Outcome<T> {
  :replied(reply() catch refusal { return :refused(refusal) })
}

// Each route under /animals/:id that an adopter may call. Add a case for each new one.
pub type Route = show_animal | show_place | join | leave

fn reply_to(edit state: State, tx: Tx, route: Route, id: Str) -> http.Response {
  match route {
    :show_animal => http.json_of(200, animal_routes.find_animal(state, id, tx.now))
    :show_place => http.json_of(200, queue_routes.find_place(state, id, tx.user_id))
    :join => queue_routes.join_queue(edit state, tx, id)
    :leave => queue_routes.leave_queue(edit state, tx, id)
  }
}

// Two states that look alike give the same reply or refusal. They still look alike afterward, so
// the next request can't tell them apart either.
pub fn replies_keep_secrets(
  edit one: State,
  edit other: State,
  tx: Tx,
  route: Route,
  id: Str,
) -> ProofOnly<Bool> fails nothing {
  claim result

  spec were_alike = look_alike_at(one, other, id, tx.user_id)
  first = outcome(() => reply_to(edit one, tx, route, id))
  second = outcome(() => reply_to(edit other, tx, route, id))
  spec are_alike = look_alike_at(one, other, id, tx.user_id)
  proof_only(not were_alike or (identical(first, second) and are_alike))
}

// The same goes for an animal's entry in GET /animals and in GET /me/places. A proof can't tell
// which rows are on a page, so that's only tested.
pub fn entries_keep_secrets(
  one: State,
  other: State,
  id: Str,
  viewer: Str,
  shelter: Shelter,
  today: Date,
) -> ProofOnly<Bool> fails nothing {
  claim result

  first_entry = outcome(() => animal_routes.view(id, one.animal(id), shelter, today))
  second_entry = outcome(() => animal_routes.view(id, other.animal(id), shelter, today))
  first_place = outcome(() => queue_routes.view(one, id, one.animal(id), viewer))
  second_place = outcome(() => queue_routes.view(other, id, other.animal(id), viewer))
  spec are_same = identical(first_entry, second_entry) and identical(first_place, second_place)
  proof_only(not look_alike_at(one, other, id, viewer) or are_same)
}

// It also goes for whether an adopter's search finds an animal, which is all that decides whether
// `animal_routes.entry` lists it.
pub proof fn searches_keep_secrets(one: Animal, other: Animal, text: SearchText, viewer: Str) {
  require look_alike(one, other, viewer)

  claim Search(text, Role.adopter.number).finds(one)
    == Search(text, Role.adopter.number).finds(other)
}
