// Staff give the first adopter a deadline to collect an animal, and record it if they miss that.
import json { Json }
import system
import time { Date }
import server/http { Created, Reply, Request, Response }
import server/verbs { Verbs }
import ./access { AsStaff, check_role }
import ./adopter_routes { AdopterView, PageWanted }
import ./animal { Animal, Status }
import ./offer { is_overdue, Offer, OfferDays, Outcome }
import ./shelter { Shelter }
import ./state { database, State }

pub fn add_routes(edit router: http.Router<Text>) {
  router.write("POST /animals/:id/offers", make)
  router.read("GET /animals/:id/offers", list)
  router.write("POST /animals/:id/no-show", record_no_show)
  router.read("GET /pickups", list_pickups)
}

type OutcomeName = open | collected | no_show | left_queue | cancelled

data OfferView is Json {
  adopter: AdopterView,
  days: Int,
  offered_on: Date,
  offered_by: Text,
  outcome: OutcomeName,
  collect_by: Date,
}

fn view(state: State, animal: Animal, offer: Offer, outcome: Outcome) -> OfferView {
  first_given = offer.first_collect_by
  (name, collect_by) = match outcome {
    :open => (OutcomeName.open, state.deadline(offer, animal))
    :ended(:collected) => (OutcomeName.collected, first_given)
    :ended(:no_show(missed)) => (OutcomeName.no_show, missed)
    :ended(:left_queue) => (OutcomeName.left_queue, first_given)
    :ended(:cancelled) => (OutcomeName.cancelled, first_given)
  }

  OfferView {
    adopter: adopter_routes.view(state, offer.adopter),
    days: offer.days,
    offered_on: offer.offered_on,
    offered_by: offer.offered_by,
    outcome: name,
    collect_by,
  }
}

data NewOffer is Json { adopter: Text, days: OfferDays }

fn make(staff: AsStaff, request: Request, id: Str, new: NewOffer) -> Response {
  database.write(request, staff.caller, (state, tx) => {
    check_role(tx, :staff)
    offer = state.make_offer(tx, id, new.adopter, new.days)
    Created(view(state, state.animal(id), offer, state.outcome(offer))).respond()
  })
}

data OfferList is Json { offers: List<OfferView> }

fn list(_: AsStaff, request: Request, id: Str) -> OfferList {
  database.read(request, state => {
    (animal, changes) = (state.animal(id), state.settings_changes())
    offers = state.offers(id).map(offer => view(state, animal, offer, offer.outcome(changes)))
    OfferList { offers }
  })
}

data NoShow is Json { adopter: Text }

fn record_no_show(staff: AsStaff, request: Request, id: Str, body: NoShow) -> Response {
  database.write(request, staff.caller, (state, tx) => {
    check_role(tx, :staff)
    missed = state.record_no_show(tx, id, body.adopter)
    http.json_of(200, view(state, state.animal(id), missed, state.outcome(missed)))
  })
}

// ## The desk's list

type Step = to_offer | offered | overdue

data Pickup { animal: Text, description: Text, adopter: AdopterView, step: Step, collect_by: Date? }
Pickup is Json { writes_null = true }

fn pickup(state: State, id: Str, animal: Animal, shelter: Shelter, today: Date) -> Pickup? {
  first = try animal.queue.first()
  if not animal.is_adoptable(shelter, today) { return none }
  collect_by = state.collect_by(id, animal, first)
  step: Step = match collect_by {
    none => :to_offer
    some(date) => if is_overdue(date, today) { :overdue } else { :offered }
  }

  adopter = adopter_routes.view(state, first)
  Pickup { animal: id, description: animal.description, adopter, step, collect_by }
}

data PickupPage { pickups: List<Pickup>, next: Text? }
PickupPage is Json { writes_null = true }

fn list_pickups(_: AsStaff, request: Request, wanted: PageWanted) -> PickupPage {
  now = Clock.now()
  database.read(request, state => {
    shelter = state.find_shelter() else return PickupPage { pickups: [], next: none }
    today = shelter.today(now)
    page = state.animals
      .all_with_key(it => it.status, Status.in_care.name)
      .page(
        wanted.from,
        wanted.limit,
        (id, animal) => pickup(state, id, animal, shelter, today),
        max_bytes: system.no_limit,  // or long descriptions would end a page before it's full
      )

    PickupPage { pickups: page.items, next: page.next }
  })
}
