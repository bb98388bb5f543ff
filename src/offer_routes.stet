// Staff give the first adopter a deadline to collect an animal, and record it if they miss that.
import json { Json }
import system
import time { Date }
import server/http { Created, Reply, Request, Response }
import server/verbs { Verbs }
import ./access { AsStaff, check_role }
import ./adopter_routes { AdopterView, PageWanted }
import ./animal { Animal, Status }
import ./offer { EndedOffer, is_overdue, Offer, OfferDays }
import ./shelter { Shelter }
import ./state { database, State }

pub fn add_routes(edit router: http.Router<Text>) {
  router.write("POST /animals/:id/offers", make)
  router.read("GET /animals/:id/offers", list)
  router.write("POST /animals/:id/no-show", record_no_show)
  router.read("GET /pickups", list_pickups)
}

type Outcome = open | collected | no_show | left_queue | cancelled

data OfferView is Json {
  adopter: AdopterView,
  days: Int,
  offered_on: Date,
  offered_by: Text,
  outcome: Outcome,
  collect_by: Date,
}

fn view(state: State, offer: Offer, outcome: Outcome, collect_by: Date) -> OfferView {
  OfferView {
    adopter: adopter_routes.view(state, offer.adopter),
    days: offer.days,
    offered_on: offer.offered_on,
    offered_by: offer.offered_by,
    outcome,
    collect_by,
  }
}

fn ended_view(state: State, ended: EndedOffer) -> OfferView {
  first_given = ended.offer.first_collect_by
  match ended.ending {
    :collected => view(state, ended.offer, :collected, first_given)
    :no_show(missed) => view(state, ended.offer, :no_show, missed)
    :left_queue => view(state, ended.offer, :left_queue, first_given)
    :cancelled => view(state, ended.offer, :cancelled, first_given)
  }
}

fn pending_view(state: State, animal: Animal, offer: Offer, shelter: Shelter) -> OfferView {
  match animal.collect_by(offer.adopter, shelter) {
    some(collect_by) => view(state, offer, :open, collect_by)
    none => view(state, offer, :cancelled, offer.first_collect_by)
  }
}

data NewOffer is Json { adopter: Text, days: OfferDays }

fn make(staff: AsStaff, request: Request, id: Str, new: NewOffer) -> Response {
  database.write(request, staff.caller, (state, tx) => {
    check_role(tx, :staff)
    shelter = state.shelter()
    offered = state.edit_animal(id, animal => {
      animal.make_offer(new.adopter, new.days, shelter, shelter.today(tx.now), tx.user_id)
    })

    offer = offered.offer else panic("an offer has just been made")
    Created(view(state, offer, :open, offer.first_collect_by)).respond()
  })
}

data OfferList is Json { offers: List<OfferView> }

fn list(_: AsStaff, request: Request, id: Str) -> OfferList {
  database.read(request, state => {
    animal = state.animal(id)
    var offers = animal.ended_offers.map(ended => ended_view(state, ended))
    if animal.offer is some(offer) {
      offers.push(pending_view(state, animal, offer, state.shelter()))
    }

    OfferList { offers }
  })
}

data NoShow is Json { adopter: Text }

fn record_no_show(staff: AsStaff, request: Request, id: Str, body: NoShow) -> Response {
  database.write(request, staff.caller, (state, tx) => {
    check_role(tx, :staff)
    shelter = state.shelter()
    passed_on = state.edit_animal(id, animal => {
      animal.record_no_show(body.adopter, shelter, shelter.today(tx.now))
    })

    ended = passed_on.ended_offers.last() else panic("an offer has just ended")
    http.json_of(200, ended_view(state, ended))
  })
}

// ## The desk's list

type Step = to_offer | offered | overdue

data Pickup { animal: Text, description: Text, adopter: AdopterView, step: Step, collect_by: Date? }
Pickup is Json { writes_null = true }

fn pickup(state: State, id: Str, animal: Animal, shelter: Shelter, today: Date) -> Pickup? {
  first = try animal.queue.first()
  if not animal.is_adoptable(shelter, today) { return none }
  collect_by = animal.collect_by(first, shelter)
  step: Step = match collect_by {
    none => :to_offer
    some(date) => if is_overdue(date, today) { :overdue } else { :offered }
  }

  adopter = adopter_routes.view(state, first)
  Pickup { animal: id, description: animal.description, adopter, step, collect_by }
}

data PickupPage { pickups: List<Pickup>, next: Text? }
PickupPage is Json { writes_null = true }

fn list_pickups(_: AsStaff, request: Request, wanted: PageWanted) -> PickupPage {
  now = Clock.now()
  database.read(request, state => {
    shelter = state.find_shelter() else return PickupPage { pickups: [], next: none }
    today = shelter.today(now)
    page = state.animals
      .all_with_key(it => it.status, Status.in_care.name)
      .page(
        wanted.from,
        wanted.limit,
        (id, animal) => pickup(state, id, animal, shelter, today),
        max_bytes: system.no_limit,  // or long descriptions would end a page before it's full
      )

    PickupPage { pickups: page.items, next: page.next }
  })
}
