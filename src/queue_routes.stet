// Adopters join an animal's queue and check their place, and staff see who is in it.
// privacy.stet proves what the `pub` functions give away, so keep logic out of their handlers.
import json { Json }
import time { Date }
import server/http { Request, Response }
import server/saved_state { Tx }
import server/verbs { Verbs }
import ./access { AsAdopter, AsStaff, check_role }
import ./adopter_routes { AdopterView, PageWanted }
import ./animal { Animal }
import ./refusal { Refusal }
import ./removal { AsLeavingAdopter }
import ./state { database, State }

pub fn add_routes(edit router: http.Router<Text>) {
  router.write("PUT /animals/:id/place", join)
  router.read("GET /animals/:id/place", show_place)
  router.write("DELETE /animals/:id/place", leave)
  router.read("GET /me/places", list_places)
  router.read("GET /animals/:id/queue", show_queue)
  router.write("DELETE /animals/:id/queue/:adopter", remove_adopter)
}

pub type Standing = waiting | reclaimed | adopted_by_you | adopted_by_another | no_show

pub data PlaceView { animal: Text, status: Standing, place: Int?, collect_by: Date? }
PlaceView is Json { writes_null = true }

pub fn view(state: State, id: Str, animal: Animal, adopter: Str) -> PlaceView {
  if animal.no_shows.has(adopter) {
    return PlaceView { animal: id, status: :no_show, place: none, collect_by: none }
  }

  place = animal.place_of(adopter) else fail Refusal.not_in_queue.error()
  status: Standing = match animal.departure?.to {
    none => :waiting
    some(:owner(_)) => :reclaimed
    some(:adopter(chosen)) => if chosen == adopter { :adopted_by_you } else { :adopted_by_another }
  }

  PlaceView {
    animal: id,
    status,
    place: if status is :waiting { place } else { none },
    collect_by: state.collect_by(id, animal, adopter),
  }
}

fn join(adopter: AsAdopter, request: Request, id: Str) -> Response {
  database.write(request, adopter.caller, (state, tx) => join_queue(edit state, tx, id))
}

pub fn join_queue(edit state: State, tx: Tx, id: Str) -> Response {
  check_role(tx, :adopter)
  joined = state.edit_animal(id, animal => animal.join(tx.user_id))
  http.json_of(200, view(state, id, joined, tx.user_id))
}

fn show_place(adopter: AsAdopter, request: Request, id: Str) -> PlaceView {
  database.read(request, state => find_place(state, id, adopter.caller.id))
}

pub fn find_place(state: State, id: Str, adopter: Str) -> PlaceView {
  view(state, id, state.animal(id), adopter)
}

fn leave(adopter: AsLeavingAdopter, request: Request, id: Str) -> Response {
  removal.by_adopter(request, adopter, (state, tx) => leave_queue(edit state, tx, id))
}

pub fn leave_queue(edit state: State, tx: Tx, id: Str) -> Response {
  check_role(tx, :adopter)
  _ = state.edit_animal(id, animal => animal.leave(tx.user_id))
  http.empty(204)
}

data PlacePage { places: List<PlaceView>, next: Text? }
PlacePage is Json { writes_null = true }

fn list_places(adopter: AsAdopter, request: Request, wanted: PageWanted) -> PlacePage {
  database.read(request, state => {
    rows = state.animals.all_with_key(it => it.adopter, adopter.caller.id)
    page = rows.page(
      wanted.from,
      wanted.limit,
      (id, animal) => view(state, id, animal, adopter.caller.id),
    )
    PlacePage { places: page.items, next: page.next }
  })
}

data QueueView is Json { queue: List<AdopterView> }

fn show_queue(_: AsStaff, request: Request, id: Str) -> QueueView {
  database.read(request, state => {
    animal = state.animal(id)
    if animal.status() is not :in_care { return QueueView { queue: [] } }
    QueueView { queue: animal.queue.map(adopter => adopter_routes.view(state, adopter)) }
  })
}

// Without this, an adopter who never comes would hold up everyone behind them.
fn remove_adopter(staff: AsStaff, request: Request, id: Str, adopter: Str) -> Response {
  removal.by_staff(request, staff, (state, tx) => {
    check_role(tx, :staff)
    _ = state.edit_animal(id, animal => animal.leave(adopter))
    http.empty(204)
  })
}
