// Staff record that an animal has left.
import error
import json { Json }
import server/http { Request, Response }
import server/verbs { Verbs }
import ./access { AsStaff, check_role }
import ./adopter_routes { AdopterView }
import ./animal { Animal, Name, Status }
import ./state { database, State }

pub fn add_routes(edit router: http.Router<Text>) {
  router.write("POST /animals/:id/reclaim", reclaim)
  router.write("POST /animals/:id/handover", hand_over)
  router.read("GET /animals/:id/departure", show)
}

data DepartureView is Json {
  status: Status,
  owner: Text?,
  adopter: AdopterView?,
  at: Moment,
  recorded_by: Text,
}

fn view(state: State, animal: Animal) -> DepartureView {
  departure = error.found(animal.departure)
  DepartureView {
    status: animal.status(),
    owner: if departure.to is :owner(name) { name } else { none },
    adopter: if departure.to is :adopter(id) { adopter_routes.view(state, id) } else { none },
    at: departure.at,
    recorded_by: departure.recorded_by,
  }
}

data Reclaim is Json { owner: Name }

fn reclaim(staff: AsStaff, request: Request, id: Str, body: Reclaim) -> Response {
  database.write(request, staff.caller, (state, tx) => {
    check_role(tx, :staff)
    reclaimed = state.edit_animal(id, animal => animal.reclaim(body.owner, tx.now, tx.user_id))
    http.json_of(200, view(state, reclaimed))
  })
}

data Handover is Json { adopter: Text }

fn hand_over(staff: AsStaff, request: Request, id: Str, body: Handover) -> Response {
  database.write(request, staff.caller, (state, tx) => {
    check_role(tx, :staff)
    shelter = state.shelter()
    adopted = state.edit_animal(id, animal => {
      animal.hand_over(body.adopter, shelter, tx.now, tx.user_id)
    })

    http.json_of(200, view(state, adopted))
  })
}

fn show(_: AsStaff, request: Request, id: Str) -> DepartureView {
  database.read(request, state => view(state, state.animal(id)))
}
