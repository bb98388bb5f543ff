// Staff record that an animal has left.
import error
import json { Json }
import server/http { Request, Response }
import server/verbs { Verbs }
import ./access { AsStaff }
import ./animal { Animal, Name, Status }
import ./state { database }

pub fn add_routes(edit router: http.Router<Text>) {
  router.write("POST /animals/:id/reclaim", reclaim)
  router.read("GET /animals/:id/departure", show)
}

data DepartureView is Json { status: Status, owner: Text?, at: Moment, recorded_by: Text }

fn view(animal: Animal) -> DepartureView {
  departure = error.found(animal.departure)
  :owner(owner) = departure.to
  DepartureView {
    status: animal.status(),
    owner,
    at: departure.at,
    recorded_by: departure.recorded_by,
  }
}

data Reclaim is Json { owner: Name }

fn reclaim(staff: AsStaff, request: Request, id: Str, body: Reclaim) -> Response {
  database.write(request, staff.caller, (state, tx) => {
    reclaimed = state.edit_animal(id, animal => animal.reclaim(body.owner, tx.now, tx.user_id))
    http.json_of(200, view(reclaimed))
  })
}

fn show(_: AsStaff, request: Request, id: Str) -> DepartureView {
  database.read(request, state => view(state.animal(id)))
}
