// Staff record that an animal has left.
import error
import json { Json }
import server/http { Request, Response }
import server/saved_state
import server/store
import server/verbs { Verbs }
import ./access { AsStaff, check_role, Role }
import ./adopter_routes { AdopterView }
import ./animal { Animal, Name, Status }
import ./state { database, State }
import ./urgent

pub fn add_routes(edit router: http.Router<Text>) {
  router.write("POST /animals/:id/reclaim", reclaim)
  router.write("POST /animals/:id/handover", hand_over)
  router.read("GET /animals/:id/departure", show)
}

data DepartureView is Json {
  status: Status,
  owner: Text?,
  adopter: AdopterView?,
  at: Moment,
  recorded_by: Text,
  on_medical_hold: Bool,
}

fn view(state: State, animal: Animal) -> DepartureView {
  departure = error.found(animal.departure)
  DepartureView {
    status: animal.status(),
    owner: if departure.to is :owner(name) { name } else { none },
    adopter: if departure.to is :adopter(id) { adopter_routes.view(state, id) } else { none },
    at: departure.at,
    recorded_by: departure.recorded_by,
    // An animal's record never changes once it has left, so these are the holds that stood then.
    on_medical_hold: not animal.medical_holds.is_empty(),
  }
}

data Reclaim is Json { owner: Name }

fn reclaim(staff: AsStaff, request: Request, id: Str, body: Reclaim) -> Response {
  // Nothing turns the request away before it reaches the store.
  claim saved_state.Database.write called

  urgent.write(:reclaim, request, staff.caller, (state, tx) => {
    // Staff can always record a reclaim while the animal is here. `State.rules` has the other half,
    // which is that no rule then refuses it.
    claim succeeds == (tx.role == Role.staff.number and (old state).is_in_care(id))
    claim if succeeds {
      result.status == 200 and state.animals.row(id)?.departure?.to == :owner(body.owner)
    }

    // The first of these is the store's own check of an index, and the second is for an adoption.
    claim never panics except [store.panic_key_has_wrong_type, adopter_routes.view]

    check_role(tx, :staff)
    reclaimed = state.edit_animal(id, animal => animal.reclaim(body.owner, tx.now, tx.user_id))
    http.json_of(200, view(state, reclaimed))
  })
}

data Handover is Json { adopter: Text }

fn hand_over(staff: AsStaff, request: Request, id: Str, body: Handover) -> Response {
  database.write(request, staff.caller, (state, tx) => {
    // Once the holds are over, staff can hand the animal to the first in its queue, unless the
    // clock went back.
    claim succeeds
      == (tx.role == Role.staff.number
        and (old state).find_shelter() is some(was)
        and (old state).animals.row(id) is some(animal)
        and animal.is_adoptable(was, was.today(tx.now))
        and animal.queue.first() == body.adopter
        and not was.calendar.clock_went_back(was.today(tx.now)))
    claim if succeeds {
      result.status == 200 and state.animals.row(id)?.departure?.to == :adopter(body.adopter)
    }

    check_role(tx, :staff)
    shelter = state.shelter()
    adopted = state.edit_animal(id, animal => {
      animal.hand_over(body.adopter, shelter, tx.now, tx.user_id)
    })

    state.check_clock(tx.now)
    http.json_of(200, view(state, adopted))
  })
}

fn show(_: AsStaff, request: Request, id: Str) -> DepartureView {
  database.read(request, state => view(state, state.animal(id)))
}
