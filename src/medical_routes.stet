// Staff and veterinarians place medical holds, and only veterinarians lift them.
import json { Json }
import server/http { Created, Reply, Request, Response }
import server/verbs { Verbs }
import ./access { AsEmployee, AsVeterinarian, check_role }
import ./animal { Description, MedicalHold }
import ./state { database }
import ./urgent

pub fn add_routes(edit router: http.Router<Text>) {
  router.write("POST /animals/:id/medical-holds", place)
  router.read("GET /animals/:id/medical-holds", list)
  router.write("DELETE /animals/:id/medical-holds/:hold", lift)
}

data HoldView is Json { id: Text, reason: Text, placed_at: Moment, placed_by: Text }

fn view(hold: MedicalHold) -> HoldView {
  HoldView {
    id: hold.id,
    reason: hold.reason,
    placed_at: hold.placed_at,
    placed_by: hold.placed_by,
  }
}

data NewHold is Json { reason: Description }

fn place(employee: AsEmployee, request: Request, id: Str, new: NewHold) -> Response {
  urgent.write(:medical_hold, request, employee.caller, (state, tx) => {
    hold = MedicalHold {
      id: tx.new_id(),
      reason: new.reason,
      placed_at: tx.now,
      placed_by: tx.user_id,
    }

    _ = state.edit_animal(id, animal => animal.place_medical_hold(hold))
    Created(view(hold)).respond()
  })
}

data HoldList is Json { medical_holds: List<HoldView> }

fn list(_: AsEmployee, request: Request, id: Str) -> HoldList {
  database.read(request, state => HoldList {
    medical_holds: state.animal(id).medical_holds.map(view),
  })
}

fn lift(veterinarian: AsVeterinarian, request: Request, id: Str, hold: Str) -> Response {
  database.write(request, veterinarian.caller, (state, tx) => {
    check_role(tx, :veterinarian)
    _ = state.edit_animal(id, animal => animal.lift_medical_hold(hold))
    http.empty(204)
  })
}
