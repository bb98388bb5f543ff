// Staff register the people who may join a queue.
import json { Json }
import server/http { Created, Reply, Request, Response }
import server/verbs { Verbs }
import ./access { AsStaff }
import ./state { Adopter, database, Name }

pub fn add_routes(edit router: http.Router<Text>) { router.write("POST /adopters", register) }

data NewAdopter is Json { name: Name }
data AdopterView is Json { id: Text, name: Text }

fn register(staff: AsStaff, request: Request, new: NewAdopter) -> Response {
  database.write(request, staff.caller, (state, tx) => {
    id = tx.new_id()
    state.adopters.insert(id, Adopter { name: new.name })
    Created(AdopterView { id, name: new.name }).respond()
  })
}
