// Staff register the people who may join a queue, and give each a token.
import codec
import error
import json { Json }
import server/auth
import server/http { Created, Reply, Request, Response }
import server/verbs { Verbs }
import ./access { AsAdopter, AsStaff, check_role }
import ./animal { Name }
import ./state { Adopter, database, State }

pub fn add_routes(edit router: http.Router<Text>) {
  router.write("POST /adopters", register)
  router.read("GET /adopters", list)
  router.write("POST /adopters/:id/token", replace_token)
  router.read("GET /me", show_self)
}

data NewAdopter is Json { name: Name }
pub data AdopterView is Json { id: Text, name: Text }

fn register(staff: AsStaff, request: Request, new: NewAdopter) -> Response {
  token = auth.new_token()
  database.write(request, staff.caller, (state, tx) => {
    check_role(tx, :staff)
    id = tx.new_id()
    state.adopters.insert(id, Adopter { name: new.name, token_hash: codec.hex(token.hash) })
    Created(AdopterView { id, name: new.name }).respond().with_token("token", token)
  })
}

pub type PageSize = Int where 1 <= it <= 200
pub data PageWanted is http.Query { from: Text = "", limit: PageSize = 50 }

data AdopterPage { adopters: List<AdopterView>, next: Text? }
AdopterPage is Json { writes_null = true }

fn list(_: AsStaff, request: Request, wanted: PageWanted) -> AdopterPage {
  database.read(request, state => {
    page = state.adopters.all()
      .page(wanted.from, wanted.limit, (id, adopter) => { AdopterView { id, name: adopter.name } })

    AdopterPage { adopters: page.items, next: page.next }
  })
}

// An adopter who has lost their token keeps their id, and so their place in each queue.
fn replace_token(staff: AsStaff, request: Request, id: Str) -> Response {
  token = auth.new_token()
  database.write(request, staff.caller, (state, tx) => {
    check_role(tx, :staff)
    adopter = error.found(state.adopters.get(id))
    state.adopters.put(id, Adopter { ..adopter, token_hash: codec.hex(token.hash) })
    http.json_of(200, AdopterView { id, name: adopter.name }).with_token("token", token)
  })
}

fn show_self(adopter: AsAdopter) -> AdopterView { view(database.state(), adopter.caller.id) }

pub fn view(state: State, id: Str) -> AdopterView {
  adopter = state.adopters.get(id) else panic("adopters are never removed")
  AdopterView { id, name: adopter.name }
}
