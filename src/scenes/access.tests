// Which roles may call each route, and how often an adopter may write.
import server/scenarios { anonymous, as_user, kill, start, wait }
import ../scenes { id_of, join, new_adopter, new_animal, set_up, staff, vet, with_server }

with scenarios

// Each route, and the roles that may call it.
const permissions: List<(Text, Text)> = [
  ("GET /shelter", "staff vet adopter"),
  ("PUT /shelter", "staff"),
  ("PUT /shelter/time-zone", "staff"),
  ("PUT /shelter/days/2027-12-25", "staff"),
  ("DELETE /shelter/days/2027-12-25", "staff"),
  ("POST /adopters", "staff"),
  ("GET /adopters", "staff"),
  ("POST /adopters/x/token", "staff"),
  ("GET /me", "adopter"),
  ("GET /me/places", "adopter"),
  ("POST /animals", "staff"),
  ("GET /animals", "staff vet adopter"),
  ("GET /animals/x", "staff vet adopter"),
  ("PUT /animals/x/place", "adopter"),
  ("GET /animals/x/place", "adopter"),
  ("DELETE /animals/x/place", "adopter"),
  ("GET /animals/x/queue", "staff"),
  ("DELETE /animals/x/queue/x", "staff"),
  ("POST /animals/x/offers", "staff"),
  ("GET /animals/x/offers", "staff"),
  ("POST /animals/x/no-show", "staff"),
  ("GET /pickups", "staff"),
  ("POST /animals/x/medical-holds", "staff vet"),
  ("GET /animals/x/medical-holds", "staff vet"),
  ("DELETE /animals/x/medical-holds/x", "vet"),
  ("POST /animals/x/reclaim", "staff"),
  ("POST /animals/x/handover", "staff"),
  ("GET /animals/x/departure", "staff"),
]

test "each route is open to just its roles" {
  with_server(() => {
    clients = [("staff", staff()), ("vet", vet()), ("adopter", new_adopter("ann"))]
    for (route, roles) in permissions {
      [method, path] = route.words().list() else panic("a route is a method and a path")
      expect anonymous().call(method, path, "").status() == 401
      admitted = clients.filter(((_, client)) => client.call(method, path, "").status() != 403)
      expect "{route}: {admitted.map(((role, _)) => role).join(" ")}" == "{route}: {roles}"
    }
  })
}

// The methods and paths that an adopter may call about this animal.
fn adopter_requests(animal: Str) -> List<(Text, Text)> {
  permissions.filter(((_, roles)) => roles.contains("adopter")).map(((route, _)) => {
    [method, path] = route.words().list() else panic("a route is a method and a path")
    (copy method, path.replace("/animals/x", animal))
  })
}

test "an adopter may make 1,000 changes a day by all routes together, and holds nobody else up" {
  run_as_written()
  with_server(() => {
    set_up(3)
    (rex, ann, bo) = (new_animal(), new_adopter("ann"), new_adopter("bo"))
    writes = adopter_requests(rex).filter(((method, _)) => method != "GET")
    for number in 0..1_000 {
      (method, path) = writes[number % writes.size]
      expect ann.with_header("idempotency-key", "{number}").call(method, path, "").status() < 300
    }

    wait(23h)
    renewed = as_user("ann").with_login(staff().post("/adopters/{id_of(ann)}/token", ""))
    for (method, path) in adopter_requests(rex) {
      expect (renewed.call(method, path, "").status() == 429) == (method != "GET")
    }

    expect join(bo, rex) == 1
    wait(1h + 1m)
    expect join(renewed, rex) == 2
  })
}

test "refusals count toward an adopter's limit, which doesn't bind staff or outlast a restart" {
  run_as_written()
  with_server(() => {
    set_up(1)
    (rex, mia, ann) = (new_animal(), new_animal(), new_adopter("ann"))
    expect join(ann, rex) == 1
    for _ in 0..999 { expect ann.delete("{mia}/place").status() == 404 }

    expect ann.put("{rex}/place", "").status() == 429 and ann.delete("{rex}/place").status() == 429
    expect ann.get("{rex}/place").status() == 200
    expect staff().delete("{rex}/queue/{id_of(ann)}").status() == 204

    kill()
    start([])
    joined = ann.put("{rex}/place", "")
    expect joined.status() == 200 and joined.int_at("place") == 1
  })
}
