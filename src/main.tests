// These tests run the real server on a simulated network, disk and clock.
import tasks
import server/access_test { Customer }
import server/request_search
import server/scenarios { anonymous, as_user, day, kill, move_clock, power_loss, start, wait }
import ./scenes {
  animal_that_is_due, animal_with_adopter, arrive_with_key, change_zone, hand_over, id_of, join,
  make_offer, new_adopter, new_animal, no_show, place_medical_hold, put_time_zone, reclaim, refusal,
  release_on, set_clock, set_up, staff, vet, with_server,
}

with scenarios

// ## Queues

test "adopters join a queue, check their place, and move up as others go" {
  with_server(() => {
    set_up(3)
    (rex, tom) = (new_animal(), new_animal())
    (ann, bo, cy) = (new_adopter("ann"), new_adopter("bo"), new_adopter("cy"))
    expect [join(ann, rex), join(bo, rex), join(cy, rex), join(ann, rex)] == [1, 2, 3, 1]
    expect refusal(cy.get("{tom}/place")) == "404 not_in_queue"
    expect join(cy, tom) == 1

    expect ann.delete("{rex}/place").status() == 204
    expect cy.get("{rex}/place").int_at("place") == 2
    expect ann.get("/me/places").int_at("places.size") == 0
    expect join(ann, rex) == 3

    expect refusal(cy.delete("{rex}/queue/{id_of(bo)}")) == "403 wrong_role"
    expect staff().delete("{rex}/queue/{id_of(bo)}").status() == 204
    queue = staff().get("{rex}/queue")
    expect [queue.text_at("queue.0.name"), queue.text_at("queue.1.name")] == ["cy", "ann"]
    expect cy.get("/me/places").int_at("places.size") == 2
  })
}

test "adopters who join at the same time each get a place of their own" {
  with_server(() => {
    set_up(3)
    rex = new_animal()
    adopters = [new_adopter("ann"), new_adopter("bo"), new_adopter("cy")]
    places = simulate(only: [], () => tasks.map_index(3, i => join(adopters[i], rex)))
    expect places.sorted() == [1, 2, 3]
    expect adopters.map(adopter => adopter.get("{rex}/place").int_at("place")) == places
  })
}

test "an adopter's places are listed in pages, in the order that the animals came" {
  with_server(() => {
    set_up(1)
    (rex, mia, tom, bo) = (new_animal(), new_animal(), new_animal(), new_adopter("bo"))
    expect [join(bo, tom), join(bo, mia), join(bo, rex)] == [1, 1, 1]

    first = bo.get("/me/places?limit=2")
    expect first.int_at("places.size") == 2
    expect [0, 1].map(at => "/animals/{first.text_at("places.{at}.animal")}") == [rex, mia]
    last = bo.get("/me/places?limit=2&from={first.text_at("next")}")
    expect last.int_at("places.size") == 1 and "/animals/{last.text_at("places.0.animal")}" == tom
    expect last.json_at("next") == "null"
    for limit in [0, 201] { expect bo.get("/me/places?limit={limit}").status() == 400 }
  })
}

// ## Reclaims

test "a reclaim ends the queue, and those in it are told" {
  with_server(() => {
    set_up(3)
    rex = new_animal()
    (ann, bo) = (new_adopter("ann"), new_adopter("bo"))
    expect join(ann, rex) == 1
    expect staff().get("{rex}/departure").status() == 404
    expect reclaim(rex).status() == 200

    departure = staff().get("{rex}/departure")
    expect departure.text_at("owner") == "Olga" and departure.text_at("recorded_by") == "staff:sam"
    place = ann.get("{rex}/place")
    expect place.text_at("status") == "reclaimed" and place.json_at("place") == "null"
    expect staff().get("{rex}/queue").int_at("queue.size") == 0
    expect ann.get("/animals").int_at("animals.size") == 0
    expect ann.get("/animals?status=reclaimed").json_at("animals.0.release_on") == "null"

    expect refusal(bo.put("{rex}/place", "")) == "409 reclaimed"
    expect refusal(ann.delete("{rex}/place")) == "409 reclaimed"
    expect refusal(reclaim(rex)) == "409 reclaimed"
  })
}

// ## Handovers

test "a hold ends at the shelter's midnight, even after the clocks change" {
  with_server(() => {
    set_up(3, closed: ["saturday"], time_zone: "America/New_York")
    set_clock("2027-03-11T00:00:00-05:00")  // Thursday. The clocks go forward on Sunday.
    (rex, ann) = animal_with_adopter()

    set_clock("2027-03-15T23:59:50-04:00")
    expect ann.get(rex).json_at("adoptable") == "false"
    expect refusal(hand_over(rex, id_of(ann))) == "409 stray_hold"
    set_clock("2027-03-16T00:00:00-04:00")
    expect ann.get(rex).json_at("adoptable") == "true"
    expect hand_over(rex, id_of(ann)).text_at("adopter.name") == "ann"
  })
}

test "an animal goes to the earliest adopter still waiting, and to nobody else" {
  with_server(() => {
    set_up(1)
    rex = new_animal()
    (ann, bo, cy) = (new_adopter("ann"), new_adopter("bo"), new_adopter("cy"))
    set_clock("2027-03-03T09:00:00Z")
    expect refusal(hand_over(rex, id_of(ann))) == "409 not_first_in_queue"
    expect [join(ann, rex), join(bo, rex), join(cy, rex)] == [1, 2, 3]
    expect refusal(hand_over(rex, id_of(bo))) == "409 not_first_in_queue"

    expect ann.delete("{rex}/place").status() == 204
    expect refusal(hand_over(rex, id_of(ann))) == "409 not_first_in_queue"
    expect hand_over(rex, id_of(bo)).status() == 200
    expect bo.get("{rex}/place").text_at("status") == "adopted_by_you"
    expect cy.get("{rex}/place").text_at("status") == "adopted_by_another"

    expect refusal(hand_over(rex, id_of(cy))) == "409 adopted"
    expect refusal(reclaim(rex)) == "409 adopted"
  })
}

test "a reclaim beats the queue even after the hold is over" {
  with_server(() => {
    (rex, ann) = animal_that_is_due()
    expect reclaim(rex).status() == 200
    expect refusal(hand_over(rex, ann)) == "409 reclaimed"
  })
}

test "of a reclaim and two handovers at the same time, exactly one is recorded" {
  with_server(() => {
    (rex, ann) = animal_that_is_due()
    replies = simulate(only: [], () => {
      tasks.map_index(3, i => if i == 0 { reclaim(rex) } else { hand_over(rex, ann) })
    })

    expect replies.map(reply => reply.status()).sorted() == [200, 409, 409]
    outcome = if replies[0].status() == 200 { "reclaimed" } else { "adopted" }
    expect staff().get(rex).text_at("status") == outcome
  })
}

// ## Medical holds

test "a medical hold blocks adoption for years, until a veterinarian lifts it" {
  with_server(() => {
    (rex, ann) = animal_that_is_due()
    hold = place_medical_hold(staff(), rex)
    set_clock("2037-03-03T09:00:00Z")
    expect refusal(hand_over(rex, ann)) == "409 medical_hold"
    expect refusal(each(staff(), new_adopter("bo")).delete(hold)) == "403 wrong_role"
    expect staff().get(rex).json_at("adoptable") == "false"

    expect vet().delete(hold).status() == 204
    expect hand_over(rex, ann).status() == 200
    expect refusal(vet().post("{rex}/medical-holds", `{"reason":"late"}`)) == "409 adopted"
  })
}

test "lifting one medical hold leaves the others, even if it's sent twice" {
  with_server(() => {
    (rex, ann) = animal_that_is_due()
    (first, _) = (place_medical_hold(vet(), rex), place_medical_hold(staff(), rex))
    expect vet().delete(first).status() == 204
    expect refusal(vet().delete(first)) == "404 no_such_medical_hold"
    expect vet().get("{rex}/medical-holds").text_at("medical_holds.0.placed_by") == "staff:sam"
    expect refusal(hand_over(rex, ann)) == "409 medical_hold"
  })
}

test "a medical hold doesn't move the waiting period, or stop a reclaim" {
  with_server(() => {
    set_up(3)
    (rex, ann) = (new_animal(), new_adopter("ann"))
    _ = place_medical_hold(vet(), rex)
    expect release_on(rex) == "2027-03-05"
    expect join(ann, rex) == 1
    shown = ann.get(rex)
    expect shown.json_at("on_medical_hold") == "true" and not shown.contains("kennel cough")
    expect reclaim(rex).status() == 200
  })
}

test "a departure shows whether a medical hold stood when the animal left" {
  with_server(() => {
    (rex, ann) = animal_that_is_due()
    (sick, cured) = (new_animal(), new_animal())
    hold = place_medical_hold(vet(), sick)
    for animal in [rex, cured] {
      expect vet().delete(place_medical_hold(vet(), animal)).status() == 204
    }

    expect reclaim(sick).json_at("on_medical_hold") == "true"
    expect reclaim(cured).json_at("on_medical_hold") == "false"
    expect hand_over(rex, ann).json_at("on_medical_hold") == "false"

    expect refusal(vet().delete(hold)) == "409 reclaimed"
    shown = [sick, cured, rex].map(animal => staff().get("{animal}/departure"))
    expect shown.map(reply => reply.json_at("on_medical_hold")) == ["true", "false", "false"]
  })
}

test "of a medical hold and a handover at the same time, exactly one is recorded" {
  with_server(() => {
    (rex, ann) = animal_that_is_due()
    statuses = simulate(only: [], () => tasks.map_index(2, i => {
      if i == 0 { return hand_over(rex, ann).status() }
      vet().post("{rex}/medical-holds", `{"reason":"limping"}`).status()
    }))

    expect statuses == [200, 409] or statuses == [409, 201]
  })
}

// ## Crashes and disk faults

test "everything outlasts a power failure, and the hold runs on meanwhile" {
  with_server(() => {
    set_up(2, closed: ["tuesday"])
    expect staff().put("/shelter/days/2027-03-04", `{"open":false}`).status() == 204
    (rex, ann, bo) = (new_animal(), new_adopter("ann"), new_adopter("bo"))
    expect [join(bo, rex), join(ann, rex)] == [1, 2]
    hold = place_medical_hold(staff(), rex)

    power_loss()
    set_clock("2027-03-06T09:00:00Z")
    start([])
    expect release_on(rex) == "2027-03-06"
    expect ann.get("/me/places").int_at("places.0.place") == 2
    expect refusal(hand_over(rex, id_of(bo))) == "409 medical_hold"
    expect vet().delete(hold).status() == 204
    expect hand_over(rex, id_of(bo)).status() == 200
  })
}

// This runs many times, with a crash, a power loss, a full disk or a failed sync at each write.
test "whatever fails, a reclaim or a handover that was acknowledged stands" {
  with_server(() => {
    (rex, ann) = animal_that_is_due()
    replies = simulate(() => {
      tasks.map_index(2, i => if i == 0 { reclaim(rex) } else { hand_over(rex, ann) })
    })

    status = staff().get(rex).text_at("status")
    if replies[0].end is :status(200) { expect status == "reclaimed" }
    if replies[1].end is :status(200) { expect status == "adopted" }
  })
}

test "whatever fails, an arrival that's sent again under its key is recorded once" {
  with_server(() => {
    set_up(3)
    first = simulate(() => arrive_with_key("rex"))
    id = arrive_with_key("rex").text_at("id")
    if first.end is :status(201) { expect first.text_at("id") == id }
    expect staff().get("/animals").int_at("animals.size") == 1
  })
}

// ## Data from earlier releases

// The release before zone changes were counted saved this on Wednesday 2027-01-06, in UTC with
// Sundays closed. Rex arrived under a hold of 3 days, and Mia under one of 5, which then went back
// to 3. Tom was reclaimed during a medical hold.
const old_data = embed "../test/old_data/"

fn with_data(data: [(Str, [u8])], scene: fn()) {
  paths = data.map(((name, _)) => "data/{name}")
  var files = List<(Str, [u8])>()
  for at, (_, bytes) in data { files.push((paths[at], bytes)) }

  scenarios.run(main, settings: scenes.server_settings(), files: files, scene)
}

test "data from before zone changes were counted opens as it was" {
  with_data(old_data, () => {
    in_care = staff().get("/animals")
    animals = [0, 1].map(at => "/animals/{in_care.text_at("animals.{at}.id")}")
    expect animals.map(animal => release_on(animal)) == ["2027-01-10", "2027-01-13"]
    change_zone("America/Chicago")
    expect animals.map(animal => release_on(animal)) == ["2027-01-12", "2027-01-14"]

    tom = staff().get("/animals?status=reclaimed").text_at("animals.0.id")
    expect staff().get("/animals/{tom}/departure").json_at("on_medical_hold") == "true"
  })
}

test "data from an earlier release has its saved date" {
  with_data(old_data, () => {
    set_clock("2027-01-05T12:00:00Z")
    rex = new_animal()
    expect release_on(rex) == "2027-01-10"
    set_up(3, closed: ["sunday"])
    expect release_on(rex) == "2027-01-10"
  })
}

// The release before offers saved this on 2026-12-07, with a hold of 3 days, Sundays closed and one
// change of zone, to UTC. Then 40 animals arrived, and Ann and Bo joined the first one's queue.
const data_before_offers = embed "../test/data_before_offers/"

test "data from before offers opens with none, and takes one" {
  with_data(data_before_offers, () => {
    pickups = staff().get("/pickups")
    expect pickups.int_at("pickups.size") == 1 and pickups.text_at("pickups.0.step") == "to_offer"
    rex = "/animals/{pickups.text_at("pickups.0.animal")}"
    ann = pickups.text_at("pickups.0.adopter.id")
    expect release_on(rex) == "2026-12-11" and staff().get("{rex}/offers").json_at("offers") == "[]"

    expect make_offer(rex, ann, 2).text_at("collect_by") == "2027-03-03"
    kill()
    start([])
    expect staff().get("{rex}/offers").text_at("offers.0.outcome") == "open"
  })
}

// ## Who may do what

// Each route, and the roles that may call it.
const permissions: List<(Text, Text)> = [
  ("GET /shelter", "staff vet adopter"),
  ("PUT /shelter", "staff"),
  ("PUT /shelter/time-zone", "staff"),
  ("PUT /shelter/days/2027-12-25", "staff"),
  ("DELETE /shelter/days/2027-12-25", "staff"),
  ("POST /adopters", "staff"),
  ("GET /adopters", "staff"),
  ("POST /adopters/x/token", "staff"),
  ("GET /me", "adopter"),
  ("GET /me/places", "adopter"),
  ("POST /animals", "staff"),
  ("GET /animals", "staff vet adopter"),
  ("GET /animals/x", "staff vet adopter"),
  ("PUT /animals/x/place", "adopter"),
  ("GET /animals/x/place", "adopter"),
  ("DELETE /animals/x/place", "adopter"),
  ("GET /animals/x/queue", "staff"),
  ("DELETE /animals/x/queue/x", "staff"),
  ("POST /animals/x/offers", "staff"),
  ("GET /animals/x/offers", "staff"),
  ("POST /animals/x/no-show", "staff"),
  ("GET /pickups", "staff"),
  ("POST /animals/x/medical-holds", "staff vet"),
  ("GET /animals/x/medical-holds", "staff vet"),
  ("DELETE /animals/x/medical-holds/x", "vet"),
  ("POST /animals/x/reclaim", "staff"),
  ("POST /animals/x/handover", "staff"),
  ("GET /animals/x/departure", "staff"),
]

test "each route is open to just its roles" {
  with_server(() => {
    clients = [("staff", staff()), ("vet", vet()), ("adopter", new_adopter("ann"))]
    for (route, roles) in permissions {
      [method, path] = route.words().list() else panic("a route is a method and a path")
      expect anonymous().call(method, path, "").status() == 401
      admitted = clients.filter(((_, client)) => client.call(method, path, "").status() != 403)
      expect "{route}: {admitted.map(((role, _)) => role).join(" ")}" == "{route}: {roles}"
    }
  })
}

// The methods and paths that an adopter may call about this animal.
fn adopter_requests(animal: Str) -> List<(Text, Text)> {
  permissions.filter(((_, roles)) => roles.contains("adopter")).map(((route, _)) => {
    [method, path] = route.words().list() else panic("a route is a method and a path")
    (copy method, path.replace("/animals/x", animal))
  })
}

test "an adopter may make 1,000 changes a day by all routes together, and holds nobody else up" {
  run_as_written()
  with_server(() => {
    set_up(3)
    (rex, ann, bo) = (new_animal(), new_adopter("ann"), new_adopter("bo"))
    writes = adopter_requests(rex).filter(((method, _)) => method != "GET")
    for number in 0..1_000 {
      (method, path) = writes[number % writes.size]
      expect ann.with_header("idempotency-key", "{number}").call(method, path, "").status() < 300
    }

    wait(23h)
    renewed = as_user("ann").with_login(staff().post("/adopters/{id_of(ann)}/token", ""))
    for (method, path) in adopter_requests(rex) {
      expect (renewed.call(method, path, "").status() == 429) == (method != "GET")
    }

    expect join(bo, rex) == 1
    wait(1h + 1m)
    expect join(renewed, rex) == 2
  })
}

test "refusals count toward an adopter's limit, which doesn't bind staff or outlast a restart" {
  run_as_written()
  with_server(() => {
    set_up(1)
    (rex, mia, ann) = (new_animal(), new_animal(), new_adopter("ann"))
    expect join(ann, rex) == 1
    for _ in 0..999 { expect ann.delete("{mia}/place").status() == 404 }

    expect ann.put("{rex}/place", "").status() == 429 and ann.delete("{rex}/place").status() == 429
    expect ann.get("{rex}/place").status() == 200
    expect staff().delete("{rex}/queue/{id_of(ann)}").status() == 204

    kill()
    start([])
    joined = ann.put("{rex}/place", "")
    expect joined.status() == 200 and joined.int_at("place") == 1
  })
}

// A customer is one adopter. The next two tests find each route by themselves, and copy these
// requests where they can't make up one that works.
fn set_up_customer(name: Str) -> Customer {
  adopter = new_adopter(name)
  set_up(1)
  (waiting, adopted, reclaimed) = (new_animal(), new_animal(), new_animal())
  (missed, overdue) = (new_animal(), new_animal())
  for animal in [waiting, adopted, reclaimed, missed, overdue] { expect join(adopter, animal) == 1 }

  expect staff().delete("{waiting}/queue/{id_of(adopter)}").status() == 204
  expect join(adopter, waiting) == 1
  expect vet().delete(place_medical_hold(staff(), adopted)).status() == 204
  _ = place_medical_hold(vet(), waiting)
  move_clock(day * 2)
  for animal in [adopted, reclaimed, missed, overdue] {
    expect make_offer(animal, id_of(adopter), 1).status() == 201
  }

  move_clock(day * 2)
  expect no_show(missed, id_of(adopter)).status() == 200
  expect hand_over(adopted, id_of(adopter)).status() == 200
  expect reclaim(reclaimed).status() == 200
  expect put_time_zone("UTC").status() == 200
  Customer {
    people: [adopter],
    staff: [staff(), vet()],
    staff_only: [
      "PUT DELETE /shelter/*",
      "/adopters/*",
      "POST /animals",
      "/animals/:id/queue/*",
      "/animals/:id/offers",
      "/animals/:id/no-show",
      "/pickups",
      "/animals/:id/medical-holds/*",
      "/animals/:id/reclaim",
      "/animals/:id/handover",
      "/animals/:id/departure",
    ],
  }
}

test "each route keeps adopters apart" {
  set_time_limit(5m)

  // Every adopter may see the calendar and the animals, and join any queue.
  access_test.run(with_server, set_up_customer, [
    :shared_reply("GET /shelter"),
    :shared_reply("GET /animals"),
    :shared_input("GET /animals/:id", "id"),
    :shared_input("PUT /animals/:id/place", "id"),
  ])
}

test "no sequence of requests breaks a rule, panics or gets a 500" (seed: request_search.Seed) {
  set_time_limit(5m)
  request_search.run(with_server, seed, set_up_customer)
}
