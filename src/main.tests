// These tests explore the whole server, and find each route by themselves. The scenes on any one
// subject are in scenes/.
import server/access_test { Customer }
import server/request_search
import server/scenarios { day, move_clock }
import ./scenes {
  hand_over, id_of, join, make_offer, new_adopter, new_animal, no_show, place_medical_hold,
  put_time_zone, reclaim, set_up, staff, vet, with_server,
}

with scenarios

// A customer is one adopter. The tests copy these requests where they can't make up one that
// works.
fn set_up_customer(name: Str) -> Customer {
  adopter = new_adopter(name)
  set_up(1)
  (waiting, adopted, reclaimed) = (new_animal(), new_animal(), new_animal())
  (missed, overdue) = (new_animal(), new_animal())
  for animal in [waiting, adopted, reclaimed, missed, overdue] { expect join(adopter, animal) == 1 }

  expect staff().delete("{waiting}/queue/{id_of(adopter)}").status() == 204
  expect join(adopter, waiting) == 1
  expect vet().delete(place_medical_hold(staff(), adopted)).status() == 204
  _ = place_medical_hold(vet(), waiting)
  move_clock(day * 2)
  for animal in [adopted, reclaimed, missed, overdue] {
    expect make_offer(animal, id_of(adopter), 1).status() == 201
  }

  move_clock(day * 2)
  expect no_show(missed, id_of(adopter)).status() == 200
  expect hand_over(adopted, id_of(adopter)).status() == 200
  expect reclaim(reclaimed).status() == 200
  expect put_time_zone("UTC").status() == 200
  Customer {
    people: [adopter],
    staff: [staff(), vet()],
    staff_only: [
      "PUT DELETE /shelter/*",
      "/adopters/*",
      "POST /animals",
      "/animals/:id/queue/*",
      "/animals/:id/offers",
      "/animals/:id/no-show",
      "/pickups",
      "/animals/:id/medical-holds/*",
      "/animals/:id/reclaim",
      "/animals/:id/handover",
      "/animals/:id/departure",
    ],
  }
}

test "each route keeps adopters apart" {
  set_time_limit(5m)

  // Every adopter may see the calendar and the animals, and join any queue.
  access_test.run(with_server, set_up_customer, [
    :shared_reply("GET /shelter"),
    :shared_reply("GET /animals"),
    :shared_input("GET /animals/:id", "id"),
    :shared_input("PUT /animals/:id/place", "id"),
  ])
}

test "no sequence of requests breaks a rule, panics or gets a 500" (seed: request_search.Seed) {
  set_time_limit(5m)
  request_search.run(with_server, seed, set_up_customer)
}
