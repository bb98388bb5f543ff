// Checks the built server when it has little memory, which no scene can simulate.
import exec
import json
import time
import web
import ./built_server { call, client, field, save_due_animals, send, staff_token, vet_token }
import ./desk { list_animals, new_adopter, new_animals, reclaim, save_settings, settings_json }
import ./full_server { call_with_key, check_refused, fill_memory, longest_description, start_small }

// Once memory is short, the store refuses most writes that add data. Those that stop an adoption
// have to get through.
fn stop_adoptions_when_memory_is_full() {
  server = start_small("full", megabytes: 32, hold_days: 3)
  staff = client(staff_token)
  animals = fill_memory()

  for animal in animals[..50] { reclaim(animal, owner: "🐕".repeat(200)) }

  // The store's reserve takes only about 1 KB from one write.
  reason = json.object().put("reason", "🐕".repeat(200)).finish()
  for animal in animals[50..100] {
    _ = call(client(vet_token), "POST", "/animals/{animal}/medical-holds", reason, 201)
  }

  for ahead in 0..50 {
    date = time.date(Clock.now()).plus_days(ahead) else panic("that's a date")
    _ = call(staff, "PUT", "/shelter/days/{date}", `{"open":false}`, 204)
  }

  save_settings(hold_days: 7, closed: ["saturday", "sunday"])
  _ = call(staff, "PUT", "/shelter/time-zone", `{"time_zone":"America/Chicago"}`, 200)

  _ = exec.stop(server, :kill, 0s)
}

fn last_outcome(staff: web.Client, animal: Str, count: Int) -> Text {
  offers = json.parse(call(staff, "GET", "/animals/{animal}/offers", "", 200))
  offers.at("offers").item(count - 1).at("outcome").text()
}

// Every animal has had `count` offers, and the last is open. All that ends one is still taken.
fn end_offers_when_memory_is_full(count: Int, is_new_zone: Bool, more_animals: Size = 0) {
  folder: Path = "offers-{count}"
  save_due_animals(folder)
  server = start_small("{folder}", megabytes: 32, hold_days: 3)
  staff = client(staff_token)
  animals = list_animals()[1..]

  // A large table packs its small rows, and unpacking one takes part of the reserve.
  _ = new_animals(more_animals)

  ann = new_adopter(animals)
  offer = json.object().put("adopter", ann.id).put("days", 30).finish()
  for round in 0..count {
    save_settings(hold_days: 1 + round % 2)
    for animal in animals {
      _ = call(staff, "POST", "/animals/{animal}/offers", offer, 201)
    }
  }

  _ = fill_memory()
  reason = json.object().put("reason", "🐕".repeat(200)).finish()
  reclaim(animals[0], owner: "🐕".repeat(200))
  _ = call(client(vet_token), "POST", "/animals/{animals[1]}/medical-holds", reason, 201)
  _ = call(client(ann.token), "DELETE", "/animals/{animals[2]}/place", "", 204)
  _ = call(staff, "DELETE", "/animals/{animals[3]}/queue/{ann.id}", "", 204)
  _ = call(staff, "PUT", "/shelter/days/2100-01-01", `{"open":false}`, 204)
  outcomes = animals[..5].map(animal => last_outcome(staff, animal, count))
  if outcomes != ["cancelled", "cancelled", "left_queue", "left_queue", "open"] {
    panic("an offer has the wrong outcome")
  }

  if is_new_zone {
    _ = call(staff, "PUT", "/shelter/time-zone", `{"time_zone":"America/Chicago"}`, 200)
  } else {
    save_settings(hold_days: 7)
  }

  if animals[4..].any(animal => last_outcome(staff, animal, count) != "cancelled") {
    panic("new settings left an offer open")
  }

  _ = exec.stop(server, :kill, 0s)
}

fn check_advice(response: web.Response, advice: [Str]) {
  always_said = ["Nothing was recorded", "may still be handed over", "without an Idempotency-Key"]
  check_refused(response, always_said + advice)
}

// A write that's too large for the reserve is refused, and goes through when it's sent as it says.
fn explain_refusals_when_memory_is_full() {
  server = start_small("explained", megabytes: 32, hold_days: 3)
  (staff, vet) = (client(staff_token), client(vet_token))
  animal = fill_memory()[0]

  holds: Url = "/animals/{animal}/medical-holds"
  long_reason = json.object().put("reason", "x".repeat(2_000)).finish()
  check_advice(send(vet, "POST", holds, long_reason), ["a reason of at most 200 characters"])
  if json.parse(call(staff, "GET", "/animals/{animal}", "", 200)).at("on_medical_hold").bool() {
    panic("a hold that was refused is on record")
  }

  _ = call(vet, "POST", holds, json.object().put("reason", "x".repeat(200)).finish(), 201)

  owner = json.object().put("owner", "🐕".repeat(200)).finish()
  check_advice(send(staff, "POST", "/animals/{animal}/reclaim", owner, key: "reclaim"), [])
  _ = call(staff, "POST", "/animals/{animal}/reclaim", owner, 200)

  // The reply lists the calendar's dates, and is what's kept for an Idempotency-Key.
  for year in 2100..2145 {
    _ = call(staff, "PUT", "/shelter/days/{year}-01-01", `{"open":false}`, 204)
  }

  longer = settings_json(hold_days: 7)
  check_advice(send(staff, "PUT", "/shelter", longer, key: "longer"), [])
  if json.parse(call(staff, "GET", "/shelter", "", 200)).at("hold_days").int() != 3 {
    panic("a hold length that was refused is on record")
  }

  _ = call(staff, "PUT", "/shelter", longer, 200)

  _ = exec.stop(server, :kill, 0s)
}

fn refuse_keys_of_removals_when_memory_is_full() {
  server = start_small("removals", megabytes: 32, hold_days: 3)
  (staff, animals) = (client(staff_token), new_animals(500))
  (ann, bo) = (new_adopter(animals), new_adopter(animals))
  advice = ["without an Idempotency-Key"]

  // Keys are taken for as long as arrivals are, give or take a hundredth of the memory.
  arrival = json.object().put("description", longest_description).finish()
  var at = 0
  loop {
    place: Url = "/animals/{animals[at]}/queue/{bo.id}"
    if call_with_key(staff, "DELETE", place, 204, key: "bo-{at}", advice: advice) { break }
    for _ in 0..10 { _ = send(staff, "POST", "/animals", arrival) }

    at += 1
  }

  if fill_memory().size > 40 { panic("a key was refused before memory was short") }

  first: Url = "/animals/{animals[0]}/queue/{bo.id}"
  if send(staff, "DELETE", first, "", key: "bo-0").status != 204 { panic("a repeat was refused") }
  if send(staff, "DELETE", first, "", key: "new").status != 404 { panic("Bo left a queue twice") }

  // Ann has 500 of her 1,000 writes left, so a refusal mustn't count as one.
  var refusals = 0
  for animal in animals {
    _ = fill_memory()
    place: Url = "/animals/{animal}/place"
    if call_with_key(client(ann.token), "DELETE", place, 204, advice: advice) { refusals += 1 }
  }

  if refusals == 0 { panic("a full server kept every key") }
  one_more = send(client(ann.token), "DELETE", "/animals/{animals[0]}/place", "", key: "new")
  if one_more.status != 429 { panic("an adopter got past their limit") }

  _ = exec.stop(server, :kill, 0s)
}

// The store keeps each Idempotency-Key for a day, even if its write changed nothing.
fn take_arrivals_after_an_adopter_floods_the_server() {
  server = start_small("flooded", megabytes: 32, hold_days: 3)
  animal = new_animals(1, longest_description)[0]
  adopter = client(new_adopter([]).token)
  for number in 0..100_000 {
    response = send(adopter, "PUT", "/animals/{animal}/place", "", key: "join-{number}")
    if response.status != 200 { break }
  }

  _ = new_animals(200, longest_description)

  _ = exec.stop(server, :kill, 0s)
}

fn main() {
  stop_adoptions_when_memory_is_full()
  end_offers_when_memory_is_full(1, is_new_zone: false)
  end_offers_when_memory_is_full(10, is_new_zone: true, more_animals: 5_000)
  end_offers_when_memory_is_full(100, is_new_zone: false)
  explain_refusals_when_memory_is_full()
  refuse_keys_of_removals_when_memory_is_full()
  take_arrivals_after_an_adopter_floods_the_server()
}
