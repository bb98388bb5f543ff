// Checks the built server when it has little memory, which no scene can simulate.
import exec
import json
import time
import web
import ./built_server {
  call, client, field, list_animals, save_due_animals, send, staff_token, start, vet_token,
}
import ./full_server { new_adopter, new_animals }

// Starts a server with 32 MB and its own data, and sets its shelter up.
fn start_small(folder: Str) -> exec.Child {
  server = start([
    exec.Variable { name: "STET_MEMORY", value: "32M" },
    exec.Variable { name: "DATA", value: folder },
  ])

  shelter = `{"hold_days":3,"time_zone":"UTC","closed_weekdays":[]}`
  _ = call(client(staff_token), "PUT", "/shelter", shelter, 200)
  server
}

// Records arrivals until one is refused, and returns their ids.
fn fill_memory(staff: web.Client) -> List<Text> {
  arrival = json.object().put("description", "🐕".repeat(2_000)).finish()
  var animals = List<Text>()
  loop {
    if animals.size > 10_000 { panic("80 MB of animals fitted in 32 MB") }
    response = send(staff, "POST", "/animals", arrival)
    if response.status == 507 { return animals }
    animals.push(field(response.body, "id"))
  }
}

// Once memory is short, the store refuses most writes that add data. Those that stop an adoption
// have to get through.
fn stop_adoptions_when_memory_is_full() {
  server = start_small("full")
  staff = client(staff_token)
  animals = fill_memory(staff)

  owner = json.object().put("owner", "🐕".repeat(200)).finish()
  for animal in animals[..50] {
    _ = call(staff, "POST", "/animals/{animal}/reclaim", owner, 200)
  }

  // The store's reserve takes only about 1 KB from one write.
  reason = json.object().put("reason", "🐕".repeat(200)).finish()
  for animal in animals[50..100] {
    _ = call(client(vet_token), "POST", "/animals/{animal}/medical-holds", reason, 201)
  }

  for ahead in 0..50 {
    date = time.date(Clock.now()).plus_days(ahead) else panic("that's a date")
    _ = call(staff, "PUT", "/shelter/days/{date}", `{"open":false}`, 204)
  }

  longer = `{"hold_days":7,"time_zone":"UTC","closed_weekdays":["saturday","sunday"]}`
  _ = call(staff, "PUT", "/shelter", longer, 200)
  _ = call(staff, "PUT", "/shelter/time-zone", `{"time_zone":"America/Chicago"}`, 200)

  _ = exec.stop(server, :kill, 0s)
}

fn set_hold_days(staff: web.Client, hold_days: Int) {
  shelter = `{"hold_days":?,"time_zone":"UTC","closed_weekdays":[]}`.replace("?", "{hold_days}")
  _ = call(staff, "PUT", "/shelter", shelter, 200)
}

fn last_outcome(staff: web.Client, animal: Str, count: Int) -> Text {
  offers = json.parse(call(staff, "GET", "/animals/{animal}/offers", "", 200))
  offers.at("offers").item(count - 1).at("outcome").text()
}

// Every animal has had `count` offers, and the last is open. All that ends one is still taken.
fn end_offers_when_memory_is_full(count: Int, is_new_zone: Bool, more_animals: Int = 0) {
  folder: Path = "offers-{count}"
  save_due_animals(folder)
  server = start_small("{folder}")
  staff = client(staff_token)
  animals = list_animals(staff)[1..]

  // A large table packs its small rows, and unpacking one takes part of the reserve.
  for _ in 0..more_animals {
    _ = call(staff, "POST", "/animals", `{"description":"a dog"}`, 201)
  }

  registered = call(staff, "POST", "/adopters", `{"name":"Cy"}`, 201)
  (adopter, id) = (client(field(registered, "token")), field(registered, "id"))
  for animal in animals { _ = call(adopter, "PUT", "/animals/{animal}/place", "", 200) }

  offer = json.object().put("adopter", id).put("days", 30).finish()
  for round in 0..count {
    set_hold_days(staff, 1 + round % 2)
    for animal in animals {
      _ = call(staff, "POST", "/animals/{animal}/offers", offer, 201)
    }
  }

  _ = fill_memory(staff)
  owner = json.object().put("owner", "🐕".repeat(200)).finish()
  reason = json.object().put("reason", "🐕".repeat(200)).finish()
  _ = call(staff, "POST", "/animals/{animals[0]}/reclaim", owner, 200)
  _ = call(client(vet_token), "POST", "/animals/{animals[1]}/medical-holds", reason, 201)
  _ = call(adopter, "DELETE", "/animals/{animals[2]}/place", "", 204)
  _ = call(staff, "DELETE", "/animals/{animals[3]}/queue/{id}", "", 204)
  _ = call(staff, "PUT", "/shelter/days/2100-01-01", `{"open":false}`, 204)
  outcomes = animals[..5].map(animal => last_outcome(staff, animal, count))
  if outcomes != ["cancelled", "cancelled", "left_queue", "left_queue", "open"] {
    panic("an offer has the wrong outcome")
  }

  if is_new_zone {
    _ = call(staff, "PUT", "/shelter/time-zone", `{"time_zone":"America/Chicago"}`, 200)
  } else {
    set_hold_days(staff, 7)
  }

  if animals[4..].any(animal => last_outcome(staff, animal, count) != "cancelled") {
    panic("new settings left an offer open")
  }

  _ = exec.stop(server, :kill, 0s)
}

fn check_advice(response: web.Response, advice: [Str]) {
  if response.status != 507 or field(response.body, "error") != "memory" {
    panic("a write got {response.status}, and not 507 for memory")
  }

  message = field(response.body, "message")
  always_said = ["Nothing was recorded", "may still be handed over", "without an Idempotency-Key"]
  if not (always_said + advice).all(words => message.contains(words)) {
    panic("a refusal doesn't say what to do")
  }
}

// A write that's too large for the reserve is refused, and goes through when it's sent as it says.
fn explain_refusals_when_memory_is_full() {
  server = start_small("explained")
  (staff, vet) = (client(staff_token), client(vet_token))
  animal = fill_memory(staff)[0]

  holds: Url = "/animals/{animal}/medical-holds"
  long_reason = json.object().put("reason", "x".repeat(2_000)).finish()
  check_advice(send(vet, "POST", holds, long_reason), ["a reason of at most 200 characters"])
  if json.parse(call(staff, "GET", "/animals/{animal}", "", 200)).at("on_medical_hold").bool() {
    panic("a hold that was refused is on record")
  }

  _ = call(vet, "POST", holds, json.object().put("reason", "x".repeat(200)).finish(), 201)

  owner = json.object().put("owner", "🐕".repeat(200)).finish()
  check_advice(send(staff, "POST", "/animals/{animal}/reclaim", owner, key: "reclaim"), [])
  _ = call(staff, "POST", "/animals/{animal}/reclaim", owner, 200)

  // The reply lists the calendar's dates, and is what's kept for an Idempotency-Key.
  for year in 2100..2145 {
    _ = call(staff, "PUT", "/shelter/days/{year}-01-01", `{"open":false}`, 204)
  }

  longer = `{"hold_days":7,"time_zone":"UTC","closed_weekdays":[]}`
  check_advice(send(staff, "PUT", "/shelter", longer, key: "longer"), [])
  if json.parse(call(staff, "GET", "/shelter", "", 200)).at("hold_days").int() != 3 {
    panic("a hold length that was refused is on record")
  }

  _ = call(staff, "PUT", "/shelter", longer, 200)

  _ = exec.stop(server, :kill, 0s)
}

// Sends a removal with a key, and again without it if it's refused. Returns whether it was.
fn remove(api: web.Client, path: Url, key: Str) -> Bool {
  response = send(api, "DELETE", path, "", key)
  if response.status == 204 { return false }
  if response.status != 507
      or field(response.body, "error") != "memory"
      or not field(response.body, "message").contains("without an Idempotency-Key") {
    panic("a removal got {response.status}, and not 507 with advice")
  }

  // This would get 404 if the refusal had given up the place.
  _ = call(api, "DELETE", path, "", 204)
  true
}

fn refuse_keys_of_removals_when_memory_is_full() {
  server = start_small("removals")
  (staff, animals) = (client(staff_token), new_animals(500))
  (ann, bo) = (new_adopter(animals), new_adopter(animals))

  // Keys are taken for as long as arrivals are, give or take a hundredth of the memory.
  arrival = json.object().put("description", "🐕".repeat(2_000)).finish()
  var at = 0
  while not remove(staff, "/animals/{animals[at]}/queue/{bo.id}", "bo-{at}") {
    for _ in 0..10 { _ = send(staff, "POST", "/animals", arrival) }

    at += 1
  }

  if fill_memory(staff).size > 40 { panic("a key was refused before memory was short") }

  first: Url = "/animals/{animals[0]}/queue/{bo.id}"
  if send(staff, "DELETE", first, "", key: "bo-0").status != 204 { panic("a repeat was refused") }
  if send(staff, "DELETE", first, "", key: "new").status != 404 { panic("Bo left a queue twice") }

  // Ann has 500 of her 1,000 writes left, so a refusal mustn't count as one.
  var refusals = 0
  for animal in animals {
    _ = fill_memory(staff)
    if remove(client(ann.token), "/animals/{animal}/place", animal) { refusals += 1 }
  }

  if refusals == 0 { panic("a full server kept every key") }
  one_more = send(client(ann.token), "DELETE", "/animals/{animals[0]}/place", "", key: "new")
  if one_more.status != 429 { panic("an adopter got past their limit") }

  _ = exec.stop(server, :kill, 0s)
}

// The store keeps each Idempotency-Key for a day, even if its write changed nothing.
fn take_arrivals_after_an_adopter_floods_the_server() {
  server = start_small("flooded")
  staff = client(staff_token)
  arrival = json.object().put("description", "🐕".repeat(2_000)).finish()
  animal = field(call(staff, "POST", "/animals", arrival, 201), "id")
  adopter = client(field(call(staff, "POST", "/adopters", `{"name":"Mal"}`, 201), "token"))
  for number in 0..100_000 {
    response = send(adopter, "PUT", "/animals/{animal}/place", "", key: "join-{number}")
    if response.status != 200 { break }
  }

  for _ in 0..200 { _ = call(staff, "POST", "/animals", arrival, 201) }

  _ = exec.stop(server, :kill, 0s)
}

fn main() {
  stop_adoptions_when_memory_is_full()
  end_offers_when_memory_is_full(1, is_new_zone: false)
  end_offers_when_memory_is_full(10, is_new_zone: true, more_animals: 5_000)
  end_offers_when_memory_is_full(100, is_new_zone: false)
  explain_refusals_when_memory_is_full()
  refuse_keys_of_removals_when_memory_is_full()
  take_arrivals_after_an_adopter_floods_the_server()
}
