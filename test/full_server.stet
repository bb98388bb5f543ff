// Helpers for the scripts that check that other writes leave a full server room for reclaims.
import exec
import json
import time
import uuid
import web
import ./built_server { call, client, field, send, staff_token, start, vet_token }

// Starts a server with 64 MB and its own data, and sets its shelter up.
pub fn start_shelter(folder: Str) -> exec.Child {
  server = start([
    exec.Variable { name: "STET_MEMORY", value: "64M" },
    exec.Variable { name: "DATA", value: folder },
  ])

  shelter = `{"hold_days":1,"time_zone":"UTC","closed_weekdays":[]}`
  _ = call(client(staff_token), "PUT", "/shelter", shelter, 200)
  server
}

pub data Adopter { id: Text, token: Text }

pub fn new_animals(count: Size) -> List<Text> {
  staff = client(staff_token)
  var ids = List<Text>()
  for _ in 0..count {
    ids.push(field(call(staff, "POST", "/animals", `{"description":"a dog"}`, 201), "id"))
  }

  ids
}

// Returns a new adopter, who has joined each of these animals' queues.
pub fn new_adopter(animals: [Text]) -> Adopter {
  registered = call(client(staff_token), "POST", "/adopters", `{"name":"Ann"}`, 201)
  adopter = Adopter { id: field(registered, "id"), token: field(registered, "token") }
  api = client(adopter.token)
  for animal in animals { _ = call(api, "PUT", "/animals/{animal}/place", "", 200) }

  adopter
}

// Records arrivals until one is refused.
pub fn fill_memory(description: Str) {
  (staff, arrival) = (client(staff_token), json.object().put("description", description).finish())
  for _ in 0..(64 << 20) / description.size {
    if send(staff, "POST", "/animals", arrival).status == 507 { return }
  }

  panic("memory never ran short")
}

// Sends a write with a new key, and again without it if that gets 507. It has to end with `status`.
pub fn call_with_key(api: web.Client, method: Str, path: Url, status: Int) {
  response = send(api, method, path, "", key: "{uuid.v4(Random.bytes(16))}")
  if response.status == status { return }
  if response.status != 507 or field(response.body, "error") != "memory" {
    panic("{method} got {response.status}, and not {status} or 507 for memory")
  }

  _ = call(api, method, path, "", status)
}

pub fn hold_and_reclaim(sick: Str, lost: Str) {
  reason = `{"reason":"kennel cough"}`
  _ = call(client(vet_token), "POST", "/animals/{sick}/medical-holds", reason, 201)
  _ = call(client(staff_token), "POST", "/animals/{lost}/reclaim", `{"owner":"Olga"}`, 200)
}

pub fn close_today_and_lengthen_holds() {
  staff = client(staff_token)
  _ = call(staff, "PUT", "/shelter/days/{time.date(Clock.now())}", `{"open":false}`, 204)
  _ = call(staff, "PUT", "/shelter", `{"hold_days":7,"time_zone":"UTC","closed_weekdays":[]}`, 200)
}
