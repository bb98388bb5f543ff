// Checks the built server when it has little memory, which no scene can simulate.
import exec
import json
import time
import web
import ./built_server { call, client, field, send, staff_token, start, vet_token }

// Starts a server with 32 MB and its own data, and sets its shelter up.
fn start_small(folder: Str) -> exec.Child {
  server = start([
    exec.Variable { name: "STET_MEMORY", value: "32M" },
    exec.Variable { name: "DATA", value: folder },
  ])

  shelter = `{"hold_days":3,"time_zone":"UTC","closed_weekdays":[]}`
  _ = call(client(staff_token), "PUT", "/shelter", shelter, 200)
  server
}

// Once memory is short, the store refuses most writes that add data. Those that stop an adoption
// have to get through.
fn stop_adoptions_when_memory_is_full() {
  server = start_small("full")
  staff = client(staff_token)
  arrival = json.object().put("description", "🐕".repeat(2_000)).finish()
  var animals = List<Text>()
  loop {
    if animals.size > 10_000 { panic("80 MB of animals fitted in 32 MB") }
    response = send(staff, "POST", "/animals", arrival)
    if response.status == 507 { break }
    animals.push(field(response.body, "id"))
  }

  owner = json.object().put("owner", "🐕".repeat(200)).finish()
  for animal in animals[..50] {
    _ = call(staff, "POST", "/animals/{animal}/reclaim", owner, 200)
  }

  // The store's reserve takes only about 1 KB from one write.
  reason = json.object().put("reason", "🐕".repeat(200)).finish()
  for animal in animals[50..100] {
    _ = call(client(vet_token), "POST", "/animals/{animal}/medical-holds", reason, 201)
  }

  for ahead in 0..50 {
    date = time.date(Clock.now()).plus_days(ahead) else panic("that's a date")
    _ = call(staff, "PUT", "/shelter/days/{date}", `{"open":false}`, 204)
  }

  longer = `{"hold_days":7,"time_zone":"UTC","closed_weekdays":["saturday","sunday"]}`
  _ = call(staff, "PUT", "/shelter", longer, 200)

  _ = exec.stop(server, :kill, 0s)
}

// The store keeps each Idempotency-Key for a day, even if its write changed nothing.
fn take_arrivals_after_an_adopter_floods_the_server() {
  server = start_small("flooded")
  staff = client(staff_token)
  arrival = json.object().put("description", "🐕".repeat(2_000)).finish()
  animal = field(call(staff, "POST", "/animals", arrival, 201), "id")
  adopter = client(field(call(staff, "POST", "/adopters", `{"name":"Mal"}`, 201), "token"))
  for number in 0..100_000 {
    key = "join-{number}"
    request = web.Request { method: "PUT", headers: [("idempotency-key", key[..])] }
    :response(response) =
      adopter.send("/animals/{animal}/place", request) else panic("PUT got no response")
    if response.status != 200 { break }
  }

  for _ in 0..200 { _ = call(staff, "POST", "/animals", arrival, 201) }

  _ = exec.stop(server, :kill, 0s)
}

fn main() {
  stop_adoptions_when_memory_is_full()
  take_arrivals_after_an_adopter_floods_the_server()
}
