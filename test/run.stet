// Checks the built server on real sockets and files, with each of its limits reached at once.
import exec
import json
import unix
import ./built_server { call, client, field, staff_token, start, vet_token }
import ./desk { fill_calendar, new_adopter, new_animals, reclaim }

// Returns the id of the first adopter.
fn fill_queue(animal: Str) -> Text {
  var ids = List<Text>()
  for place in 1..=1_001 {
    adopter = new_adopter([], name: "🐕".repeat(200))
    ids.push(adopter.id)
    status = if place <= 1_000 { 200 } else { 409 }
    _ = call(client(adopter.token), "PUT", "/animals/{animal}/place", "", status)
  }

  ids[0]
}

fn main() {
  var server = start()
  (staff, vet) = (client(staff_token), client(vet_token))
  last_closure = fill_calendar(hold_days: 365, mondays: 10_000)
  _ = call(staff, "PUT", "/shelter/days/2000-01-01", `{"open":false}`, 409)

  longest = "🐕".repeat(2_000)
  animal = new_animals(200, description: longest)[0]
  first_adopter = fill_queue(animal)
  reason = json.object().put("reason", longest).finish()
  for _ in 0..100 {
    _ = call(vet, "POST", "/animals/{animal}/medical-holds", reason, 201)
  }

  // That's one more Monday for each animal.
  _ = call(staff, "PUT", "/shelter/time-zone", `{"time_zone":"America/Chicago"}`, 200)

  // It's all really on the disk.
  _ = exec.stop(server, :kill, 0s)
  server = start()
  page = json.parse(call(staff, "GET", "/animals?limit=200", "", 200))
  release_on = last_closure.plus_days(366 * 7 + 1) else panic("that's a date")
  if page.at("animals").item(0).at("release_on").text() != "{release_on}" {
    panic("the hold is miscounted")
  }

  queue = json.parse(call(staff, "GET", "/animals/{animal}/queue", "", 200))
  if queue.at("queue").item(0).at("id").text() != first_adopter {
    panic("the queue is out of order")
  }

  _ = call(staff, "GET", "/shelter", "", 200)
  _ = call(vet, "GET", "/animals/{animal}/medical-holds", "", 200)

  handover = json.object().put("adopter", first_adopter).finish()
  refusal = call(staff, "POST", "/animals/{animal}/handover", handover, 409)
  if field(refusal, "error") != "stray_hold" { panic("the handover wasn't refused for its hold") }
  _ = call(staff, "DELETE", "/animals/{animal}/queue/{first_adopter}", "", 204)
  reclaim(animal)

  // On Windows, :term is a kill.
  stopped = exec.stop(server, :term, 10s)
  if stopped is not :exited(0) and Process.system() is not :windows {
    panic("the server didn't stop cleanly")
  }
}
