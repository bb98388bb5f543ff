// Checks the built server with the longest offers, the most of them and the slowest calendar.
import exec
import json
import web
import ./built_server { call, client, field, save_due_animals, staff_token, start, vet_token }
import ./desk { fill_calendar, list_animals, new_adopter }

// A medical hold cancels each of 100 offers but the last.
fn use_up_offers(staff: web.Client, animal: Str, offer: Str) {
  for _ in 1..100 {
    _ = call(staff, "POST", "/animals/{animal}/offers", offer, 201)
    hold = call(staff, "POST", "/animals/{animal}/medical-holds", `{"reason":"fleas"}`, 201)
    _ = call(
      client(vet_token),
      "DELETE",
      "/animals/{animal}/medical-holds/{field(hold, "id")}",
      "",
      204,
    )
  }
}

fn main() {
  save_due_animals("data")
  var server = start()
  staff = client(staff_token)

  // The new week may close today, which takes one of the calendar's 10,000 dates.
  last_closure = fill_calendar(hold_days: 3, mondays: 9_999)
  animals = list_animals()[1..]
  adopter = new_adopter(animals, name: "🐕".repeat(200))

  offer = json.object().put("adopter", adopter.id).put("days", 30).finish()
  use_up_offers(staff, animals[0], offer)
  for animal in animals {
    _ = call(staff, "POST", "/animals/{animal}/offers", offer, 201)
  }

  // It's all really on the disk.
  _ = exec.stop(server, :kill, 0s)
  server = start()
  collect_by = last_closure.plus_days(30 * 7) else panic("that's a date")
  pickups = json.parse(call(staff, "GET", "/pickups?limit=200", "", 200))
  places = json.parse(call(client(adopter.token), "GET", "/me/places?limit=200", "", 200))
  offers = json.parse(call(staff, "GET", "/animals/{animals[0]}/offers", "", 200))
  shown = [
    pickups.at("pickups").item(39).at("collect_by").text(),
    places.at("places").item(38).at("collect_by").text(),
    offers.at("offers").item(99).at("collect_by").text(),
  ]

  if shown.any(date => date != "{collect_by}") { panic("the deadline is miscounted") }

  no_show = json.object().put("adopter", adopter.id).finish()
  refusal = call(staff, "POST", "/animals/{animals[0]}/no-show", no_show, 409)
  if field(refusal, "error") != "not_overdue" { panic("the no-show wasn't refused as early") }

  _ = call(staff, "PUT", "/shelter/time-zone", `{"time_zone":"America/Chicago"}`, 200)
  used_up = call(staff, "POST", "/animals/{animals[0]}/offers", offer, 409)
  if field(used_up, "error") != "too_many_offers" { panic("the offer wasn't refused as too many") }

  _ = exec.stop(server, :kill, 0s)
}
