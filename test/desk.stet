// The everyday requests that the scripts send to the built server. Each has to succeed.
import json
import time
import ./built_server { call, client, field, staff_token }

// The body of a PUT /shelter.
pub fn settings_json(hold_days: Int, closed: [Str] = []) -> Text {
  settings = json.object().put("hold_days", hold_days).put("time_zone", "UTC")
  settings.put("closed_weekdays", closed).finish()
}

pub fn save_settings(hold_days: Int, closed: [Str] = []) {
  _ = call(client(staff_token), "PUT", "/shelter", settings_json(hold_days, closed), 200)
}

// The slowest calendar to count over opens only on Mondays, and the next of those are
// closed. Returns the last of them.
pub fn fill_calendar(hold_days: Int, mondays: Int) -> time.Date {
  save_settings(hold_days, ["tuesday", "wednesday", "thursday", "friday", "saturday", "sunday"])
  staff = client(staff_token)
  var monday = time.date(Clock.now()).monday()
  for _ in 0..mondays {
    monday = monday.plus_days(7) else panic("that's a date")
    _ = call(staff, "PUT", "/shelter/days/{monday}", `{"open":false}`, 204)
  }

  monday
}

// Returns their ids.
pub fn new_animals(count: Size, description: Str = "a dog") -> List<Text> {
  (staff, arrival) = (client(staff_token), json.object().put("description", description).finish())
  var ids = List<Text>()
  for _ in 0..count {
    ids.push(field(call(staff, "POST", "/animals", arrival, 201), "id"))
  }

  ids
}

// Returns the ids of the first 200 animals in care.
pub fn list_animals() -> List<Text> {
  page = json.parse(call(client(staff_token), "GET", "/animals?limit=200", "", 200))
  var ids = List<Text>()
  for animal in page.at("animals").items() { ids.push(animal.at("id").text()) }

  ids
}

pub data Adopter { id: Text, token: Text }

// Returns a new adopter, who has joined each of these animals' queues.
pub fn new_adopter(animals: [Text], name: Str = "Ann") -> Adopter {
  body = json.object().put("name", name).finish()
  registered = call(client(staff_token), "POST", "/adopters", body, 201)
  adopter = Adopter { id: field(registered, "id"), token: field(registered, "token") }
  api = client(adopter.token)
  for animal in animals { _ = call(api, "PUT", "/animals/{animal}/place", "", 200) }

  adopter
}

pub fn reclaim(animal: Str, owner: Str = "Olga") {
  body = json.object().put("owner", owner).finish()
  _ = call(client(staff_token), "POST", "/animals/{animal}/reclaim", body, 200)
}
