// Helpers for the tests that run the real server on a simulated network, disk and clock. Each scene
// begins on Monday 2027-03-01, just after 09:00 UTC.
import json
import time
import server/scenarios { Reply, TestClient, as_user, checkpoint, move_clock }
import ./main

const staff_token = "token-for-the-front-desk"
const vet_token = "token-for-the-veterinarian"

pub fn server_settings() -> List<Text> {
  ["STAFF_TOKENS=sam:{staff_token}", "VET_TOKENS=val:{vet_token}"]
}

pub fn with_server(scene: fn()) { scenarios.run(main.main, settings: server_settings(), scene) }

pub fn staff() -> TestClient {
  as_user("sam").with_header("authorization", "Bearer {staff_token}")
}

pub fn vet() -> TestClient {
  as_user("val").with_header("authorization", "Bearer {vet_token}")
}

// A refusal's status and code, as in "409 on_hold".
pub fn refusal(reply: Reply) -> Text { "{reply.status()} {reply.text_at("error")}" }

pub fn new_adopter(name: Str) -> TestClient {
  as_user(name).with_login(staff().post("/adopters", json.object().put("name", name).finish()))
}

pub fn id_of(adopter: TestClient) -> Text { adopter.get("/me").text_at("id") }

pub fn put_settings(hold_days: Int, closed: [Str] = [], time_zone: Str = "UTC") -> Reply {
  settings = json.object().put("hold_days", hold_days).put("time_zone", time_zone)
  staff().put("/shelter", settings.put("closed_weekdays", closed).finish())
}

pub fn set_up(hold_days: Int, closed: [Str] = [], time_zone: Str = "UTC") {
  expect put_settings(hold_days, closed, time_zone).status() == 200
}

pub fn put_time_zone(time_zone: Str) -> Reply {
  staff().put("/shelter/time-zone", json.object().put("time_zone", time_zone).finish())
}

pub fn change_zone(time_zone: Str) {
  changed = put_time_zone(time_zone)
  expect changed.status() == 200 and changed.text_at("time_zone") == time_zone
  expect changed.body == staff().get("/shelter").body
}

pub fn set_clock(timestamp: Str) {
  wanted = time.parse(timestamp) else panic("that isn't a timestamp")
  move_clock(wanted - Moment.from_ms(checkpoint().at))
}

// Returns the new animal's path.
pub fn new_animal(description: Str = "a dog") -> Text {
  arrival = json.object().put("description", description).finish()
  "/animals/{staff().post("/animals", arrival).text_at("id")}"
}

pub fn arrive_with_key(key: Str) -> Reply {
  staff().with_header("idempotency-key", key).post("/animals", `{"description":"a dog"}`)
}

pub fn release_on(animal: Str) -> Text { staff().get(animal).text_at("release_on") }

// Returns the adopter's place in the queue.
pub fn join(adopter: TestClient, animal: Str) -> Int {
  adopter.put("{animal}/place", "").int_at("place")
}

// Returns an animal that has just arrived, and Ann, who is the only adopter in its queue.
pub fn animal_with_adopter() -> (Text, TestClient) {
  (rex, ann) = (new_animal(), new_adopter("ann"))
  expect join(ann, rex) == 1
  (rex, ann)
}

// Sets the shelter up. Returns an animal whose hold is over, and the id of its only adopter.
pub fn animal_that_is_due() -> (Text, Text) {
  set_up(1)
  (rex, ann) = animal_with_adopter()
  set_clock("2027-03-03T09:00:00Z")
  (rex, id_of(ann))
}

pub fn reclaim(animal: Str, owner: Str = "Olga") -> Reply {
  staff().post("{animal}/reclaim", json.object().put("owner", owner).finish())
}

pub fn hand_over(animal: Str, adopter_id: Str) -> Reply {
  staff().post("{animal}/handover", json.object().put("adopter", adopter_id).finish())
}

pub fn make_offer(animal: Str, adopter_id: Str, days: Int) -> Reply {
  offer = json.object().put("adopter", adopter_id).put("days", days)
  staff().post("{animal}/offers", offer.finish())
}

pub fn no_show(animal: Str, adopter_id: Str) -> Reply {
  staff().post("{animal}/no-show", json.object().put("adopter", adopter_id).finish())
}

// Returns the new hold's path.
pub fn place_medical_hold(by: TestClient, animal: Str, reason: Str = "kennel cough") -> Text {
  id = by.post("{animal}/medical-holds", json.object().put("reason", reason).finish()).text_at("id")
  "{animal}/medical-holds/{id}"
}
