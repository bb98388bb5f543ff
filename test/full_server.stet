// Helpers for the scripts that fill the server's memory.
import exec
import json
import time
import uuid
import web
import ./built_server { call, client, field, send, staff_token, start, vet_token }
import ./desk { reclaim, save_settings }

// Starts a server with this much memory and its own data, and sets its shelter up.
pub fn start_small(folder: Str, megabytes: Int, hold_days: Int) -> exec.Child {
  server = start([
    exec.Variable { name: "STET_MEMORY", value: "{megabytes}M" },
    exec.Variable { name: "DATA", value: folder },
  ])

  save_settings(hold_days)
  server
}

pub const longest_description = "🐕".repeat(2_000)

// Records arrivals until one is refused, and returns their ids. The server has at most 64 MB.
pub fn fill_memory(description: Str = longest_description) -> List<Text> {
  (staff, arrival) = (client(staff_token), json.object().put("description", description).finish())
  var animals = List<Text>()
  for _ in 0..(64 << 20) / description.size {
    response = send(staff, "POST", "/animals", arrival)
    if response.status == 507 { return animals }
    animals.push(field(response.body, "id"))
  }

  panic("memory never ran short")
}

// The response has to be a 507 for memory, whose message has all of this advice.
pub fn check_refused(response: web.Response, advice: [Str]) {
  if response.status != 507 or field(response.body, "error") != "memory" {
    panic("a write got {response.status}, and not 507 for memory")
  }

  if not advice.all(words => field(response.body, "message").contains(words)) {
    panic("a refusal doesn't say what to do")
  }
}

// Sends a write with a key, which is a new one by default, and again without it if that's refused
// with this advice. It has to end with `status`. Returns whether the key was refused.
pub fn call_with_key(
  api: web.Client,
  method: Str,
  path: Url,
  status: Int,
  key: Str? = none,
  advice: [Str] = [],
) -> Bool {
  new_key = "{uuid.v4(Random.bytes(16))}"
  response = send(api, method, path, "", key: key else new_key)
  if response.status == status { return false }
  check_refused(response, advice)

  // A removal would get 404 here if the refusal had made it after all.
  _ = call(api, method, path, "", status)
  true
}

pub fn hold_and_reclaim(sick: Str, lost: Str) {
  reason = `{"reason":"kennel cough"}`
  _ = call(client(vet_token), "POST", "/animals/{sick}/medical-holds", reason, 201)
  reclaim(lost)
}

pub fn close_today_and_lengthen_holds() {
  staff = client(staff_token)
  _ = call(staff, "PUT", "/shelter/days/{time.date(Clock.now())}", `{"open":false}`, 204)
  save_settings(hold_days: 7)
}
