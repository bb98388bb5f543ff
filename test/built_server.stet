// Starts the built server on real sockets and files, and sends it requests.
import exec
import io
import json
import settings
import web

pub const staff_token = "token-for-the-front-desk"
pub const vet_token = "token-for-the-veterinarian"

// Starts the server, and waits until it says that it's ready.
pub fn start(more_settings: [exec.Variable] = []) -> exec.Child {
  program = settings.program("PROGRAM") else panic("PROGRAM isn't set")
  options = exec.Start {
    output: :pipe,
    error: :inherit,
    env: [
      exec.Variable { name: "STAFF_TOKENS", value: "sam:{staff_token}" },
      exec.Variable { name: "VET_TOKENS", value: "val:{vet_token}" },
    ] + more_settings,
    overrides: exec.any_environment(),
  }

  :started(server) = exec.start(program, options) else panic("the server didn't start")
  if Exec.stream(server, :output)?.next() is none { panic("the server didn't start") }
  server
}

// No script can wait for a hold to end. This has 40 animals whose holds of 3 days are over, and two
// adopters in the first one's queue.
const due_animals = embed "data_before_offers/"

pub fn save_due_animals(folder: Path) {
  io.make_folders(folder)
  for (name, bytes) in due_animals { io.save("{folder}/{name}", bytes) }
}

pub fn client(token: Str) -> web.Client {
  url = settings.url("URL") else panic("URL isn't set")
  web.Client { site: web.site(url), auth: web.bearer_from_secret(copy token, url) }
}

// `key` is an Idempotency-Key.
pub fn send(api: web.Client, method: Str, path: Url, body: Str, key: Str? = none) -> web.Response {
  request = web.Request {
    method,
    headers: if key is some(value) { [("idempotency-key", value)] } else { [] },
    body: if body == "" { :empty } else { :bytes("application/json", body) },
  }

  :response(response) = api.send(path, request) else panic("{method} got no response")
  response
}

// Sends a request, and returns the body of its response, which has to have this status.
pub fn call(api: web.Client, method: Str, path: Url, body: Str, status: Int) -> List<u8> {
  response = send(api, method, path, body)
  if response.status != status { panic("{method} got {response.status}, and not {status}") }
  response.body
}

pub fn field(body: [u8], name: Str) -> Text { json.parse(body).at(name).text() }
