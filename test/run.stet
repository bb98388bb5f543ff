// Checks the built server on real sockets and files.
import exec
import json { Json }
import settings
import unix
import web

const staff_token = "token-for-the-front-desk"
const vet_token = "token-for-the-veterinarian"

data Named is Json { name: Text }

// Starts the server, and waits until it says that it's ready.
fn start() -> exec.Child {
  program = settings.program("PROGRAM") else panic("PROGRAM isn't set")
  options = exec.Start {
    output: :pipe,
    error: :inherit,
    env: [
      exec.Variable { name: "STAFF_TOKENS", value: "sam:{staff_token}" },
      exec.Variable { name: "VET_TOKENS", value: "val:{vet_token}" },
    ],
    overrides: exec.any_environment(),
  }

  :started(server) = exec.start(program, options) else panic("the server didn't start")
  if Exec.stream(server, :output)?.next() is none { panic("the server didn't start") }
  server
}

fn main() {
  url = settings.url("URL") else panic("URL isn't set")
  server = start()
  staff = web.Client { site: web.site(url), auth: web.bearer_from_secret(copy staff_token, url) }
  ann = Named { name: "Ann" }
  if staff.post_json<Named>("/adopters", json.encode(ann)) != ann { panic("Ann wasn't registered") }

  // On Windows, :term is a kill.
  stopped = exec.stop(server, :term, 10s)
  if stopped is not :exited(0) and Process.system() is not :windows {
    panic("the server didn't stop cleanly")
  }
}
