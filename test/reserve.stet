// Checks that no kind of write that a full server takes can use up the room that's kept for those
// that stop an adoption. Each is sent 15,000 times with new keys, by 10 callers at once.
import exec
import tasks
import ./built_server { call, client, field, staff_token, vet_token }
import ./desk { new_adopter, new_animals }
import ./full_server {
  call_with_key, close_today_and_lengthen_holds, fill_memory, hold_and_reclaim, start_small,
}

// The writes that make no record larger. Add a case for each new one.
type Write = give_up_place | take_off_queue | join_again | lift_medical_hold | replace_token

// What's sent under one token.
data Flood { token: Text, method: Text, paths: List<Url>, status: Int }

fn place_hold(animal: Str) -> Url {
  hold = call(client(vet_token), "POST", "/animals/{animal}/medical-holds", `{"reason":"x"}`, 201)
  "/animals/{animal}/medical-holds/{field(hold, "id")}"
}

fn prepare(write: Write, animals: [Text]) -> Flood {
  needs_places = write is :give_up_place | :take_off_queue | :join_again
  adopter = new_adopter(if needs_places { animals } else { [] })
  var paths = List<Url>()
  for animal in animals {
    paths.push(match write {
      :give_up_place | :join_again => "/animals/{animal}/place"
      :take_off_queue => "/animals/{animal}/queue/{adopter.id}"
      :lift_medical_hold => place_hold(animal)
      :replace_token => "/adopters/{adopter.id}/token"
    })
  }

  match write {
    :give_up_place => Flood { token: adopter.token, method: "DELETE", paths, status: 204 }
    :take_off_queue => Flood { token: staff_token, method: "DELETE", paths, status: 204 }
    :join_again => Flood { token: adopter.token, method: "PUT", paths, status: 200 }
    :lift_medical_hold => Flood { token: vet_token, method: "DELETE", paths, status: 204 }
    :replace_token => Flood { token: staff_token, method: "POST", paths, status: 200 }
  }
}

fn Flood.send(self) {
  api = client(@token)
  for path in @paths { _ = call_with_key(api, @method, path, @status) }
}

// An adopter's writes are limited, so each caller plays five of them in turn.
fn prepare_caller(write: Write, animals: [Text]) -> List<Flood> {
  var floods = List<Flood>()
  for _ in 0..5 { floods.push(prepare(write, animals)) }

  floods
}

fn main() {
  server = start_small("flooded", megabytes: 64, hold_days: 1)
  groups = tasks.map_index(10, _ => new_animals(300))
  others = new_animals(2 * Write.all.size)
  var rounds = List<List<List<Flood>>>()
  for write in Write.all {
    rounds.push(tasks.map_index(groups.size, caller => prepare_caller(write, groups[caller])))
  }

  for at, callers in rounds {
    // The last round may have freed some memory.
    _ = fill_memory()
    _ = tasks.map_index(callers.size, caller => {
      for flood in callers[caller] { flood.send() }
    })

    hold_and_reclaim(others[2 * at], others[2 * at + 1])
  }

  close_today_and_lengthen_holds()
  _ = exec.stop(server, :kill, 0s)
}
