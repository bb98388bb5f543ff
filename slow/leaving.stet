// Checks that 9,000 places can be given up on a server that's full of small records, and that it
// still takes whatever stops an adoption. Filling it takes minutes. README.md says how to run this.
import exec
import ../test/built_server { client, staff_token }
import ../test/desk { Adopter, new_adopter, new_animals }
import ../test/full_server {
  call_with_key, close_today_and_lengthen_holds, fill_memory, hold_and_reclaim, start_small,
}

fn empty_queues(is_by_staff: Bool) {
  folder = if is_by_staff { "taken-off" } else { "given-up" }
  server = start_small(folder, megabytes: 64, hold_days: 1)
  (animals, others) = (new_animals(500), new_animals(36))
  var adopters = List<Adopter>()
  for _ in 0..18 { adopters.push(new_adopter(animals)) }

  _ = new_adopter(others)
  _ = fill_memory("x".repeat(500))

  for at, adopter in adopters {
    for animal in animals {
      _ = if is_by_staff {
        call_with_key(client(staff_token), "DELETE", "/animals/{animal}/queue/{adopter.id}", 204)
      } else {
        call_with_key(client(adopter.token), "DELETE", "/animals/{animal}/place", 204)
      }
    }

    hold_and_reclaim(others[2 * at], others[2 * at + 1])
  }

  close_today_and_lengthen_holds()
  _ = exec.stop(server, :kill, 0s)
}

fn main() {
  empty_queues(is_by_staff: false)
  empty_queues(is_by_staff: true)
}
