// Checks README.md's way to copy the data and restore it, on the built server.
import exec
import io
import ./built_server { call, client, field, start }
import ./desk { list_animals, new_adopter, new_animals, reclaim, save_settings }

fn copy_folder(from: Path, to: Path) {
  io.make_folders(to)
  for name in io.list_names(from) { io.copy_file("{from}/{name}", "{to}/{name}") }
}

fn main() {
  var server = start()
  save_settings(hold_days: 1)
  animals = new_animals(3)
  ann = new_adopter(animals)
  reclaim(animals[0])
  _ = exec.stop(server, :term, 10s)
  copy_folder("data", "copy")

  server = start()
  reclaim(animals[1])
  _ = exec.stop(server, :kill, 0s)

  io.rename("data", "data.damaged")
  copy_folder("copy", "data")
  server = start([exec.Variable { name: "DATA_THERE", value: "1" }])

  // The second reclaim came after the copy, so staff have to record it again.
  if list_animals() != animals[1..] { panic("the wrong animals are in care") }
  place = call(client(ann.token), "GET", "/animals/{animals[0]}/place", "", 200)
  if field(place, "status") != "reclaimed" { panic("Ann's place wasn't restored") }
  reclaim(animals[1])
  _ = exec.stop(server, :kill, 0s)
}
