// Checks the built server with the slowest searches, over many animals and the longest texts.
import exec
import json
import web
import ./built_server { call, client, field, staff_token, start, vet_token }
import ./desk { new_adopter, save_settings }

// As many different words as a search can have. Each is one emoji, and begins as the dogs do.
fn fifty_words() -> Text {
  var words = List<Text>()
  for code in 0x1F420..0x1F420 + 50 {
    words.push("{Char.of(u32(code)) else panic("that's a character")}")
  }

  words.join(" ")
}

// A text of this many characters that ends with `ending`.
fn longest(name: Str, size: Int, ending: Str) -> Text {
  json.object().put(name, "🐕".repeat(size - ending.char_count()) + ending).finish()
}

fn check_found(api: web.Client, status: Str, words: Str, expected: [Text]) {
  page = json.parse(call(api, "GET", "/animals?status={status}&q={words}", "", 200))
  var ids = List<Text>()
  for animal in page.at("animals").items() { ids.push(animal.at("id").text()) }

  if ids != expected or page.at("next").opt_text() is not none {
    panic("a search found {ids.size} animals, which aren't the {expected.size} that it should")
  }
}

fn main() {
  server = start()
  (staff, vet) = (client(staff_token), client(vet_token))
  save_settings(hold_days: 3)
  adopter = client(new_adopter([]).token)

  // Each of these has every word but the last, so a search has to read it 50 times.
  words = fifty_words()
  near_miss = longest("description", 2_000, words.cut_last(' ').0)
  for _ in 0..2_000 { _ = call(staff, "POST", "/animals", near_miss, 201) }

  lost = field(call(staff, "POST", "/animals", longest("description", 2_000, words), 201), "id")
  sick = field(call(staff, "POST", "/animals", longest("description", 2_000, ""), 201), "id")
  for number in 1..=100 {
    reason = longest("reason", 2_000, if number == 100 { words } else { "" })
    _ = call(vet, "POST", "/animals/{sick}/medical-holds", reason, 201)
  }

  check_found(vet, "in_care", words, [lost, sick])
  check_found(adopter, "in_care", words, [lost])

  _ = call(staff, "POST", "/animals/{sick}/reclaim", longest("owner", 200, "Petrov"), 200)
  check_found(staff, "reclaimed", "🐕".repeat(94) + "petrov", [sick])
  check_found(staff, "in_care", "🐕".repeat(99) + "x", [])

  _ = exec.stop(server, :kill, 0s)
}
