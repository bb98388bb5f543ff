// Searches of the list of animals, on the real server.
import server/scenarios { Reply, TestClient, anonymous, kill, start }
import ../scenes {
  hand_over, id_of, join, new_adopter, new_animal, place_medical_hold, reclaim, set_clock, set_up,
  staff, vet, with_server,
}

with scenarios

const arrivals: List<(Text, Text)> = [
  ("Rex", "Brown terrier, red collar"),
  ("Mia", "grey cat, tag says Zoë"),
  ("Tip", "terrier mix, white and brown"),
  ("Zed", "black lab, 100% friendly"),
  ("Pip", "brown rabbit"),
]

// The scene is given each animal's path, by its name.
fn with_animals(scene: fn(Map<Text, Text>)) {
  with_server(() => {
    set_up(3)
    var paths = Map<Text, Text>()
    for (name, description) in arrivals { paths[name] = new_animal(description) }

    scene(paths)
  })
}

// The animals on a page, as in "Rex Tip". One that has no name goes by its description.
fn names(page: Reply) -> Text {
  expect page.status() == 200
  var listed = List<Text>()
  for at in 0..page.int_at("animals.size") {
    description = page.text_at("animals.{at}.description")
    listed.push(arrivals.first_where(arrival => arrival.1 == description)?.0 else description)
  }

  listed.join(" ")
}

// The animals on a list's only page.
fn found(by: TestClient, query: Str) -> Text {
  page = by.get("/animals?{query}")
  expect page.json_at("next") == "null"
  names(page)
}

test "a search finds the animals that have every word, in any order" {
  with_animals(_ => {
    for query in ["q=terrier", "q=BROWN%20terr", "q=%20terrier%20%20brown%20terrier"] {
      expect found(staff(), query) == "Rex Tip"
    }

    expect found(staff(), "q=brown%20cat") == ""
  })
}

test "every role may search, and gets the same entries as without a search" {
  with_animals(_ => {
    for caller in [staff(), vet(), new_adopter("ann")] {
      (brown, all) = (caller.get("/animals?q=brown"), caller.get("/animals"))
      expect names(brown) == "Rex Tip Pip"
      for at in 0..3 {
        expect brown.json_at("animals.{at}") == all.json_at("animals.{at * 2}")
      }
    }

    expect anonymous().get("/animals?q=brown").status() == 401
  })
}

test "only the animals that are found count toward a page" {
  with_animals(_ => {
    first = staff().get("/animals?q=brown&limit=2")
    expect names(first) == "Rex Tip"
    expect found(staff(), "q=brown&limit=2&from={first.text_at("next")}") == "Pip"
    expect found(staff(), "q=rabbit&limit=1") == "Pip"
    expect found(staff(), "q=terrier&limit=2") == "Rex Tip"
  })
}

test "only A to Z match in either case, and no character has a special meaning" {
  with_animals(_ => {
    expect found(staff(), "q=%25") == "Zed"
    expect found(staff(), "q=*") == ""
    expect found(staff(), "q=b.own") == ""
    expect found(staff(), "q=ZO%C3%AB") == "Mia"
    expect found(staff(), "q=ZO%C3%8B") == ""
    expect found(staff(), "q=zoe") == ""
  })
}

test "only a space separates words, and a URL may write it as a plus" {
  with_animals(_ => {
    expect found(staff(), "q=rabbit+brown") == "Pip"
    for between in ["\t", "\n", "\u{a0}", "\u{0}", "+"] {
      (description, encoded) = ("brown{between}rabbit", between.percent_encode())
      _ = new_animal(description)
      expect found(staff(), "q=brown{encoded}rabbit") == description
      expect found(staff(), "q={encoded}") == description
    }
  })
}

test "a search of no words is the plain list, and one of over 100 characters is refused" {
  with_animals(_ => {
    plain = staff().get("/animals")
    expect names(plain) == "Rex Mia Tip Zed Pip"
    for text in ["", "%20%20", "%20".repeat(100)] {
      expect staff().get("/animals?q={text}").body == plain.body
    }

    expect found(staff(), "q={"%C3%AB".repeat(100)}") == ""
    expect staff().get("/animals?q={"x".repeat(101)}").status() == 400
    expect staff().get("/animals?q={"%20".repeat(101)}").status() == 400
  })
}

test "the other lists ignore a search" {
  with_animals(paths => {
    ann = new_adopter("ann")
    expect join(ann, paths["Rex"]) == 1
    set_clock("2027-03-05T09:00:00Z")
    for (caller, list) in [(staff(), "/adopters"), (staff(), "/pickups"), (ann, "/me/places")] {
      expect caller.get("{list}?q={"x".repeat(101)}").body == caller.get(list).body
    }
  })
}

// ## Medical holds and owners

test "a search finds a medical hold's reason, until the hold is lifted" {
  with_animals(paths => {
    hold = place_medical_hold(vet(), paths["Tip"], "Kennel cough")
    expect found(vet(), "q=cough") == "Tip"
    expect found(staff(), "q=terrier%20kennel") == "Tip"
    expect found(staff(), "q=cat%20cough") == ""
    expect found(staff(), "q=brownkennel") == ""

    _ = place_medical_hold(vet(), paths["Tip"], "Fleas")
    expect found(vet(), "q=fleas%20cough") == "Tip"
    expect found(vet(), "q=coughfleas") == ""

    expect vet().delete(hold).status() == 204
    expect found(staff(), "q=cough") == ""
    expect found(staff(), "q=fleas") == "Tip"
  })
}

test "a search of the reclaimed animals finds an owner's name" {
  with_animals(paths => {
    expect reclaim(paths["Rex"], owner: "Olga Petrov").status() == 200
    expect found(staff(), "q=terrier") == "Tip"
    expect found(staff(), "q=petrov") == ""
    expect found(staff(), "status=adopted&q=petrov") == ""
    for _ in 0..2 {
      expect found(staff(), "status=reclaimed&q=petrov") == "Rex"
      expect found(staff(), "status=reclaimed&q=olga%20collar") == "Rex"
      expect found(vet(), "status=reclaimed&q=petrov") == "Rex"
      kill()
      start([])
    }
  })
}

test "a medical hold that stood at a reclaim is still found, and an adopter's name never is" {
  with_animals(paths => {
    _ = place_medical_hold(vet(), paths["Rex"], "Kennel cough")
    expect reclaim(paths["Rex"], owner: "Olga Petrov").status() == 200
    expect found(vet(), "status=reclaimed&q=cough%20olga%20terrier") == "Rex"

    quentin = new_adopter("quentin")
    expect join(quentin, paths["Pip"]) == 1
    set_clock("2027-03-05T09:00:00Z")
    expect hand_over(paths["Pip"], id_of(quentin)).status() == 200
    expect found(staff(), "status=adopted&q=rabbit") == "Pip"
    for word in ["quentin", id_of(quentin)] {
      expect found(staff(), "status=adopted&q={word}") == ""
    }
  })
}

test "an adopter's search looks only at descriptions" {
  with_animals(paths => {
    ann = new_adopter("ann")
    _ = place_medical_hold(vet(), paths["Tip"], "Kennel cough")
    expect reclaim(paths["Rex"], owner: "Olga Petrov").status() == 200
    expect found(ann, "q=cough") == ""
    expect found(ann, "q=terrier%20kennel") == ""
    expect found(ann, "q=terrier") == "Tip"
    expect found(ann, "status=reclaimed&q=petrov") == ""
    expect found(ann, "status=reclaimed&q=collar") == "Rex"
  })
}
