// Arrivals, and the list of animals.
import json
import server/scenarios
import ../scenes { new_animal, refusal, release_on, set_clock, set_up, staff, vet, with_server }

with scenarios

test "an arrival needs a hold length and a calendar" {
  with_server(() => {
    expect refusal(staff().post("/animals", `{"description":"a dog"}`)) == "409 not_set_up"
    expect staff().get("/animals").int_at("animals.size") == 0
    expect staff().get("/animals/nobody").status() == 404
  })
}

test "the arrival day is the date at the shelter" {
  with_server(() => {
    set_up(1, time_zone: "America/New_York")
    set_clock("2027-03-02T23:59:00-05:00")
    expect release_on(new_animal()) == "2027-03-04"
    set_clock("2027-03-03T00:00:00-05:00")
    expect release_on(new_animal()) == "2027-03-05"
  })
}

test "animals are listed in pages, in the order that they came" {
  with_server(() => {
    set_up(3)
    animals = [new_animal(), new_animal(), new_animal()]
    first = vet().get("/animals?limit=2")
    second = vet().get("/animals?limit=2&from={first.text_at("next")}")
    ids = [
      first.text_at("animals.0.id"),
      first.text_at("animals.1.id"),
      second.text_at("animals.0.id"),
    ]
    expect ids.map(id => "/animals/{id}") == animals
    expect second.json_at("next") == "null"
  })
}

test "a description or a reason has up to 2,000 characters, and a name 200, whatever their bytes" {
  with_server(() => {
    set_up(1)
    rex = new_animal()
    for (path, field, longest, status) in [
      ("/animals", "description", 2_000, 201),
      ("{rex}/medical-holds"[..], "reason", 2_000, 201),
      ("/adopters", "name", 200, 201),
      ("{rex}/reclaim"[..], "owner", 200, 200),
    ] {
      too_long = json.object().put(field, "ë".repeat(longest + 1)).finish()
      expect staff().post(path, too_long).status() == 400
      just_fits = json.object().put(field, "ë".repeat(longest)).finish()
      expect staff().post(path, just_fits).status() == status
    }
  })
}
