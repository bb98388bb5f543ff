// Changes of the shelter's time zone.
import tasks
import server/scenarios { TestClient, kill, start }
import ../scenes {
  animal_with_adopter, arrive_with_key, change_zone, hand_over, id_of, new_adopter, new_animal,
  put_settings, put_time_zone, reclaim, refusal, release_on, set_clock, set_up, staff, vet,
  with_server,
}

with scenarios

// Returns Rex, who is due on Friday the 5th, and Ann, who is waiting for him.
fn animal_due_on_friday() -> (Text, TestClient) {
  set_clock("2027-03-01T10:00:00Z")
  set_up(3, closed: ["sunday"])
  (rex, ann) = animal_with_adopter()
  expect release_on(rex) == "2027-03-05"
  (rex, ann)
}

test "a new time zone adds an open day, and the hold then ends at its midnight" {
  with_server(() => {
    (rex, ann) = animal_due_on_friday()
    set_clock("2027-03-02T15:00:00Z")
    change_zone("America/Chicago")
    expect staff().get(rex).text_at("arrived_on") == "2027-03-01"
    expect release_on(rex) == "2027-03-06"
    expect ann.get("{rex}/place").int_at("place") == 1

    set_clock("2027-03-06T05:59:00Z")
    expect refusal(hand_over(rex, id_of(ann))) == "409 stray_hold"
    set_clock("2027-03-06T06:00:00Z")
    expect hand_over(rex, id_of(ann)).json_at("on_medical_hold") == "false"
  })
}

test "each change of zone adds a day for the animals then in care, on top of the hold length" {
  with_server(() => {
    (rex, _) = animal_due_on_friday()
    set_clock("2027-03-02T15:00:00Z")
    change_zone("America/Chicago")
    set_clock("2027-03-03T15:00:00Z")
    mia = new_animal()
    expect release_on(mia) == "2027-03-07"
    change_zone("America/Chicago")
    expect [release_on(rex), release_on(mia)] == ["2027-03-06", "2027-03-07"]
    change_zone("UTC")
    expect [release_on(rex), release_on(mia)] == ["2027-03-07", "2027-03-09"]
    set_up(4, closed: ["sunday"])
    expect [release_on(rex), release_on(mia)] == ["2027-03-09", "2027-03-10"]

    kill()
    start([])
    expect [release_on(rex), release_on(mia)] == ["2027-03-09", "2027-03-10"]
  })
}

test "a zone that turns today forward doesn't end a hold sooner" {
  with_server(() => {
    set_clock("2027-03-01T10:00:00Z")
    set_up(1, time_zone: "America/Chicago")
    set_clock("2027-03-02T01:00:00Z")
    rex = new_animal()
    expect staff().get(rex).text_at("arrived_on") == "2027-03-01"
    expect release_on(rex) == "2027-03-03"
    expect put_time_zone("Asia/Tokyo").text_at("today") == "2027-03-02"
    expect release_on(rex) == "2027-03-04"

    set_clock("2027-03-03T14:59:00Z")
    expect staff().get(rex).json_at("adoptable") == "false"
    set_clock("2027-03-03T15:00:00Z")
    expect staff().get(rex).json_at("adoptable") == "true"
  })
}

test "a new zone adds a day to a hold that was over, and doesn't stop a reclaim" {
  with_server(() => {
    (rex, _) = animal_due_on_friday()
    set_clock("2027-03-05T12:00:00Z")
    expect staff().get(rex).json_at("adoptable") == "true"
    change_zone("America/Chicago")
    expect staff().get(rex).json_at("adoptable") == "false" and release_on(rex) == "2027-03-06"
    expect reclaim(rex).status() == 200
  })
}

test "a refused zone changes nothing, and a distant one is reached by way of UTC" {
  with_server(() => {
    set_clock("2027-03-01T10:00:00Z")
    expect refusal(put_time_zone("UTC")) == "409 not_set_up"
    set_up(365, time_zone: "Pacific/Honolulu")
    set_clock("2027-03-01T12:00:00Z")
    (rex, shelter) = (new_animal(), staff().get("/shelter"))
    expect refusal(put_time_zone("Pacific/Auckland")) == "409 zones_too_far_apart"
    expect put_time_zone("Mars/Olympus").status() == 400
    for outsider in [vet(), new_adopter("ann")] {
      expect refusal(outsider.put("/shelter/time-zone", `{"time_zone":"UTC"}`)) == "403 wrong_role"
    }

    expect refusal(put_settings(365)) == "409 animals_in_care"
    expect staff().get("/shelter").body == shelter.body and release_on(rex) == "2028-03-01"

    change_zone("UTC")
    change_zone("Pacific/Auckland")
    expect release_on(rex) == "2028-03-03"
    expect reclaim(rex).status() == 200
    change_zone("Pacific/Honolulu")
    change_zone("Pacific/Auckland")
  })
}

test "two zones may be exactly 20 hours apart, by their clocks at that moment" {
  with_server(() => {
    set_up(3, time_zone: "Pacific/Honolulu")
    _ = new_animal()
    expect refusal(put_time_zone("Australia/Adelaide")) == "409 zones_too_far_apart"  // 20.5 hours
    expect refusal(put_time_zone("Australia/Sydney")) == "409 zones_too_far_apart"
    set_clock("2027-04-03T16:00:00Z")  // Sydney's summer time ends.
    change_zone("Australia/Sydney")
    expect refusal(put_time_zone("Pacific/Pago_Pago")) == "409 zones_too_far_apart"
    change_zone("Pacific/Honolulu")
  })
}

test "PUT /shelter takes another time zone only while no animal is in care" {
  with_server(() => {
    set_up(3)
    rex = new_animal()
    refused = put_settings(3, time_zone: "Asia/Tokyo")
    expect refusal(refused) == "409 animals_in_care"
    expect refused.text_at("message").contains("PUT /shelter/time-zone")
    expect reclaim(rex).status() == 200
    set_up(3, time_zone: "Asia/Tokyo")
  })
}

test "of changes of zone and an arrival at the same time, each takes effect once" {
  with_server(() => {
    set_up(3)
    rex = new_animal()
    replies = simulate(only: [], () => tasks.map_index(3, i => {
      if i == 0 { arrive_with_key("mia") } else { put_time_zone("America/Chicago") }
    }))

    expect replies.map(reply => reply.status()) == [201, 200, 200]
    expect release_on(rex) == "2027-03-06"
    expect release_on("/animals/{replies[0].text_at("id")}")[..] is "2027-03-05" | "2027-03-06"
  })
}
