// Scenes in which the settings were saved on a date that's now after today, or were saved too late.
import server/scenarios { kill, start }
import ./main
import ./scenes {
  hand_over, id_of, join, make_offer, new_adopter, new_animal, no_show, put_time_zone, put_settings,
  reclaim, refusal, release_on, set_clock, staff, vet,
}

with scenarios

fn with_server(scene: fn()) {
  scenarios.run(main.main, settings: scenes.server_settings(), scene)
}

// Staff save a hold of 1 day.
fn save(closed: [Str] = [], time_zone: Str = "UTC") { scenes.set_up(1, closed, time_zone) }

// Returns an animal that has just arrived, and the id of the adopter who is waiting for it.
fn rex_and_ann() -> (Text, Text) {
  (rex, ann) = (new_animal(), new_adopter("ann"))
  expect join(ann, rex) == 1
  (rex, id_of(ann))
}

// ## A clock that went back

test "once a fast clock is put right, nobody adopts until the settings are saved again" {
  with_server(() => {
    save()
    set_clock("2028-03-01T10:00:00Z")
    save(["saturday", "sunday"])
    set_clock("2027-03-05T10:00:00Z")
    (rex, ann) = rex_and_ann()

    set_clock("2027-03-08T09:00:00Z")
    if each(false, true) {
      kill()
      start([])
    }

    for refused in [hand_over(rex, ann), make_offer(rex, ann, 1)] {
      expect refused.status() == 409 and refused.text_at("error") == "clock_went_back"
      advice = ["check the clock", "save the settings again", "close any past dates"]
      expect advice.all(words => refused.text_at("message").contains(words))
    }

    expect refusal(hand_over(rex, id_of(new_adopter("bo")))) == "409 not_first_in_queue"
    expect staff().get(rex).json_at("adoptable") == "true"
    expect staff().get("/pickups").text_at("pickups.0.step") == "to_offer"

    save(["saturday", "sunday"])
    for date in ["2027-03-06", "2027-03-07"] {
      expect staff().put("/shelter/days/{date}", `{"open":false}`).status() == 204
    }

    expect release_on(rex) == "2027-03-09"
    expect refusal(hand_over(rex, ann)) == "409 stray_hold"
    set_clock("2027-03-09T00:00:00Z")
    expect hand_over(rex, ann).status() == 200
  })
}

test "a no-show waits until the saved date is two days off, but a hold or a reclaim doesn't" {
  with_server(() => {
    save()
    (rex, mia, ann) = (new_animal(), new_animal(), new_adopter("ann"))
    expect [join(ann, rex), join(ann, mia)] == [1, 1]
    set_clock("2027-03-03T10:00:00Z")
    expect make_offer(rex, id_of(ann), 1).text_at("collect_by") == "2027-03-04"
    set_clock("2027-03-11T10:00:00Z")
    save(["saturday", "sunday"])

    set_clock("2027-03-08T23:59:00Z")
    refused = no_show(rex, id_of(ann))
    expect refused.status() == 409 and refused.text_at("error") == "clock_went_back"
    expect refusal(make_offer(rex, id_of(ann), 1)) == "409 already_offered"
    expect vet().post("{mia}/medical-holds", `{"reason":"limping"}`).status() == 201
    expect reclaim(mia).status() == 200

    set_clock("2027-03-09T00:00:00Z")
    expect no_show(rex, id_of(ann)).status() == 200
  })
}

test "saving again mends a shelter that was set up while the clock was fast" {
  with_server(() => {
    set_clock("2028-03-01T10:00:00Z")
    save(["saturday", "sunday"])
    set_clock("2027-03-05T10:00:00Z")
    (rex, _) = rex_and_ann()
    expect release_on(rex) == "2028-03-03"
    save(["saturday", "sunday"])
    expect release_on(rex) == "2027-03-09"
  })
}

test "saving compares the saved date with today in the zone that it sends" {
  (time_zone, arrived, due) = each(("Asia/Tokyo", "03-03", "03-07"), ("UTC", "03-02", "03-04"))
  with_server(() => {
    set_clock("2027-03-05T10:00:00Z")
    save()
    set_clock("2027-03-02T23:00:00Z")
    save([], time_zone)
    rex = new_animal()
    expect staff().get(rex).text_at("arrived_on") == "2027-{arrived}"
    expect release_on(rex) == "2027-{due}"
  })
}

test "places, medical holds and the zone can change while the clock is behind the saved date" {
  with_server(() => {
    set_clock("2027-03-01T10:00:00Z")
    save()
    (rex, ann) = (new_animal(), new_adopter("ann"))
    expect join(ann, rex) == 1
    set_clock("2027-03-03T10:00:00Z")
    expect make_offer(rex, id_of(ann), 1).status() == 201
    set_clock("2027-03-11T10:00:00Z")
    save()

    set_clock("2027-03-04T10:00:00Z")
    expect ann.delete("{rex}/place").status() == 204
    expect staff().get("{rex}/offers").text_at("offers.0.outcome") == "left_queue"
    expect join(ann, rex) == 1
    hold = vet().post("{rex}/medical-holds", `{"reason":"limping"}`)
    expect hold.status() == 201
    expect vet().delete("{rex}/medical-holds/{hold.text_at("id")}").status() == 204
    move_to("America/Chicago")
    expect refusal(hand_over(rex, id_of(ann))) == "409 clock_went_back"
    save([], "America/Chicago")
    expect hand_over(rex, id_of(ann)).status() == 200
  })
}

// ## A time zone that turned today back

fn move_to(time_zone: Str) { expect put_time_zone(time_zone).status() == 200 }

test "saving again doesn't make the day of setting up count" {
  with_server(() => {
    set_clock("2027-03-02T01:00:00Z")
    save()
    if each(false, true) { save([], "America/Chicago") } else { move_to("America/Chicago") }
    (rex, ann) = rex_and_ann()
    expect release_on(rex) == "2027-03-04"
    save([], "America/Chicago")
    expect release_on(rex) == "2027-03-04"
    save(["sunday"], "America/Chicago")
    expect release_on(rex) == "2027-03-04"

    set_clock("2027-03-04T05:59:00Z")
    expect refusal(hand_over(rex, ann)) == "409 stray_hold"
    set_clock("2027-03-04T06:00:00Z")
    expect hand_over(rex, ann).status() == 200
  })
}

test "saving again leaves the saved date closed, but staff may open it by date" {
  with_server(() => {
    save(["tuesday"])
    set_clock("2027-06-01T01:00:00Z")
    save()
    move_to("America/Chicago")
    (rex, _) = rex_and_ann()
    expect release_on(rex) == "2027-06-03"
    for _ in 0..2 {
      save([], "America/Chicago")
      kill()
      start([])
      expect release_on(rex) == "2027-06-03"
    }

    expect staff().get("/shelter").json_at("days") == "[]"
    expect staff().put("/shelter/days/2027-06-01", `{"open":true}`).status() == 204
    expect release_on(rex) == "2027-06-02"
  })
}

test "saving still closes the saved date, if it closes that weekday" {
  with_server(() => {
    save()
    set_clock("2027-06-01T01:00:00Z")
    save(["sunday"])
    move_to("America/Chicago")
    (rex, _) = rex_and_ann()
    expect release_on(rex) == "2027-06-02"
    save(["tuesday"], "America/Chicago")
    expect release_on(rex) == "2027-06-03"
    save([], "America/Chicago")
    expect release_on(rex) == "2027-06-03"
  })
}

test "zones that turn today back by two days don't stop a handover" {
  with_server(() => {
    set_clock("2027-03-01T10:00:00Z")
    save([], "Pacific/Kiritimati")
    (rex, ann) = rex_and_ann()
    set_clock("2027-03-15T10:30:00Z")
    expect put_settings(1, ["sunday"], "Pacific/Kiritimati").text_at("today") == "2027-03-16"
    move_to("UTC")
    expect put_time_zone("Pacific/Pago_Pago").text_at("today") == "2027-03-14"
    expect hand_over(rex, ann).status() == 200
  })
}

// ## Weekdays that were left out

test "a weekend that was left out counts until staff close its dates" {
  with_server(() => {
    scenes.set_up(2)
    set_clock("2027-03-05T10:00:00Z")
    (rex, ann) = rex_and_ann()
    set_clock("2027-03-08T09:00:00Z")
    scenes.set_up(2, closed: ["saturday", "sunday"])
    expect release_on(rex) == "2027-03-08"

    for date in ["2027-03-06", "2027-03-07"] {
      expect staff().put("/shelter/days/{date}", `{"open":false}`).status() == 204
    }

    expect release_on(rex) == "2027-03-10"
    expect refusal(hand_over(rex, ann)) == "409 stray_hold"
  })
}
