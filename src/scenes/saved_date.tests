// The settings were saved on a date that's now after today.
import server/scenarios { kill, start }
import ../scenes {
  animal_with_adopter, change_zone, hand_over, id_of, join, make_offer, new_adopter, new_animal,
  no_show, put_settings, put_time_zone, reclaim, refusal, release_on, set_clock, set_up, staff, vet,
  with_server,
}

with scenarios

// Staff save a hold of 1 day.
fn save(closed: [Str] = [], time_zone: Str = "UTC") { set_up(1, closed, time_zone) }

// ## A clock that went back

test "once a fast clock is put right, nobody adopts until the settings are saved again" {
  with_server(() => {
    save()
    set_clock("2028-03-01T10:00:00Z")
    save(["saturday", "sunday"])
    set_clock("2027-03-05T10:00:00Z")
    (rex, ann) = animal_with_adopter()

    set_clock("2027-03-08T09:00:00Z")
    if each(false, true) {
      kill()
      start([])
    }

    for refused in [hand_over(rex, id_of(ann)), make_offer(rex, id_of(ann), 1)] {
      expect refused.status() == 409 and refused.text_at("error") == "clock_went_back"
      advice = ["check the clock", "save the settings again", "close any past dates"]
      expect advice.all(words => refused.text_at("message").contains(words))
    }

    expect refusal(hand_over(rex, id_of(new_adopter("bo")))) == "409 not_first_in_queue"
    expect staff().get(rex).json_at("adoptable") == "true"
    expect staff().get("/pickups").text_at("pickups.0.step") == "to_offer"

    save(["saturday", "sunday"])
    for date in ["2027-03-06", "2027-03-07"] {
      expect staff().put("/shelter/days/{date}", `{"open":false}`).status() == 204
    }

    expect release_on(rex) == "2027-03-09"
    expect refusal(hand_over(rex, id_of(ann))) == "409 stray_hold"
    set_clock("2027-03-09T00:00:00Z")
    expect hand_over(rex, id_of(ann)).status() == 200
  })
}

test "a no-show waits until the saved date is two days off, but a hold or a reclaim doesn't" {
  with_server(() => {
    save()
    (rex, mia, ann) = (new_animal(), new_animal(), new_adopter("ann"))
    expect [join(ann, rex), join(ann, mia)] == [1, 1]
    set_clock("2027-03-03T10:00:00Z")
    expect make_offer(rex, id_of(ann), 1).text_at("collect_by") == "2027-03-04"
    set_clock("2027-03-11T10:00:00Z")
    save(["saturday", "sunday"])

    set_clock("2027-03-08T23:59:00Z")
    refused = no_show(rex, id_of(ann))
    expect refused.status() == 409 and refused.text_at("error") == "clock_went_back"
    expect refusal(make_offer(rex, id_of(ann), 1)) == "409 already_offered"
    expect vet().post("{mia}/medical-holds", `{"reason":"limping"}`).status() == 201
    expect reclaim(mia).status() == 200

    set_clock("2027-03-09T00:00:00Z")
    expect no_show(rex, id_of(ann)).status() == 200
  })
}

test "saving again mends a shelter that was set up while the clock was fast" {
  with_server(() => {
    set_clock("2028-03-01T10:00:00Z")
    save(["saturday", "sunday"])
    set_clock("2027-03-05T10:00:00Z")
    (rex, _) = animal_with_adopter()
    expect release_on(rex) == "2028-03-03"
    save(["saturday", "sunday"])
    expect release_on(rex) == "2027-03-09"
  })
}

test "saving compares the saved date with today in the zone that it sends" {
  (time_zone, arrived, due) = each(("Asia/Tokyo", "03-03", "03-07"), ("UTC", "03-02", "03-04"))
  with_server(() => {
    set_clock("2027-03-05T10:00:00Z")
    save()
    set_clock("2027-03-02T23:00:00Z")
    save([], time_zone)
    rex = new_animal()
    expect staff().get(rex).text_at("arrived_on") == "2027-{arrived}"
    expect release_on(rex) == "2027-{due}"
  })
}

test "places, medical holds and the zone can change while the clock is behind the saved date" {
  with_server(() => {
    set_clock("2027-03-01T10:00:00Z")
    save()
    (rex, ann) = animal_with_adopter()
    set_clock("2027-03-03T10:00:00Z")
    expect make_offer(rex, id_of(ann), 1).status() == 201
    set_clock("2027-03-11T10:00:00Z")
    save()

    set_clock("2027-03-04T10:00:00Z")
    expect ann.delete("{rex}/place").status() == 204
    expect staff().get("{rex}/offers").text_at("offers.0.outcome") == "left_queue"
    expect join(ann, rex) == 1
    hold = vet().post("{rex}/medical-holds", `{"reason":"limping"}`)
    expect hold.status() == 201
    expect vet().delete("{rex}/medical-holds/{hold.text_at("id")}").status() == 204
    change_zone("America/Chicago")
    expect refusal(hand_over(rex, id_of(ann))) == "409 clock_went_back"
    save([], "America/Chicago")
    expect hand_over(rex, id_of(ann)).status() == 200
  })
}

// ## A time zone that turned today back

test "saving again doesn't make the day of setting up count" {
  with_server(() => {
    set_clock("2027-03-02T01:00:00Z")
    save()
    if each(false, true) { save([], "America/Chicago") } else { change_zone("America/Chicago") }
    (rex, ann) = animal_with_adopter()
    expect release_on(rex) == "2027-03-04"
    save([], "America/Chicago")
    expect release_on(rex) == "2027-03-04"
    save(["sunday"], "America/Chicago")
    expect release_on(rex) == "2027-03-04"

    set_clock("2027-03-04T05:59:00Z")
    expect refusal(hand_over(rex, id_of(ann))) == "409 stray_hold"
    set_clock("2027-03-04T06:00:00Z")
    expect hand_over(rex, id_of(ann)).status() == 200
  })
}

test "saving again leaves the saved date closed, but staff may open it by date" {
  with_server(() => {
    save(["tuesday"])
    set_clock("2027-06-01T01:00:00Z")
    save()
    change_zone("America/Chicago")
    (rex, _) = animal_with_adopter()
    expect release_on(rex) == "2027-06-03"
    for _ in 0..2 {
      save([], "America/Chicago")
      kill()
      start([])
      expect release_on(rex) == "2027-06-03"
    }

    expect staff().get("/shelter").json_at("days") == "[]"
    expect staff().put("/shelter/days/2027-06-01", `{"open":true}`).status() == 204
    expect release_on(rex) == "2027-06-02"
  })
}

test "saving still closes the saved date, if it closes that weekday" {
  with_server(() => {
    save()
    set_clock("2027-06-01T01:00:00Z")
    save(["sunday"])
    change_zone("America/Chicago")
    (rex, _) = animal_with_adopter()
    expect release_on(rex) == "2027-06-02"
    save(["tuesday"], "America/Chicago")
    expect release_on(rex) == "2027-06-03"
    save([], "America/Chicago")
    expect release_on(rex) == "2027-06-03"
  })
}

test "zones that turn today back by two days don't stop a handover" {
  with_server(() => {
    set_clock("2027-03-01T10:00:00Z")
    save([], "Pacific/Kiritimati")
    (rex, ann) = animal_with_adopter()
    set_clock("2027-03-15T10:30:00Z")
    expect put_settings(1, ["sunday"], "Pacific/Kiritimati").text_at("today") == "2027-03-16"
    change_zone("UTC")
    expect put_time_zone("Pacific/Pago_Pago").text_at("today") == "2027-03-14"
    expect hand_over(rex, id_of(ann)).status() == 200
  })
}
