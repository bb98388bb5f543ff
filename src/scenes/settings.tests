// The hold length and the calendar, and what a change to them does to a hold.
import server/scenarios
import ../scenes {
  animal_with_adopter, hand_over, id_of, new_adopter, new_animal, put_settings, refusal, release_on,
  set_clock, set_up, staff, with_server,
}

with scenarios

test "staff enter the hold length and calendar, and everyone can read them" {
  with_server(() => {
    ann = new_adopter("ann")
    expect refusal(ann.get("/shelter")) == "409 not_set_up"
    set_up(5, closed: ["sunday", "monday", "sunday"], time_zone: "Pacific/Honolulu")
    expect staff().put("/shelter/days/2027-12-25", `{"open":false}`).status() == 204
    expect staff().put("/shelter/days/2027-03-07", `{"open":true}`).status() == 204
    expect staff().put("/shelter/days/2027-04-01", `{"open":false}`).status() == 204
    expect staff().delete("/shelter/days/2027-04-01").status() == 204

    shown = ann.get("/shelter")
    expect shown.int_at("hold_days") == 5
    expect shown.text_at("today") == "2027-02-28"
    expect shown.json_at("closed_weekdays") == `["monday","sunday"]`
    expect shown.json_at("days")
      == `[{"date":"2027-03-07","open":true},{"date":"2027-12-25","open":false}]`
  })
}

test "settings that make no sense are refused" {
  with_server(() => {
    week = ["monday", "tuesday", "wednesday", "thursday", "friday", "saturday", "sunday"]
    expect put_settings(0).status() == 400
    expect put_settings(366).status() == 400
    expect put_settings(3, closed: week).status() == 400
    expect put_settings(3, closed: ["someday"]).status() == 400
    expect put_settings(3, time_zone: "Mars/Olympus").status() == 400

    set_up(3)
    expect staff().put("/shelter/days/2027-02-30", `{"open":false}`).status() == 404
    expect refusal(staff().put("/shelter/days/2027-02-27", `{"open":true}`)) == "409 day_has_begun"
  })
}

test "a closure lengthens a hold, and a new week doesn't count the days that were closed" {
  with_server(() => {
    set_up(3, closed: ["wednesday"])
    rex = new_animal()
    expect release_on(rex) == "2027-03-06"

    set_clock("2027-03-04T12:00:00Z")
    set_up(3)
    expect release_on(rex) == "2027-03-06"
    expect staff().put("/shelter/days/2027-03-02", `{"open":false}`).status() == 204
    expect release_on(rex) == "2027-03-07"
  })
}

test "a longer hold applies to the animals that are here, and a shorter one doesn't" {
  with_server(() => {
    set_up(3)
    rex = new_animal()
    set_up(5)
    expect release_on(rex) == "2027-03-07"
    set_up(1)
    expect release_on(rex) == "2027-03-05"
    expect release_on(new_animal()) == "2027-03-03"
  })
}

test "a weekend that was left out counts until staff close its dates" {
  with_server(() => {
    set_up(2)
    set_clock("2027-03-05T10:00:00Z")
    (rex, ann) = animal_with_adopter()
    set_clock("2027-03-08T09:00:00Z")
    set_up(2, closed: ["saturday", "sunday"])
    expect release_on(rex) == "2027-03-08"

    for date in ["2027-03-06", "2027-03-07"] {
      expect staff().put("/shelter/days/{date}", `{"open":false}`).status() == 204
    }

    expect release_on(rex) == "2027-03-10"
    expect refusal(hand_over(rex, id_of(ann))) == "409 stray_hold"
  })
}
