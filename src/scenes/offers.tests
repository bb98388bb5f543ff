// Offers, on the real server. Times are in UTC, and dates in 2027.
import tasks
import server/scenarios { TestClient, kill, start }
import ../scenes {
  animal_with_adopter, hand_over, id_of, join, make_offer, new_adopter, new_animal, no_show,
  place_medical_hold, put_time_zone, reclaim, refusal, release_on, set_clock, set_up, staff, vet,
  with_server,
}

with scenarios

// The shelter is set up on Monday 03-01. Rex is due on the 5th, and Ann and then Bo wait for him.
fn with_queue(scene: fn(Str, TestClient, TestClient)) {
  with_server(() => {
    go_to("03-01T10:00")
    set_up(3, closed: ["sunday"])
    (rex, ann, bo) = (new_animal(), new_adopter("ann"), new_adopter("bo"))
    expect [join(ann, rex), join(bo, rex)] == [1, 2]
    scene(rex, ann, bo)
  })
}

// Ann then has the usual offer, which is made on Friday 03-05 for 2 days.
fn with_offer(scene: fn(Str, TestClient, TestClient)) {
  with_queue((rex, ann, bo) => {
    go_to("03-05T10:00")
    expect make_offer(rex, id_of(ann), 2).status() == 201
    scene(rex, ann, bo)
  })
}

// The shelter has a hold of 1 day and never closes. Rex is due on 03-03, and Ann waits for him.
fn with_short_hold(scene: fn(Str, TestClient)) {
  with_server(() => {
    go_to("03-01T10:00")
    set_up(1)
    (rex, ann) = animal_with_adopter()
    scene(rex, ann)
  })
}

fn go_to(time: Str) { set_clock("2027-{time}:00Z") }

fn set_day(date: Str, is_open: Bool) {
  expect staff().put("/shelter/days/2027-{date}", "\{\"open\":{is_open}}").status() == 204
}

// Some fields of a reply, without quotes or years.
fn summary(reply: scenarios.Reply, prefix: Str, fields: [Str]) -> Text {
  values = fields.map(field => reply.json_at("{prefix}{field}"))
  values.join(" ").replace("2027-", "").replace(`"`, "")
}

// Each is in the form "ann open 03-08".
fn offers(animal: Str) -> List<Text> {
  shown = staff().get("{animal}/offers")
  List.filled_by(shown.int_at("offers.size"), at => summary(shown, "offers.{at}.", [
    "adopter.name", "outcome", "collect_by",
  ]))
}

// It's in the form "waiting 1 03-08", and has to be the same in the adopter's list.
fn place(adopter: TestClient, animal: Str) -> Text {
  shown = adopter.get("{animal}/place")
  expect adopter.get("/me/places").json_at("places.0") == shown.body
  summary(shown, "", ["status", "place", "collect_by"])
}

// ## Making an offer

test "staff make an offer to the first adopter, once the hold is over" {
  with_queue((rex, ann, bo) => {
    go_to("03-04T10:00")
    expect refusal(make_offer(rex, id_of(ann), 2)) == "409 stray_hold"

    go_to("03-05T10:00")
    expect refusal(make_offer(rex, id_of(bo), 2)) == "409 not_first_in_queue"
    for days in [0, 31] { expect make_offer(rex, id_of(ann), days).status() == 400 }

    expect offers(rex).is_empty()
    made = make_offer(rex, id_of(ann), 2)
    expect made.status() == 201
    expect made.json_at("adopter") == staff().get("{rex}/queue").json_at("queue.0")
    expect made.int_at("days") == 2 and made.text_at("offered_on") == "2027-03-05"
    expect made.text_at("offered_by") == "staff:sam" and made.text_at("outcome") == "open"
    expect made.text_at("collect_by") == "2027-03-08"
    expect staff().get("{rex}/offers").json_at("offers.0") == made.body

    expect refusal(make_offer(rex, id_of(ann), 2)) == "409 already_offered"
    expect refusal(make_offer(rex, id_of(bo), 2)) == "409 not_first_in_queue"
  })
}

test "an offer without a shelter or an animal is refused as a handover is" {
  with_server(() => {
    expect refusal(make_offer("/animals/x", "ann", 1)) == "409 not_set_up"
    expect staff().get("/animals/x/offers").status() == 404 and pickups().is_empty()
    expect staff().delete("/animals/x/queue/ann").status() == 404
    set_up(3)
    expect make_offer("/animals/x", "ann", 1).status() == 404
    expect no_show("/animals/x", "ann").status() == 404
  })
}

test "of two offers at the same time, exactly one is recorded" {
  with_queue((rex, ann, _) => {
    go_to("03-05T10:00")
    id = id_of(ann)
    statuses = simulate(only: [], () => tasks.map_index(2, _ => make_offer(rex, id, 2).status()))
    expect statuses.sorted() == [201, 409] and offers(rex) == ["ann open 03-08"]
  })
}

// ## The deadline

test "the deadline follows the calendar, but is never earlier than the date first given" {
  with_offer((rex, ann, _) => {
    set_day("03-07", is_open: true)
    expect offers(rex) == ["ann open 03-08"]
    expect staff().delete("/shelter/days/2027-03-07").status() == 204

    go_to("03-09T09:00")
    set_day("03-08", is_open: false)
    expect offers(rex) == ["ann open 03-09"] and place(ann, rex) == "waiting 1 03-09"
    expect refusal(no_show(rex, id_of(ann))) == "409 not_overdue"

    go_to("03-10T09:00")
    expect no_show(rex, id_of(ann)).text_at("collect_by") == "2027-03-09"
    set_day("03-06", is_open: false)
    expect offers(rex) == ["ann no_show 03-09"]
  })
}

test "days before the release don't count, even if it moves after the offer" {
  with_offer((rex, _, _) => {
    for date in ["03-02", "03-03"] { set_day(date, is_open: false) }

    expect staff().get(rex).text_at("release_on") == "2027-03-07"
    expect offers(rex) == ["ann open 03-09"]
  })
}

test "undoing a closure brings the deadline back to the date first given" {
  with_short_hold((rex, ann) => {
    go_to("03-04T10:00")
    expect make_offer(rex, id_of(ann), 1).text_at("collect_by") == "2027-03-05"
    set_day("03-05", is_open: false)
    expect place(ann, rex) == "waiting 1 03-06"
    expect staff().delete("/shelter/days/2027-03-05").status() == 204
    expect place(ann, rex) == "waiting 1 03-05"

    go_to("03-05T23:59")
    expect refusal(no_show(rex, id_of(ann))) == "409 not_overdue"
    go_to("03-06T00:00")
    expect no_show(rex, id_of(ann)).status() == 200
  })
}

test "a new offer starts afresh, and may run out before a cancelled one would have" {
  with_short_hold((rex, ann) => {
    go_to("03-03T10:00")
    expect make_offer(rex, id_of(ann), 30).text_at("collect_by") == "2027-04-02"
    expect vet().delete(place_medical_hold(vet(), rex)).status() == 204
    expect make_offer(rex, id_of(ann), 1).text_at("collect_by") == "2027-03-04"

    go_to("03-05T00:00")
    expect no_show(rex, id_of(ann)).status() == 200
    expect offers(rex) == ["ann cancelled 04-02", "ann no_show 03-04"]
  })
}

// ## How an offer ends

test "a late adopter may still collect, and nobody else may" {
  with_offer((rex, ann, bo) => {
    go_to("03-12T10:00")
    set_day("03-08", is_open: false)
    expect offers(rex) == ["ann open 03-09"]
    expect refusal(hand_over(rex, id_of(bo))) == "409 not_first_in_queue"
    expect hand_over(rex, id_of(ann)).status() == 200
    expect offers(rex) == ["ann collected 03-08"] and place(ann, rex) == "adopted_by_you null null"
    expect refusal(make_offer(rex, id_of(ann), 2)) == "409 adopted"
    expect refusal(no_show(rex, id_of(ann))) == "409 adopted"
  })
}

test "a medical hold, a new hold length and a new time zone each cancel an offer for good" {
  with_offer((rex, ann, _) => {
    go_to("03-06T10:00")
    hold = place_medical_hold(vet(), rex)
    expect refusal(make_offer(rex, id_of(ann), 2)) == "409 medical_hold"
    go_to("03-10T12:00")
    expect vet().delete(hold).status() == 204
    expect offers(rex) == ["ann cancelled 03-08"]
    expect place(ann, rex) == "waiting 1 null"
    expect refusal(no_show(rex, id_of(ann))) == "409 no_offer"

    expect make_offer(rex, id_of(ann), 2).text_at("collect_by") == "2027-03-12"
    set_up(3, closed: ["thursday", "sunday"])
    expect put_time_zone("UTC").status() == 200
    expect offers(rex)[1] == "ann open 03-13"
    for hold_days in [4, 3] {
      set_up(hold_days, closed: ["thursday", "sunday"])
      expect offers(rex)[1] == "ann cancelled 03-12" and place(ann, rex) == "waiting 1 null"
    }

    expect make_offer(rex, id_of(ann), 2).status() == 201
    expect put_time_zone("America/Chicago").status() == 200
    cancelled = offers(rex)
    expect cancelled == ["ann cancelled 03-08", "ann cancelled 03-12", "ann cancelled 03-13"]
    expect hand_over(rex, id_of(ann)).status() == 200
    expect offers(rex) == cancelled
  })
}

test "the same time zone leaves an offer open, but another name for it cancels one" {
  with_short_hold((rex, ann) => {
    go_to("03-03T10:00")
    expect make_offer(rex, id_of(ann), 1).status() == 201
    expect put_time_zone("UTC").status() == 200
    expect offers(rex) == ["ann open 03-04"] and release_on(rex) == "2027-03-03"

    expect put_time_zone("Etc/UTC").status() == 200
    expect offers(rex) == ["ann cancelled 03-04"] and release_on(rex) == "2027-03-04"
    expect refusal(hand_over(rex, id_of(ann))) == "409 stray_hold"
  })
}

test "giving up a place ends an offer, and a reclaim cancels one" {
  with_offer((rex, ann, bo) => {
    expect ann.delete("{rex}/place").status() == 204
    expect join(ann, rex) == 2
    expect offers(rex) == ["ann left_queue 03-08"] and place(ann, rex) == "waiting 2 null"

    expect make_offer(rex, id_of(bo), 2).status() == 201
    expect reclaim(rex).status() == 200
    expect offers(rex) == ["ann left_queue 03-08", "bo cancelled 03-08"]
    expect place(bo, rex) == "reclaimed null null"
  })
}

test "taking an adopter off the queue ends just their own offer, and only if it's open" {
  is_cancelled = each(false, true)
  with_offer((rex, ann, bo) => {
    expect staff().delete("{rex}/queue/{id_of(bo)}").status() == 204
    expect offers(rex) == ["ann open 03-08"]
    if is_cancelled { set_up(2, closed: ["sunday"]) }
    expect staff().delete("{rex}/queue/{id_of(ann)}").status() == 204
    expect offers(rex)
      == [if is_cancelled { "ann cancelled 03-08" } else { "ann left_queue 03-08" }]
  })
}

// ## What an adopter sees

test "a place shows its own deadline, and nobody else's" {
  with_queue((rex, ann, bo) => {
    go_to("03-05T10:00")
    before = bo.get("{rex}/place")
    expect make_offer(rex, id_of(ann), 2).status() == 201
    expect place(ann, rex) == "waiting 1 03-08" and place(bo, rex) == "waiting 2 null"
    expect ann.put("{rex}/place", "").text_at("collect_by") == "2027-03-08"
    expect bo.get("{rex}/place").body == before.body
      and bo.put("{rex}/place", "").body == before.body
  })
}

// ## No-shows

test "a no-show takes an overdue adopter off the queue, and stays on record" {
  with_offer((rex, ann, bo) => {
    go_to("03-08T23:59")
    expect refusal(no_show(rex, id_of(ann))) == "409 not_overdue"
    go_to("03-09T00:00")
    expect refusal(no_show(rex, id_of(bo))) == "409 no_offer"
    missed = no_show(rex, id_of(ann))
    expect missed.status() == 200 and missed.body == staff().get("{rex}/offers").json_at("offers.0")
    expect refusal(no_show(rex, id_of(ann))) == "409 no_offer"
    expect place(ann, rex) == "no_show null null" and place(bo, rex) == "waiting 1 null"

    expect join(ann, rex) == 2 and place(ann, rex) == "waiting 2 null"
    expect make_offer(rex, id_of(bo), 1).text_at("collect_by") == "2027-03-10"
    expect hand_over(rex, id_of(bo)).status() == 200
    expect offers(rex) == ["ann no_show 03-08", "bo collected 03-10"]

    kill()
    start([])
    expect put_time_zone("America/Chicago").status() == 200
    expect offers(rex) == ["ann no_show 03-08", "bo collected 03-10"]
    expect place(ann, rex) == "adopted_by_another null null"
  })
}

test "a place shows a no-show even after the animal has left" {
  is_adopted = each(false, true)
  with_offer((rex, ann, bo) => {
    go_to("03-09T10:00")
    expect no_show(rex, id_of(ann)).status() == 200
    expect refusal(ann.delete("{rex}/place")) == "404 not_in_queue"
    expect (if is_adopted { hand_over(rex, id_of(bo)) } else { reclaim(rex) }).status() == 200

    left = if is_adopted { "409 adopted" } else { "409 reclaimed" }
    expect refusal(no_show(rex, id_of(bo))) == left and refusal(ann.put("{rex}/place", "")) == left
    expect place(ann, rex) == "no_show null null"
  })
}

test "a no-show doesn't come back when the adopter joins again and then leaves" {
  with_offer((rex, ann, _) => {
    go_to("03-09T10:00")
    expect no_show(rex, id_of(ann)).status() == 200
    expect join(ann, rex) == 2 and ann.delete("{rex}/place").status() == 204
    expect refusal(ann.get("{rex}/place")) == "404 not_in_queue"
    expect ann.get("/me/places").int_at("places.size") == 0
  })
}

test "an offer is made and runs out by the shelter's date, even after the clocks change" {
  with_queue((rex, ann, _) => {
    expect put_time_zone("America/Chicago").status() == 200
    go_to("03-13T05:59")  // It's still Friday there. The clocks go forward on Sunday.
    expect make_offer(rex, id_of(ann), 2).text_at("offered_on") == "2027-03-12"
    go_to("03-16T04:59")
    expect refusal(no_show(rex, id_of(ann))) == "409 not_overdue"
    go_to("03-16T05:00")
    expect no_show(rex, id_of(ann)).text_at("collect_by") == "2027-03-15"
  })
}

test "of a no-show and a late handover at the same time, exactly one is recorded" {
  with_offer((rex, ann, _) => {
    go_to("03-09T10:00")
    id = id_of(ann)
    statuses = simulate(only: [], () => tasks.map_index(2, i => {
      (if i == 0 { no_show(rex, id) } else { hand_over(rex, id) }).status()
    }))

    expect statuses.sorted() == [200, 409]
    expect offers(rex)
      == [if statuses[0] == 200 { "ann no_show 03-08" } else { "ann collected 03-08" }]
  })
}

// ## The desk's list

// Each is in the form "ann offered 03-08".
fn pickups() -> List<Text> {
  shown = staff().get("/pickups")
  List.filled_by(shown.int_at("pickups.size"), at => summary(shown, "pickups.{at}.", [
    "adopter.name", "step", "collect_by",
  ]))
}

test "the desk sees who is next for an animal, and what to do about it" {
  with_queue((rex, ann, _) => {
    go_to("03-04T23:59")
    expect pickups().is_empty()
    go_to("03-05T10:00")
    expect pickups() == ["ann to_offer null"]
    shown = staff().get("/pickups")
    expect listed(shown) == [rex] and shown.text_at("pickups.0.description") == "a dog"
    expect shown.json_at("pickups.0.adopter") == staff().get("{rex}/queue").json_at("queue.0")

    expect make_offer(rex, id_of(ann), 2).status() == 201
    go_to("03-08T23:59")
    expect pickups() == ["ann offered 03-08"]
    go_to("03-09T00:00")
    expect pickups() == ["ann overdue 03-08"]
    expect no_show(rex, id_of(ann)).status() == 200
    expect pickups() == ["bo to_offer null"]
    expect reclaim(rex).status() == 200
    expect pickups().is_empty()
  })
}

test "an animal whose hold is lengthened leaves the list, and comes back with its offer" {
  with_offer((_, _, _) => {
    for date in ["03-02", "03-03"] { set_day(date, is_open: false) }

    go_to("03-06T10:00")
    expect pickups().is_empty()
    go_to("03-07T10:00")
    expect pickups() == ["ann offered 03-09"]
    set_up(2, closed: ["sunday"])
    expect pickups() == ["ann to_offer null"]
  })
}

// The paths of a page's animals.
fn listed(page: scenarios.Reply) -> List<Text> {
  List.filled_by(
    page.int_at("pickups.size"),
    at => "/animals/{page.text_at("pickups.{at}.animal")}",
  )
}

test "a page of pickups is full, however many animals it passes over" {
  with_queue((rex, _, bo) => {
    more = List.filled_by(4, _ => new_animal())
    for animal in more[1..] { expect join(bo, animal) == 1 }

    _ = (place_medical_hold(vet(), more[2]), new_animal())
    go_to("03-05T10:00")
    first = staff().get("/pickups?limit=2")
    second = staff().get("/pickups?limit=2&from={first.text_at("next")}")
    expect listed(first) == [rex, more[1]] and listed(second) == [more[3]]
    expect second.json_at("next") == "null"
    expect staff().get("/pickups?limit=3").json_at("next") == "null"
    for limit in [0, 201] { expect staff().get("/pickups?limit={limit}").status() == 400 }
  })
}

test "a page of pickups is full, even with the longest descriptions" {
  run_as_written()
  with_queue((_, ann, _) => {
    for _ in 0..200 { expect join(ann, new_animal("🐕".repeat(2_000))) == 1 }

    go_to("03-05T10:00")
    first = staff().get("/pickups?limit=200")
    expect first.int_at("pickups.size") == 200
    expect staff().get("/pickups?from={first.text_at("next")}").int_at("pickups.size") == 1
  })
}
