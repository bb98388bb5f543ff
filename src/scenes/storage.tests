// What the server has saved is still there when it starts again.
import tasks
import server/scenarios { kill, power_loss, start }
import ../main
import ../scenes {
  animal_that_is_due, arrive_with_key, change_zone, hand_over, id_of, join, make_offer, new_adopter,
  new_animal, place_medical_hold, reclaim, refusal, release_on, set_clock, set_up, staff, vet,
  with_server,
}

with scenarios

// ## Crashes and disk faults

test "everything outlasts a power failure, and the hold runs on meanwhile" {
  with_server(() => {
    set_up(2, closed: ["tuesday"])
    expect staff().put("/shelter/days/2027-03-04", `{"open":false}`).status() == 204
    (rex, ann, bo) = (new_animal(), new_adopter("ann"), new_adopter("bo"))
    expect [join(bo, rex), join(ann, rex)] == [1, 2]
    hold = place_medical_hold(staff(), rex)

    power_loss()
    set_clock("2027-03-06T09:00:00Z")
    start([])
    expect release_on(rex) == "2027-03-06"
    expect ann.get("/me/places").int_at("places.0.place") == 2
    expect refusal(hand_over(rex, id_of(bo))) == "409 medical_hold"
    expect vet().delete(hold).status() == 204
    expect hand_over(rex, id_of(bo)).status() == 200
  })
}

// This runs many times, with a crash, a power loss, a full disk or a failed sync at each write.
test "whatever fails, a reclaim or a handover that was acknowledged stands" {
  with_server(() => {
    (rex, ann) = animal_that_is_due()
    replies = simulate(() => {
      tasks.map_index(2, i => if i == 0 { reclaim(rex) } else { hand_over(rex, ann) })
    })

    status = staff().get(rex).text_at("status")
    if replies[0].end is :status(200) { expect status == "reclaimed" }
    if replies[1].end is :status(200) { expect status == "adopted" }
  })
}

test "whatever fails, an arrival that's sent again under its key is recorded once" {
  with_server(() => {
    set_up(3)
    first = simulate(() => arrive_with_key("rex"))
    id = arrive_with_key("rex").text_at("id")
    if first.end is :status(201) { expect first.text_at("id") == id }
    expect staff().get("/animals").int_at("animals.size") == 1
  })
}

// ## Data from earlier releases

// The release before zone changes were counted saved this on Wednesday 2027-01-06, in UTC with
// Sundays closed. Rex arrived under a hold of 3 days, and Mia under one of 5, which then went back
// to 3. Tom was reclaimed during a medical hold.
const old_data = embed "../../test/old_data/"

fn with_data(data: [(Str, [u8])], scene: fn()) {
  paths = data.map(((name, _)) => "data/{name}")
  var files = List<(Str, [u8])>()
  for at, (_, bytes) in data { files.push((paths[at], bytes)) }

  scenarios.run(main.main, settings: scenes.server_settings(), files: files, scene)
}

test "data from before zone changes were counted opens as it was" {
  with_data(old_data, () => {
    in_care = staff().get("/animals")
    animals = [0, 1].map(at => "/animals/{in_care.text_at("animals.{at}.id")}")
    expect animals.map(animal => release_on(animal)) == ["2027-01-10", "2027-01-13"]
    change_zone("America/Chicago")
    expect animals.map(animal => release_on(animal)) == ["2027-01-12", "2027-01-14"]

    tom = staff().get("/animals?status=reclaimed").text_at("animals.0.id")
    expect staff().get("/animals/{tom}/departure").json_at("on_medical_hold") == "true"
  })
}

test "data from an earlier release has its saved date" {
  with_data(old_data, () => {
    set_clock("2027-01-05T12:00:00Z")
    rex = new_animal()
    expect release_on(rex) == "2027-01-10"
    set_up(3, closed: ["sunday"])
    expect release_on(rex) == "2027-01-10"
  })
}

// The release before offers saved this on 2026-12-07, with a hold of 3 days, Sundays closed and one
// change of zone, to UTC. Then 40 animals arrived, and Ann and Bo joined the first one's queue.
const data_before_offers = embed "../../test/data_before_offers/"

test "data from before offers opens with none, and takes one" {
  with_data(data_before_offers, () => {
    pickups = staff().get("/pickups")
    expect pickups.int_at("pickups.size") == 1 and pickups.text_at("pickups.0.step") == "to_offer"
    rex = "/animals/{pickups.text_at("pickups.0.animal")}"
    ann = pickups.text_at("pickups.0.adopter.id")
    expect release_on(rex) == "2026-12-11" and staff().get("{rex}/offers").json_at("offers") == "[]"

    expect make_offer(rex, ann, 2).text_at("collect_by") == "2027-03-03"
    kill()
    start([])
    expect staff().get("{rex}/offers").text_at("offers.0.outcome") == "open"
  })
}
