// An animal leaves with its owner or with an adopter.
import tasks
import server/scenarios
import ../scenes {
  animal_that_is_due, animal_with_adopter, hand_over, id_of, join, new_adopter, new_animal, reclaim,
  refusal, set_clock, set_up, staff, with_server,
}

with scenarios

// ## Reclaims

test "a reclaim ends the queue, and those in it are told" {
  with_server(() => {
    set_up(3)
    rex = new_animal()
    (ann, bo) = (new_adopter("ann"), new_adopter("bo"))
    expect join(ann, rex) == 1
    expect staff().get("{rex}/departure").status() == 404
    expect reclaim(rex).status() == 200

    departure = staff().get("{rex}/departure")
    expect departure.text_at("owner") == "Olga" and departure.text_at("recorded_by") == "staff:sam"
    place = ann.get("{rex}/place")
    expect place.text_at("status") == "reclaimed" and place.json_at("place") == "null"
    expect staff().get("{rex}/queue").int_at("queue.size") == 0
    expect ann.get("/animals").int_at("animals.size") == 0
    expect ann.get("/animals?status=reclaimed").json_at("animals.0.release_on") == "null"

    expect refusal(bo.put("{rex}/place", "")) == "409 reclaimed"
    expect refusal(ann.delete("{rex}/place")) == "409 reclaimed"
    expect refusal(reclaim(rex)) == "409 reclaimed"
  })
}

// ## Handovers

test "a hold ends at the shelter's midnight, even after the clocks change" {
  with_server(() => {
    set_up(3, closed: ["saturday"], time_zone: "America/New_York")
    set_clock("2027-03-11T00:00:00-05:00")  // Thursday. The clocks go forward on Sunday.
    (rex, ann) = animal_with_adopter()

    set_clock("2027-03-15T23:59:50-04:00")
    expect ann.get(rex).json_at("adoptable") == "false"
    expect refusal(hand_over(rex, id_of(ann))) == "409 stray_hold"
    set_clock("2027-03-16T00:00:00-04:00")
    expect ann.get(rex).json_at("adoptable") == "true"
    expect hand_over(rex, id_of(ann)).text_at("adopter.name") == "ann"
  })
}

test "an animal goes to the earliest adopter still waiting, and to nobody else" {
  with_server(() => {
    set_up(1)
    rex = new_animal()
    (ann, bo, cy) = (new_adopter("ann"), new_adopter("bo"), new_adopter("cy"))
    set_clock("2027-03-03T09:00:00Z")
    expect refusal(hand_over(rex, id_of(ann))) == "409 not_first_in_queue"
    expect [join(ann, rex), join(bo, rex), join(cy, rex)] == [1, 2, 3]
    expect refusal(hand_over(rex, id_of(bo))) == "409 not_first_in_queue"

    expect ann.delete("{rex}/place").status() == 204
    expect refusal(hand_over(rex, id_of(ann))) == "409 not_first_in_queue"
    expect hand_over(rex, id_of(bo)).status() == 200
    expect bo.get("{rex}/place").text_at("status") == "adopted_by_you"
    expect cy.get("{rex}/place").text_at("status") == "adopted_by_another"

    expect refusal(hand_over(rex, id_of(cy))) == "409 adopted"
    expect refusal(reclaim(rex)) == "409 adopted"
  })
}

test "a reclaim beats the queue even after the hold is over" {
  with_server(() => {
    (rex, ann) = animal_that_is_due()
    expect reclaim(rex).status() == 200
    expect refusal(hand_over(rex, ann)) == "409 reclaimed"
  })
}

test "of a reclaim and two handovers at the same time, exactly one is recorded" {
  with_server(() => {
    (rex, ann) = animal_that_is_due()
    replies = simulate(only: [], () => {
      tasks.map_index(3, i => if i == 0 { reclaim(rex) } else { hand_over(rex, ann) })
    })

    expect replies.map(reply => reply.status()).sorted() == [200, 409, 409]
    outcome = if replies[0].status() == 200 { "reclaimed" } else { "adopted" }
    expect staff().get(rex).text_at("status") == outcome
  })
}
