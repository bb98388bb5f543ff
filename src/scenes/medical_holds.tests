// Placing and lifting medical holds, and what they stop.
import tasks
import server/scenarios
import ../scenes {
  animal_that_is_due, hand_over, join, new_adopter, new_animal, place_medical_hold, reclaim,
  refusal, release_on, set_clock, set_up, staff, vet, with_server,
}

with scenarios

test "a medical hold blocks adoption for years, until a veterinarian lifts it" {
  with_server(() => {
    (rex, ann) = animal_that_is_due()
    hold = place_medical_hold(staff(), rex)
    set_clock("2037-03-03T09:00:00Z")
    expect refusal(hand_over(rex, ann)) == "409 medical_hold"
    expect refusal(each(staff(), new_adopter("bo")).delete(hold)) == "403 wrong_role"
    expect staff().get(rex).json_at("adoptable") == "false"

    expect vet().delete(hold).status() == 204
    expect hand_over(rex, ann).status() == 200
    expect refusal(vet().post("{rex}/medical-holds", `{"reason":"late"}`)) == "409 adopted"
  })
}

test "lifting one medical hold leaves the others, even if it's sent twice" {
  with_server(() => {
    (rex, ann) = animal_that_is_due()
    (first, _) = (place_medical_hold(vet(), rex), place_medical_hold(staff(), rex))
    expect vet().delete(first).status() == 204
    expect refusal(vet().delete(first)) == "404 no_such_medical_hold"
    expect vet().get("{rex}/medical-holds").text_at("medical_holds.0.placed_by") == "staff:sam"
    expect refusal(hand_over(rex, ann)) == "409 medical_hold"
  })
}

test "a medical hold doesn't move the waiting period, or stop a reclaim" {
  with_server(() => {
    set_up(3)
    (rex, ann) = (new_animal(), new_adopter("ann"))
    _ = place_medical_hold(vet(), rex)
    expect release_on(rex) == "2027-03-05"
    expect join(ann, rex) == 1
    shown = ann.get(rex)
    expect shown.json_at("on_medical_hold") == "true" and not shown.contains("kennel cough")
    expect reclaim(rex).status() == 200
  })
}

test "a departure shows whether a medical hold stood when the animal left" {
  with_server(() => {
    (rex, ann) = animal_that_is_due()
    (sick, cured) = (new_animal(), new_animal())
    hold = place_medical_hold(vet(), sick)
    for animal in [rex, cured] {
      expect vet().delete(place_medical_hold(vet(), animal)).status() == 204
    }

    expect reclaim(sick).json_at("on_medical_hold") == "true"
    expect reclaim(cured).json_at("on_medical_hold") == "false"
    expect hand_over(rex, ann).json_at("on_medical_hold") == "false"

    expect refusal(vet().delete(hold)) == "409 reclaimed"
    shown = [sick, cured, rex].map(animal => staff().get("{animal}/departure"))
    expect shown.map(reply => reply.json_at("on_medical_hold")) == ["true", "false", "false"]
  })
}

test "of a medical hold and a handover at the same time, exactly one is recorded" {
  with_server(() => {
    (rex, ann) = animal_that_is_due()
    statuses = simulate(only: [], () => tasks.map_index(2, i => {
      if i == 0 { return hand_over(rex, ann).status() }
      vet().post("{rex}/medical-holds", `{"reason":"limping"}`).status()
    }))

    expect statuses == [200, 409] or statuses == [409, 201]
  })
}
