// Each test plays one scene twice, with a different secret. Ann then calls every route, including
// any that's added later, and has to get the same bytes both times.
import json
import server/scenarios { Reply, TestClient, anonymous, day, move_clock }
import server/two_worlds { Worlds }
import ../scenes {
  animal_with_adopter, hand_over, id_of, join, make_offer, new_adopter, new_animal, no_show, set_up,
  staff, vet, with_server,
}

with scenarios

fn post_text(by: TestClient, path: Str, field: Str, text: Str) -> Reply {
  by.post(path, json.object().put(field, text).finish())
}

// Ann sends the requests about this animal that would be hard to make up.
fn pry(edit worlds: Worlds, ann: TestClient, animal: Str) {
  worlds.also_get(["/animals?status=reclaimed", "/animals?status=adopted", "/animals?limit=1"])
  _ = [
    post_text(ann, "{animal}/handover", "adopter", id_of(ann)),
    post_text(ann, "{animal}/no-show", "adopter", id_of(ann)),
    post_text(ann, "{animal}/reclaim", "owner", "Olga"),
    post_text(ann, "{animal}/medical-holds", "reason", "fleas"),
    ann.post("{animal}/offers", json.object().put("adopter", id_of(ann)).put("days", 1).finish()),
    ann.delete("{animal}/queue/{id_of(ann)}"),
    ann.get("{animal}/place"),
    ann.delete("{animal}/place"),
    ann.delete("{animal}/place"),
    ann.get("{animal}/place"),
    ann.put("{animal}/place", ""),
  ]
}

test "an adopter can't tell who else is waiting, or who adopted an animal" {
  is_adopted = each(false, true)
  two_worlds.run(with_server, worlds => {
    set_up(1)
    (rex, ann, bo, cy) = (new_animal(), new_adopter("ann"), new_adopter("bo"), new_adopter("cyrus"))
    move_clock(day * 2)
    _ = worlds.secretly_either(
      owner: staff(),
      outsiders: [ann, anonymous()],
      () => bo.put("{rex}/place", ""),
      () => cy.put("{rex}/place", ""),
    )

    expect join(ann, rex) == 2
    first = staff().get("{rex}/queue").text_at("queue.0.id")
    if is_adopted { expect hand_over(rex, first).status() == 200 }
    _ = ann.delete("{rex}/queue/{id_of(bo)}")
    pry(edit worlds, ann, rex)
  })
}

test "an adopter can't tell that another has an offer, or whether it's overdue" {
  days_later = each(0, 5)
  two_worlds.run(with_server, worlds => {
    set_up(1)
    (rex, ann, bo) = (new_animal(), new_adopter("ann"), new_adopter("bo"))
    expect [join(bo, rex), join(ann, rex)] == [1, 2]
    move_clock(day * 2)
    id = id_of(bo)
    _ = worlds.secretly(owner: staff(), outsiders: [ann, anonymous()], () => make_offer(rex, id, 2))
    move_clock(day * days_later)
    pry(edit worlds, ann, rex)
  })
}

test "an adopter can't tell another's no-show from their being taken off the queue" {
  two_worlds.run(with_server, worlds => {
    set_up(1)
    (rex, ann, bo) = (new_animal(), new_adopter("ann"), new_adopter("bo"))
    expect [join(bo, rex), join(ann, rex)] == [1, 2]
    move_clock(day * 2)
    id = id_of(bo)
    expect make_offer(rex, id, 1).status() == 201
    move_clock(day * 2)
    _ = worlds.secretly_either(
      owner: staff(),
      outsiders: [ann, anonymous()],
      () => no_show(rex, id),
      () => staff().delete("{rex}/queue/{id}"),
    )

    expect ann.get("{rex}/place").int_at("place") == 1
    pry(edit worlds, ann, rex)
  })
}

test "an adopter can't tell an owner's name" {
  two_worlds.run(with_server, worlds => {
    set_up(1)
    (rex, ann) = animal_with_adopter()
    _ = worlds.secretly_either(
      owner: staff(),
      outsiders: [ann, anonymous()],
      () => post_text(staff(), "{rex}/reclaim", "owner", "Olga"),
      () => post_text(staff(), "{rex}/reclaim", "owner", "Wilhelmina"),
    )

    worlds.also_get(["/animals?status=reclaimed&q=olga", "/animals?status=reclaimed&q=dog+w"])
    pry(edit worlds, ann, rex)
  })
}

test "an adopter can't tell why an animal is on a medical hold, or who placed it" {
  two_worlds.run(with_server, worlds => {
    set_up(1)
    (rex, ann) = animal_with_adopter()
    move_clock(day * 2)
    _ = worlds.secretly_either(
      owner: vet(),
      outsiders: [ann, anonymous()],
      () => post_text(vet(), "{rex}/medical-holds", "reason", "fleas"),
      () => post_text(staff(), "{rex}/medical-holds", "reason", "kennel cough"),
    )

    worlds.also_get(["/animals?q=fleas", "/animals?q=dog+k"])
    pry(edit worlds, ann, rex)
  })
}
