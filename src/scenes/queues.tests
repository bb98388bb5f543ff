// Adopters' places in queues.
import tasks
import server/scenarios
import ../scenes { id_of, join, new_adopter, new_animal, refusal, set_up, staff, with_server }

with scenarios

test "adopters join a queue, check their place, and move up as others go" {
  with_server(() => {
    set_up(3)
    (rex, tom) = (new_animal(), new_animal())
    (ann, bo, cy) = (new_adopter("ann"), new_adopter("bo"), new_adopter("cy"))
    expect [join(ann, rex), join(bo, rex), join(cy, rex), join(ann, rex)] == [1, 2, 3, 1]
    expect refusal(cy.get("{tom}/place")) == "404 not_in_queue"
    expect join(cy, tom) == 1

    expect ann.delete("{rex}/place").status() == 204
    expect cy.get("{rex}/place").int_at("place") == 2
    expect ann.get("/me/places").int_at("places.size") == 0
    expect join(ann, rex) == 3

    expect refusal(cy.delete("{rex}/queue/{id_of(bo)}")) == "403 wrong_role"
    expect staff().delete("{rex}/queue/{id_of(bo)}").status() == 204
    queue = staff().get("{rex}/queue")
    expect [queue.text_at("queue.0.name"), queue.text_at("queue.1.name")] == ["cy", "ann"]
    expect cy.get("/me/places").int_at("places.size") == 2
  })
}

test "adopters who join at the same time each get a place of their own" {
  with_server(() => {
    set_up(3)
    rex = new_animal()
    adopters = [new_adopter("ann"), new_adopter("bo"), new_adopter("cy")]
    places = simulate(only: [], () => tasks.map_index(3, i => join(adopters[i], rex)))
    expect places.sorted() == [1, 2, 3]
    expect adopters.map(adopter => adopter.get("{rex}/place").int_at("place")) == places
  })
}

test "an adopter's places are listed in pages, in the order that the animals came" {
  with_server(() => {
    set_up(1)
    (rex, mia, tom, bo) = (new_animal(), new_animal(), new_animal(), new_adopter("bo"))
    expect [join(bo, tom), join(bo, mia), join(bo, rex)] == [1, 1, 1]

    first = bo.get("/me/places?limit=2")
    expect first.int_at("places.size") == 2
    expect [0, 1].map(at => "/animals/{first.text_at("places.{at}.animal")}") == [rex, mia]
    last = bo.get("/me/places?limit=2&from={first.text_at("next")}")
    expect last.int_at("places.size") == 1 and "/animals/{last.text_at("places.0.animal")}" == tom
    expect last.json_at("next") == "null"
    for limit in [0, 201] { expect bo.get("/me/places?limit={limit}").status() == 400 }
  })
}
