import ./samples { march, rex, two_day_shelter }

test "joining twice keeps a place, and coming back after leaving doesn't" {
  var animal = rex(["ann", "bo", "cy", "ann"])
  expect animal.queue == ["ann", "bo", "cy"]
  animal.leave("ann")
  expect animal.leave("ann") fails :not_in_queue
  animal.join("ann")
  expect animal.queue == ["bo", "cy", "ann"]
}

test "a full queue refuses only newcomers" {
  var animal = rex([])
  for number in 1..=1_000 { animal.join("{number}") }

  expect animal.join("late") fails :queue_full
  animal.join("1000")
  expect animal.place_of("1000") == 1_000
}
