import ./samples { march, medical_hold, rex, two_day_shelter }

test "each change of time zone since an animal's arrival adds an open day" {
  var shelter = two_day_shelter()
  shelter.set_time_zone("UTC")
  expect rex([]).release_day(shelter) == march(4)

  shelter.set_time_zone("Asia/Tokyo")
  mia = Animal.arrive("a cat", shelter, march(1))
  expect [rex([]).release_day(shelter), mia.release_day(shelter)] == [march(5), march(4)]

  shelter.set_time_zone("UTC")
  expect [rex([]).release_day(shelter), mia.release_day(shelter)] == [march(6), march(5)]
}

test "joining twice keeps a place, and coming back after leaving doesn't" {
  var animal = rex(["ann", "bo", "cy", "ann"])
  expect animal.queue == ["ann", "bo", "cy"]
  animal.leave("ann")
  expect animal.leave("ann") fails :not_in_queue
  animal.join("ann")
  expect animal.queue == ["bo", "cy", "ann"]
}

test "a full queue refuses only newcomers" {
  var animal = rex([])
  for number in 1..=1_000 { animal.join("{number}") }

  expect animal.join("late") fails :queue_full
  animal.join("1000")
  expect animal.place_of("1000") == 1_000
}

test "an animal has at most 100 medical holds at once" {
  var animal = rex([])
  for number in 1..=100 { animal.place_medical_hold(medical_hold("{number}")) }

  expect animal.place_medical_hold(medical_hold("last")) fails :too_many_medical_holds
  animal.lift_medical_hold("1")
  animal.place_medical_hold(medical_hold("last"))
}
