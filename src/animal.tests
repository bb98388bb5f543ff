import ./samples { march, medical_hold, rex, two_day_shelter }

test "each change of time zone since an animal's arrival adds an open day" {
  var shelter = two_day_shelter()
  shelter.set_time_zone("UTC")
  expect rex([]).release_day(shelter) == march(4)

  shelter.set_time_zone("Asia/Tokyo")
  mia = Animal.arrive("a cat", shelter, march(1))
  expect [rex([]).release_day(shelter), mia.release_day(shelter)] == [march(5), march(4)]

  shelter.set_time_zone("UTC")
  expect [rex([]).release_day(shelter), mia.release_day(shelter)] == [march(6), march(5)]
}

test "joining twice keeps a place, and coming back after leaving doesn't" {
  var animal = rex(["ann", "bo", "cy", "ann"])
  expect animal.queue == ["ann", "bo", "cy"]
  animal.leave("ann", settings_changes: 0)
  expect animal.leave("ann", settings_changes: 0) fails :not_in_queue
  animal.join("ann")
  expect animal.queue == ["bo", "cy", "ann"]
}

test "a full queue refuses only newcomers" {
  var animal = rex([])
  for number in 1..=1_000 { animal.join("{number}") }

  expect animal.join("late") fails :queue_full
  animal.join("1000")
  expect animal.place_of("1000") == 1_000
}

test "an animal has at most 100 medical holds at once" {
  var animal = rex([])
  for number in 1..=100 { animal.place_medical_hold(medical_hold("{number}")) }

  expect animal.place_medical_hold(medical_hold("last")) fails :too_many_medical_holds
  animal.lift_medical_hold("1")
  animal.place_medical_hold(medical_hold("last"))
}

test "an animal has at most 100 offers, including one that new settings have cancelled" {
  var animal = rex(["ann", "bo"]), shelter = two_day_shelter()
  for _ in 0..100 {
    shelter.set_hold_days(if shelter.hold_days == 2 { 1 } else { 2 })
    animal.make_offer("ann", 1, shelter, march(4), "sam")
  }

  expect animal.make_offer("ann", 1, shelter, march(4), "sam") fails :already_offered
  shelter.set_hold_days(1)
  if each(false, true) {
    animal.place_medical_hold(medical_hold("cough"))
    animal.lift_medical_hold("cough")
  }

  expect animal.make_offer("bo", 1, shelter, march(4), "sam") fails :not_first_in_queue
  expect animal.make_offer("ann", 1, shelter, march(4), "sam") fails :too_many_offers
  animal.hand_over("ann", shelter, march(4).start_of_day(), "sam")
  expect animal.offers.count(offer => offer.ending == :cancelled) == 100
}
