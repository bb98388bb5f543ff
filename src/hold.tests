import ./samples { march }

test "neither the arrival day nor the release day counts" {
  expect release_day(Calendar([], march(1)), march(2), 1) == march(4)
  expect release_day(Calendar([], march(1)), march(2), 3) == march(6)
}

test "closed weekdays and closed dates don't count" {
  var calendar = Calendar([:saturday, :sunday], march(1))
  expect release_day(calendar, march(4), 3) == march(10)  // Friday, Monday and Tuesday
  calendar.set_exception(march(8), false, today: march(1))
  expect release_day(calendar, march(4), 3) == march(11)
  calendar.set_exception(march(6), true, today: march(1))
  expect release_day(calendar, march(4), 3) == march(10)
}

test "an animal that arrives on a closed day waits from the next open one" {
  expect release_day(Calendar([:saturday, :sunday], march(1)), march(each(5, 6, 7)), 1) == march(9)
}

test "a hold can end as a closed day begins" {
  expect release_day(Calendar([:saturday], march(1)), march(3), 2) == march(6)
}

test "the longest hold, with one open day a week, takes 365 weeks" {
  calendar = Calendar([:tuesday, :wednesday, :thursday, :friday, :saturday, :sunday], march(1))
  expect time.days_between(march(1), release_day(calendar, march(1), 365)) == 365 * 7 + 1
}

test "a hold is over from its release day on" {
  (calendar, length, today) = (Calendar([:sunday], march(1)), each(1, 3), march(each(3..12)))
  expect is_over(calendar, march(4), length, today)
    == (today >= release_day(calendar, march(4), length))
}
