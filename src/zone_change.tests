import tzdata

// Each zone follows a yearly rule long before 2127, so later years have nothing new.
test "no zone's clocks move by more than two hours" {
  start = time.Date { year: 2027, month: 1, day: 1 }.start_of_day()
  end = time.Date { year: 2127, month: 1, day: 1 }.start_of_day()
  for name in tzdata.names() {
    zone = tzdata.load(name) else panic("that's a zone")
    var offsets = List<Int>(), at = start
    while at < end {
      offsets.push(zone.offset_at(at).seconds)
      at = zone.next_change(at) else break
    }

    offsets.sort()
    expect offsets[offsets.size - 1] - offsets[0] <= 2 * 3_600
  }
}
