import ./samples { hour, hours }

test "a slot is as late as it can be, and may touch what's reserved" {
  var timeline = Timeline(hour(0), 3)
  timeline.reserve(hours(4, 10), 2)
  timeline.reserve(hours(-5, 1), 3)
  expect timeline.latest_slot(hour(11), 2h, 1) == hours(9, 11)
  expect timeline.latest_slot(hour(11), 2h, 2) == hours(2, 4)
  expect timeline.latest_slot(hour(12), 2h, 3) == hours(10, 12)
  expect timeline.latest_slot(hour(11), 3h, 2) == hours(1, 4)
  expect timeline.latest_slot(hour(11), 4h, 2) is none
  expect timeline.latest_slot(hour(99), 1h, 4) is none
  expect timeline.latest_slot(hour(-1), 1h, 1) is none
}

test "the earliest slot is in the first gap that's long enough, and ends by the deadline" {
  var timeline = Timeline(hour(0), 3)
  timeline.reserve(hours(4, 10), 2)
  timeline.reserve(hours(-5, 1), 3)
  expect timeline.earliest_slot(hour(99), 20h, 1) == hours(1, 21)
  expect timeline.earliest_slot(hour(99), 3h, 2) == hours(1, 4)
  expect timeline.earliest_slot(hour(14), 4h, 2) == hours(10, 14)
  expect timeline.earliest_slot(hour(13), 4h, 2) is none
  expect timeline.earliest_slot(hour(99), 1h, 4) is none
  expect Timeline(hour(0), 1).earliest_slot(hour(99), 1h, 1) == hours(0, 1)
}
