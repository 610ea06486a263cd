import ./helpers { at, clock_of }

test "a call's end follows a clock that changes during it, or just as it ends" {
  clock = clock_of("New York")
  expect local_call(clock, at("2027-03-14 06:30"), 60).end == at("2027-03-14 03:30")
  expect local_call(clock, at("2027-03-14 06:30"), 30).end == at("2027-03-14 03:00")
  expect local_call(clock, at("2027-03-14 06:30"), 30).runs_to == at("2027-03-14 02:00")
}
