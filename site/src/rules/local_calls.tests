import ./helpers { at, clock_of }

test "a call's end follows a clock that changes during it, or just as it ends" {
  clock = clock_of("New York")
  expect local_call(clock, at("2027-03-14 06:30"), 60).end == at("2027-03-14 03:30")
  expect local_call(clock, at("2027-03-14 06:30"), 30).end == at("2027-03-14 03:00")
  expect local_call(clock, at("2027-03-14 06:30"), 30).runs_to == at("2027-03-14 02:00")
}

test "the clocks change mid-call, as it ends, or not during it" {
  (length, expected) = each((29, none), (30, some(ChangeTiming.at_end)), (31, some(:mid_call)))
  call = local_call(clock_of("New York"), at("2027-03-14 06:30"), length)
  expect call.change_timing() == expected
}

test "a repeated time says which of its instants is meant" {
  (clock, first, second) = (clock_of("New York"), at("2027-11-07 05:30"), at("2027-11-07 06:30"))
  expect repeated_time(clock, first)
    == RepeatedTime { local: at("2027-11-07 01:30"), first, second, meant: :first }
  expect repeated_time(clock, second)?.meant == :second
  expect repeated_time(clock, second + 30) is none
}
