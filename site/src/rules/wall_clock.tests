import ./helpers { at, clock_of }

test "the hour that New York skips runs from 02:00 to 02:59" {
  clock = clock_of("New York")
  expect clock.readings_of(at("2027-03-14 01:59")) == :once(at("2027-03-14 06:59"))
  expect clock.readings_of(at("2027-03-14 02:00")) == :skipped
  expect clock.readings_of(at("2027-03-14 02:59")) == :skipped
  expect clock.readings_of(at("2027-03-14 03:00")) == :once(at("2027-03-14 07:00"))
}

test "the hour that New York repeats runs from 01:00 to 01:59" {
  clock = clock_of("New York")
  expect clock.readings_of(at("2027-11-07 00:59")) == :once(at("2027-11-07 04:59"))
  expect clock.readings_of(at("2027-11-07 01:00"))
    == :twice(at("2027-11-07 05:00"), at("2027-11-07 06:00"))
  expect clock.readings_of(at("2027-11-07 02:00")) == :once(at("2027-11-07 07:00"))
}

test "Lord Howe Island repeats only half an hour" {
  clock = clock_of("Lord Howe Island")
  expect clock.readings_of(at("2027-04-04 01:29")) is :once(_)
  expect clock.readings_of(at("2027-04-04 01:30"))
    == :twice(at("2027-04-03 14:30"), at("2027-04-03 15:00"))
}

test "Santiago's change at midnight goes back into Saturday" {
  changes = clock_of("Santiago").changes(at("2027-01-01 00:00"), at("2027-07-01 00:00"))
  expect changes == [
    ClockChange {
      at: at("2027-04-04 03:00"),
      from: at("2027-04-04 00:00"),
      to: at("2027-04-03 23:00"),
    },
  ]
}

expect clock_of("Tokyo").changes(at("2027-01-01 00:00"), at("2028-01-01 00:00")).is_empty()
