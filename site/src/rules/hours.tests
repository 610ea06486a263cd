import ./calendar { hour, monday_to_friday }
import ./helpers { at, clock_of }

const office = Hours { from: 9 * hour, until: 17 * hour, days: monday_to_friday }

fn fits_in_utc(hours: Hours, start: Str, length: Length) -> Bool {
  hours.fits(clock_of("UTC"), at(start), length)
}

// 8 January 2027 is a Friday.
test "a call may touch either end of the day, but not pass it by a minute" {
  expect fits_in_utc(office, "2027-01-08 09:00", 480)
  expect not fits_in_utc(office, "2027-01-08 09:00", 481)
  expect not fits_in_utc(office, "2027-01-08 08:59", 30)
}

test "a call doesn't fit just because both of its ends do" {
  expect not fits_in_utc(office, "2027-01-07 16:00", 18 * hour)
}

test "a night shift belongs to the day on which it begins" {
  nights = Hours { ..office, from: 22 * hour, until: 6 * hour }
  expect fits_in_utc(nights, "2027-01-08 23:30", 60)
  expect fits_in_utc(nights, "2027-01-09 05:00", 60)
  expect not fits_in_utc(nights, "2027-01-11 05:00", 60)
}

test "someone who's free all day can talk through midnight, unless a day off begins then" {
  all_day = Hours { ..office, from: 0, until: day }
  expect fits_in_utc(all_day, "2027-01-07 23:30", 60)
  expect not fits_in_utc(all_day, "2027-01-08 23:30", 60)
}

test "clocks that go forward during a call push its end out" {
  until_three = Hours { from: 0, until: 3 * hour, days: [:sunday] }
  expect until_three.fits(clock_of("New York"), at("2027-03-14 06:30"), 30)
  expect not until_three.fits(clock_of("New York"), at("2027-03-14 06:30"), 31)
}

test "clocks that go back can take only the middle of a call outside the hours" {
  // The call begins at 01:45 and ends at 01:45, and passes through 01:00 on the way.
  from_half_past = Hours { from: 90, until: 5 * hour, days: [:sunday] }
  expect not from_half_past.fits(clock_of("New York"), at("2027-11-07 05:45"), 60)
  expect from_half_past.fits(clock_of("New York"), at("2027-11-07 06:45"), 60)
}

expect not fits_in_utc(Hours { ..office, days: [] }, "2027-01-08 10:00", 30)
