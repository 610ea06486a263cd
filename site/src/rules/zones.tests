// Checks made-up rules against Stet's own time zone library, which shares no code with the page's.
import ./helpers { at }
import ./reference { library_zone, moment_of }
import ./wall_clock { CallYear, WallClock }

test "any rules give the offsets that their POSIX form does" (
  standard: Offset,
  daylight: Daylight,
  year: CallYear,
) {
  expect_library_offsets(Zone { standard, daylight }, year)
}

fn expect_library_offsets(zone: Zone, year: CallYear) {
  expected = library_zone(zone, moment_of(at("{year}-01-01 00:00")))
  clock = WallClock(zone, year)

  (first, last) = (at("{year - 1}-12-01 00:00"), at("{year + 2}-01-31 00:00"))
  var instants = clock.changes(first, last).flat_map(change => [change.at - 1, change.at])
  for instant in first..last by 9 * day { instants.push(instant) }
  for instant in instants {
    expect clock.offset_at(instant) * 60 == expected.offset_at(moment_of(instant)).seconds
  }
}

// 31 March 2029 is a Saturday.
test "a summer that would end before it began never happens" {
  starts = Rule { ordinal: :last, weekday: :saturday, month: 3, at: day }
  ends = Rule { ordinal: :first, weekday: :sunday, month: 4, at: 0 }
  clock = WallClock(Zone { standard: 0, daylight: Daylight { shift: 60, starts, ends } }, 2029)
  expect clock.changes(at("2029-01-01 00:00"), at("2030-01-01 00:00")).is_empty()
  expect clock.offset_at(at("2029-07-01 00:00")) == 0
}

// 31 January 2106 is a Sunday.
test "a summer that would end just as it began never happens" {
  starts = Rule { ordinal: :last, weekday: :sunday, month: 1, at: day - 1 }
  ends = Rule { ordinal: :first, weekday: :monday, month: 2, at: 0 }
  zone = Zone { standard: 0, daylight: Daylight { shift: 1, starts, ends } }
  expect WallClock(zone, 2105).changes(at("2106-01-01 00:00"), at("2107-01-01 00:00")).is_empty()
  expect_library_offsets(zone, 2105)
}
