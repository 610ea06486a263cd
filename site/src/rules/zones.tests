// Checks made-up rules against Stet's own time zone library, which shares no code with the page's.
import ./helpers { at }
import ./reference { library_zone }
import ./wall_clock { CallYear, WallClock }

test "any rules give the offsets that their POSIX form does" (
  standard: Offset,
  daylight: Daylight,
  year: CallYear,
) {
  expected = library_zone(Zone { standard, daylight })
  clock = WallClock(Zone { standard, daylight }, year)

  (first, last) = (at("{year - 1}-12-01 00:00"), at("{year + 2}-01-31 00:00"))
  var instants = clock.changes(first, last).flat_map(change => [change.at - 1, change.at])
  for instant in first..last by 9 * day { instants.push(instant) }
  for instant in instants {
    expect clock.offset_at(instant) * 60
      == expected.offset_at(Moment.from_ms(instant * 60_000)).seconds
  }
}

// 31 March 2029 is a Saturday.
test "a summer that would end before it began never happens" {
  starts = Rule { ordinal: :last, weekday: :saturday, month: 3, at: day }
  ends = Rule { ordinal: :first, weekday: :sunday, month: 4, at: 0 }
  clock = WallClock(Zone { standard: 0, daylight: Daylight { shift: 60, starts, ends } }, 2029)
  expect clock.changes(at("2029-01-01 00:00"), at("2030-01-01 00:00")).is_empty()
  expect clock.offset_at(at("2029-07-01 00:00")) == 0
}
