// Checks made-up rules against Stet's own time zone library, which shares no code with the page's.
import zone as library
import ./helpers { at }
import ./wall_clock { CallYear, WallClock }

fn posix_time(minutes: Int) -> Text {
  "{if minutes < 0 { "-" } else { "" }}{minutes.abs() / 60}:{(minutes.abs() % 60).zero_pad(2)}"
}

fn posix_rule(rule: Rule) -> Text {
  "M{rule.month}.{Int(rule.ordinal) + 1}.{(Int(rule.weekday) + 1) % 7}/{posix_time(rule.at)}"
}

test "any rules give the offsets that their POSIX form does" (
  standard: Offset,
  daylight: Daylight,
  year: CallYear,
) {
  offsets = "STD{posix_time(-standard)}DST{posix_time(-standard - daylight.shift)}"
  posix = "{offsets},{posix_rule(daylight.starts)},{posix_rule(daylight.ends)}"
  reference = library.parse_posix(posix) else panic("the library refused the rules")
  clock = WallClock(Zone { standard, daylight }, year)

  (first, last) = (at("{year - 1}-12-01 00:00"), at("{year + 2}-01-31 00:00"))
  var instants = clock.changes(first, last).flat_map(change => [change.at - 1, change.at])
  for instant in first..last by 9 * day { instants.push(instant) }
  for instant in instants {
    expect clock.offset_at(instant) * 60
      == reference.offset_at(Moment.from_ms(instant * 60_000)).seconds
  }
}

// 31 March 2029 is a Saturday.
test "a summer that would end before it began never happens" {
  starts = Rule { ordinal: :last, weekday: :saturday, month: 3, at: day }
  ends = Rule { ordinal: :first, weekday: :sunday, month: 4, at: 0 }
  clock = WallClock(Zone { standard: 0, daylight: Daylight { shift: 60, starts, ends } }, 2029)
  expect clock.changes(at("2029-01-01 00:00"), at("2030-01-01 00:00")).is_empty()
  expect clock.offset_at(at("2029-07-01 00:00")) == 0
}
