// Works out how the year would go if the same call were held to another city's clock.
import ./calendar { Instant, day }
import ./plan { Call, FirstCall, Plan, utc }
import ./schedule { Series, Verdict, Week, attendees_of, clock_in, week_count }
import ./wall_clock { WallClock }

pub data Alternative { call: Call, verdicts: List<Verdict> }

// Returns the call that all of the alternatives share, which is the first whose time is
// unambiguous.
pub fn shared_call(series: Series) -> (Week, Instant) {
  for week in 0..week_count {
    if series.readings(week) is :once(start) { return (week, start) }
  }

  panic("clocks change only twice a year")
}

// There's one for each city in use, and one for UTC.
pub fn alternatives(plan: Plan, series: Series) -> List<Alternative> {
  attendees = attendees_of(plan)
  (week, start) = shared_call(series)
  cities = plan.cities_in_use().filter(city => city != utc) + [utc]
  cities.filter_map(city => {
    moved = try anchored_to(clock_in(plan, city), series, week, start)
    Alternative {
      call: Call { anchor: city, first: moved.first, length: moved.length },
      verdicts: moved.verdicts(attendees),
    }
  })
}

// Returns none only if the first call would be out of range, as on the last day of 1999.
fn anchored_to(clock: WallClock, series: Series, week: Week, start: Instant) -> Series? {
  // A new anchor never moves the shared call.
  claim if result is some(moved) {
    moved.readings(week).has(start) and moved.length == series.length
  }

  first = try FirstCall.of(clock.local_at(start) - week * 7 * day)
  Series { clock, first, length: series.length }
}
