// Finds the weeks in which the time difference between two cities isn't what it was the week
// before.
import ./calendar { Instant }
import ./plan { Plan }
import ./schedule { Series, Week, clock_in, week_count }
import ./wall_clock { Change, WallClock }

pub data City { name: Text, clock: WallClock }

// A gap is how many minutes the `other` city's clock is ahead of `one`'s.
pub data GapChange { one: Text, other: Text, was: Int, now: Int }

pub data Upset { key week: Week, causes: List<(Text, Change)>, gaps: List<GapChange> }

pub fn cities_of(plan: Plan) -> List<City> {
  plan.cities_in_use().map(name => City { name, clock: clock_in(plan, name) })
}

pub fn upsets(series: Series, cities: [City]) -> List<Upset> {
  var found = List<Upset>()
  for week in 1..week_count {
    (earlier, later) = (measured_at(series, week - 1), measured_at(series, week))
    gaps = gap_changes(cities, earlier, later)
    if gaps.is_empty() { continue }
    causes =
      cities.flat_map(city => city.clock.changes(earlier, later).map(change => (city.name, change)))
    found.push(Upset { week, causes, gaps })
  }

  found
}

// This is the call's start. If its time is skipped or repeated, it's taken from after the change.
fn measured_at(series: Series, week: Week) -> Instant {
  if series.readings(week) is :once(start) {
    start
  } else {
    series.planned(week) - series.clock.standard
  }
}

fn gap_changes(cities: [City], earlier: Instant, later: Instant) -> List<GapChange> {
  // A week goes unmarked just when every pair of clocks is as far apart as it was.
  claim result.is_empty() == every i in 0..cities.size {
    every j in 0..i {
      gap(cities[j], cities[i], earlier) == gap(cities[j], cities[i], later)
    }
  }

  var changes = List<GapChange>()
  for index, other in cities {
    for one in cities[..index] {
      (was, now) = (gap(one, other, earlier), gap(one, other, later))
      if was != now {
        changes.push(GapChange { one: one.name, other: other.name, was, now })
      }
    }
  }

  changes
}

fn gap(one: City, other: City, instant: Instant) -> Int {
  claim one.clock.local_at(instant) + result == other.clock.local_at(instant)

  other.clock.offset_at(instant) - one.clock.offset_at(instant)
}
