// Finds the weeks in which the time difference between two cities isn't what it was the week
// before.
import ./calendar { Instant, Week, week_count }
import ./city_clocks { clock_in, keeps_time }
import ./meaning { time_in }
import ./plan { Plan }
import ./series { Series }
import ./wall_clock { ClockChange, WallClock }

pub data City { name: Text, clock: WallClock }

// A gap is how many minutes the `other` city's clock is ahead of `one`'s.
pub data GapChange { one: Text, other: Text, was: Int, now: Int }

pub data Upset { key week: Week, causes: List<(Text, ClockChange)>, gaps: List<GapChange> }

// These are the cities in use, each with its own clock.
spec fn are_cities(cities: [City], plan: Plan) -> Bool {
  (every name: Text {
    if plan.uses(name) {
      any city in cities { city.name == name }
    }
  })
    and every city in cities {
      plan.uses(city.name) and keeps_time(city.clock, plan, city.name)
    }
}

pub fn cities_of(plan: Plan) -> List<City> {
  claim are_cities(result, plan)

  plan.cities_in_use().map(name => City { name, clock: clock_in(plan, name) })
}

spec fn Upset.is_true(self, series: Series, cities: [City]) -> Bool {
  if @week == 0 { return false }
  (earlier, later) = (series.measured_at(@week - 1), series.measured_at(@week))
  lists_gaps(@gaps, cities, earlier, later) and lists_causes(@causes, cities, earlier, later)
}

spec fn are_gaps_kept(cities: [City], earlier: Instant, later: Instant) -> Bool {
  every i in 0..cities.size {
    every j in 0..i {
      gap(cities[j], cities[i], earlier) == gap(cities[j], cities[i], later)
    }
  }
}

// The list has each pair whose gap changed, with both of its sizes, and nothing else.
spec fn lists_gaps(changes: [GapChange], cities: [City], earlier: Instant, later: Instant) -> Bool {
  every change: GapChange {
    changes.has(change) == any i in 0..cities.size {
      any j in 0..i { change.is_between(cities[j], cities[i], earlier, later) }
    }
  }
}

spec fn GapChange.is_between(
  self,
  one: City,
  other: City,
  earlier: Instant,
  later: Instant,
) -> Bool {
  @one == one.name
    and @other == other.name
    and @was == gap(one, other, earlier)
    and @now == gap(one, other, later)
    and @was != @now
}

// The list has each change that these cities' clocks made, and nothing else.
spec fn lists_causes(
  causes: [(Text, ClockChange)],
  cities: [City],
  earlier: Instant,
  later: Instant,
) -> Bool {
  every cause: (Text, ClockChange) {
    causes.has(cause)
      == (earlier < cause.1.at <= later
        and any city in cities { city.name == cause.0 and city.clock.makes(cause.1) })
  }
}

pub fn upsets(series: Series, cities: [City]) -> List<Upset> {
  // A week is marked just when some gap isn't what it was at the call before, and only once.
  claim every week in 1..week_count {
    result.any(upset => upset.week == week)
      == not are_gaps_kept(cities, series.measured_at(week - 1), series.measured_at(week))
  }

  claim every index in 1..result.size { result[index - 1].week < result[index].week }
  claim every upset in result { upset.is_true(series, cities) }

  var found = List<Upset>()
  for week in 1..week_count {
    (earlier, later) = (series.measured_at(week - 1), series.measured_at(week))
    gaps = gap_changes(cities, earlier, later)
    if gaps.is_empty() { continue }
    found.push(Upset { week, causes: clock_changes(cities, earlier, later), gaps })
  }

  found
}

fn gap_changes(cities: [City], earlier: Instant, later: Instant) -> List<GapChange> {
  // A week goes unmarked just when every pair of clocks is as far apart as it was.
  claim result.is_empty() == are_gaps_kept(cities, earlier, later)
  claim lists_gaps(result, cities, earlier, later)

  var changes = List<GapChange>()
  for index, other in cities {
    spec before = changes
    for at, one in cities[..index] {
      invariant every change: GapChange {
        changes.has(change)
          == (before.has(change)
            or any j in 0..at { change.is_between(cities[j], other, earlier, later) })
      }

      (was, now) = (gap(one, other, earlier), gap(one, other, later))
      if was != now {
        changes.push(GapChange { one: one.name, other: other.name, was, now })
      }
    }
  }

  changes
}

fn clock_changes(cities: [City], earlier: Instant, later: Instant) -> List<(Text, ClockChange)> {
  claim lists_causes(result, cities, earlier, later)

  cities.flat_map(city => city.clock.changes(earlier, later).map(change => (city.name, change)))
}

fn gap(one: City, other: City, instant: Instant) -> Int {
  claim one.clock.local_at(instant) + result == other.clock.local_at(instant)

  other.clock.offset_at(instant) - one.clock.offset_at(instant)
}

// Wherever a gap is measured, it's the one that the two cities' rows of the table give.
pub proof fn gaps_are_true(plan: Plan, series: Series, cities: [City], week: Week) {
  require series.shows(plan) and are_cities(cities, plan)

  spec instant = series.measured_at(week)
  claim every one in cities {
    every other in cities {
      gap(one, other, instant)
        == time_in(plan, other.name, instant) - time_in(plan, one.name, instant)
    }
  }
}
