// Gives each of a plan's cities a clock that covers the year of its calls.
import ./calendar { date_of, day }
import ./plan { Plan }
import ./wall_clock { WallClock }

// The clock agrees with the city's row of the table, from four weeks before the first call until
// more than four after the last.
pub spec fn keeps_time(clock: WallClock, plan: Plan, city: Str) -> Bool {
  plan.cities.get(city) is some(zone)
    and clock.standard == zone.standard
    and clock.shift == (zone.daylight?.shift else 0)
    and clock.follows(zone, plan.call.first - 28 * day, plan.call.first + 392 * day)
}

pub fn clock_in(plan: Plan, city: Str) -> WallClock {
  require plan.cities.has(city)
  claim keeps_time(result, plan, city)
  claim never panics

  WallClock(plan.zone_of(city), date_of(plan.call.first).year)
}
