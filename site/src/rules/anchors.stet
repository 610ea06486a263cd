// Works out how the year would go if the same call were held to another city's clock.
import ./attendees { Attendee, are_attendees, attendees_of }
import ./calendar { Instant, Week, day, new_year, week_count }
import ./city_clocks { clock_in }
import ./meaning { change_in, is_usual_start, own_call_is_ignored, time_in }
import ./plan { Call, FirstCall, Plan, utc }
import ./schedule { Schedule, schedule_of }
import ./series { Series }
import ./verdicts { Verdict, headline_is_true, is_true_year, verdicts_of, year_is_true }
import ./wall_clock { WallClock }

pub data Alternative { call: Call, verdicts: List<Verdict> }

// Returns the usual call that all of the alternatives share, which is the first whose time is
// unambiguous.
pub fn shared_call(series: Series) -> (Week, Instant) {
  claim series.readings(result.0) == :once(result.1)
  claim every week in 0..result.0 { series.readings(week) is not :once(_) }
  claim never panics

  // In three weeks, a clock can go forward only once, and back only once.
  prove series.readings(0) is :once(_)
    or series.readings(1) is :once(_)
    or series.readings(2) is :once(_)

  for week in 0..week_count {
    if series.readings(week) is :once(start) { return (week, start) }
  }

  panic("clocks change only twice a year")
}

// There's one for each city in use, and one for UTC.
pub fn alternatives(plan: Plan, schedule: Schedule) -> List<Alternative> {
  spec shared = shared_call(schedule.usual)

  // Each row has the year that its call really has, and leaves the shared call where it is.
  claim if schedule.shows(plan) {
    every row in result { is_true_row(row, plan, shared.0, shared.1) }
  }

  // A city is left out only if its first call would be out of range.
  claim if schedule.shows(plan) {
    every city: Text {
      result.any(row => row.call.anchor == city)
        == ((plan.uses(city) or city == utc)
          and is_in_range(time_in(plan, city, shared.1) - shared.0 * 7 * day))
    }
  }

  attendees = attendees_of(plan)
  (week, start) = shared_call(schedule.usual)
  cities = plan.cities_in_use().filter(city => city != utc) + [utc]
  cities.filter_map(city => alternative_in(city, plan, schedule, attendees, week, start))
}

// Choosing a row gives just the year that it showed.
pub proof fn choosing_gives_the_row(plan: Plan, row: Alternative, chosen: Plan) {
  require is_true_year(row.verdicts, plan, row.call)
  require chosen.call == row.call
    and identical(chosen.people, plan.people)
    and identical(chosen.cities, plan.cities)
    and every week: Week { chosen.changes.get(week) == change_in(plan, row.call, week) }
  claim verdicts_of(schedule_of(chosen), attendees_of(chosen)) == row.verdicts

  headline_is_true(chosen)
  prove every week, verdict in verdicts_of(schedule_of(chosen), attendees_of(chosen)) {
    verdict == row.verdicts[week]
  } by {
    own_call_is_ignored(plan, chosen, row.call, week)
  }
}

spec fn is_true_row(row: Alternative, plan: Plan, week: Week, start: Instant) -> Bool {
  is_true_year(row.verdicts, plan, row.call)
    and is_usual_start(plan, row.call, week, start)
    and row.call.length == plan.call.length
}

spec fn is_in_range(first: Int) -> Bool { new_year(2000) <= first < new_year(3000) }

fn alternative_in(
  city: Str,
  plan: Plan,
  schedule: Schedule,
  attendees: [Attendee],
  week: Week,
  start: Instant,
) -> Alternative? {
  spec is_sound = schedule.shows(plan)
    and are_attendees(attendees, plan)
    and schedule.usual.readings(week).has(start)
  claim if is_sound {
    (result is not none) == is_in_range(time_in(plan, city, start) - week * 7 * day)
  }

  claim if is_sound and result is some(row) {
    row.call.anchor == city and is_true_row(row, plan, week, start)
  }

  moved = try anchored_to(clock_in(plan, city), schedule.usual, week, start)
  call = Call { anchor: city, first: moved.first, length: moved.length }
  changed = Schedule { ..schedule, usual: moved }
  verdicts = verdicts_of(changed, attendees)
  prove if is_sound {
    is_true_year(verdicts, plan, call) and is_usual_start(plan, call, week, start)
  } by {
    year_is_true(plan, call, changed, attendees, verdicts)
  }

  Alternative { call, verdicts }
}

// Returns none only if the first call would be out of range, as on the last day of 1999.
fn anchored_to(clock: WallClock, series: Series, week: Week, start: Instant) -> Series? {
  // A new anchor never moves the shared call.
  claim if result is some(moved) {
    moved.readings(week).has(start) and moved.length == series.length
  }

  first = try FirstCall.of(clock.local_at(start) - week * 7 * day)
  Series { clock, first, length: series.length }
}
