// What a plan means, in terms of what was entered alone. None of this runs, and it knows nothing of
// the clocks and series that the code works with. The claims in the other files lead back to it.
//
// The call is given apart from the plan, so that other anchors and times can be judged too.
import ./calendar { Instant }
import ./plan { Call, Person, Plan }

// What the clocks in a city read at an instant.
pub spec fn time_in(plan: Plan, city: Str, instant: Int) -> Int {
  if plan.cities.get(city) is some(zone) { zone.local_at(instant) } else { instant }
}

// A week's call starts whenever the anchor's clock reads the first call's time, that many weeks on.
pub spec fn is_start(plan: Plan, call: Call, week: Int, instant: Instant) -> Bool {
  time_in(plan, call.anchor, instant) == call.first + week * 7 * 24 * 60
}

pub spec fn suits(plan: Plan, call: Call, person: Person, start: Instant) -> Bool {
  every instant in start..start + call.length {
    person.hours.accepts(time_in(plan, person.city, instant))
  }
}

pub spec fn suits_everyone(plan: Plan, call: Call, start: Instant) -> Bool {
  every person in plan.people { suits(plan, call, person, start) }
}

pub spec fn may_fit(plan: Plan, call: Call, week: Int) -> Bool {
  any start: Instant {
    is_start(plan, call, week, start) and suits_everyone(plan, call, start)
  }
}

pub spec fn may_miss(plan: Plan, call: Call, week: Int) -> Bool {
  any start: Instant {
    is_start(plan, call, week, start) and not suits_everyone(plan, call, start)
  }
}

// A week counts if it has a call, and no reading of that call fails anyone.
pub spec fn counts(plan: Plan, call: Call, week: Int) -> Bool {
  opaque
  may_fit(plan, call, week) and not may_miss(plan, call, week)
}

pub spec fn fitting_weeks(plan: Plan, call: Call) -> Int {
  range_list(0, 52).count(week => counts(plan, call, week))
}

pub proof fn own_call_is_ignored(one: Plan, other: Plan, call: Call, week: Int) {
  require identical(one.people, other.people) and identical(one.cities, other.cities)
  claim may_fit(one, call, week) == may_fit(other, call, week)
  claim may_miss(one, call, week) == may_miss(other, call, week)

  prove every start: Instant {
    suits_everyone(one, call, start) == suits_everyone(other, call, start)
  }
}
