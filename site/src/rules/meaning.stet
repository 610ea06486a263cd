// What a plan means, in terms of what was entered alone. None of this runs, and it knows nothing of
// the clocks and series that the code works with. The claims in the other files lead back to it.
//
// The call is given apart from the plan, so that other anchors and times can be judged too.
import ./calendar { Instant, Week }
import ./changes { Move, WeekChange }
import ./plan { Call, Person, Plan }

// What the clocks in a city read at an instant.
pub spec fn time_in(plan: Plan, city: Str, instant: Int) -> Int {
  if plan.cities.get(city) is some(zone) { zone.local_at(instant) } else { instant }
}

// A week's usual call is at the first call's time on the anchor's clock, that many weeks on.
pub spec fn usual_time(call: Call, week: Week) -> Int { call.first + week * 7 * 24 * 60 }

pub spec fn is_usual_start(plan: Plan, call: Call, week: Week, instant: Instant) -> Bool {
  time_in(plan, call.anchor, instant) == usual_time(call, week)
}

// This is the usual call's start. If its time is skipped or repeated, it's taken from after the
// change.
pub spec fn usual_instant(plan: Plan, call: Call, week: Week) -> Int {
  zone = plan.cities.get(call.anchor) else return usual_time(call, week)
  in_winter = usual_time(call, week) - zone.standard
  in_summer = in_winter - (zone.daylight?.shift else 0)
  if zone.is_summer(in_winter) and zone.is_summer(in_summer) { in_summer } else { in_winter }
}

// On the move's own clock, it's no more than seven days from the usual call.
pub spec fn is_near(plan: Plan, call: Call, week: Week, move: Move) -> Bool {
  instant = usual_instant(plan, call, week)
  gap = time_in(plan, move.city, instant) - time_in(plan, call.anchor, instant)
  (move.at - (usual_time(call, week) + gap)).abs() <= 7 * 24 * 60
}

// The change that a week has under this call, which leaves out a move that it's too far from.
pub spec fn change_in(plan: Plan, call: Call, week: Week) -> WeekChange? {
  if plan.changes.get(week) is some(:moved(move)) and not is_near(plan, call, week, move) {
    none
  } else {
    plan.changes.get(week)
  }
}

// A moved call starts when its own city's clock reads its time: the first or last that it does, if
// a reading was picked.
pub spec fn is_moved_start(plan: Plan, move: Move, instant: Instant) -> Bool {
  time_in(plan, move.city, instant) == move.at and every other: Instant {
    if time_in(plan, move.city, other) == move.at {
      (move.reading != :first or instant <= other) and (move.reading != :second or instant >= other)
    }
  }
}

pub spec fn is_start(plan: Plan, call: Call, week: Week, instant: Instant) -> Bool {
  match change_in(plan, call, week) {
    none => is_usual_start(plan, call, week, instant)
    some(:moved(move)) => is_moved_start(plan, move, instant)
    some(:cancelled) => false
  }
}

pub spec fn suits(plan: Plan, call: Call, person: Person, start: Instant) -> Bool {
  every instant in start..start + call.length {
    person.hours.accepts(time_in(plan, person.city, instant))
  }
}

pub spec fn suits_everyone(plan: Plan, call: Call, start: Instant) -> Bool {
  every person in plan.people { suits(plan, call, person, start) }
}

pub spec fn may_fit(plan: Plan, call: Call, week: Week) -> Bool {
  any start: Instant {
    is_start(plan, call, week, start) and suits_everyone(plan, call, start)
  }
}

pub spec fn may_miss(plan: Plan, call: Call, week: Week) -> Bool {
  any start: Instant {
    is_start(plan, call, week, start) and not suits_everyone(plan, call, start)
  }
}

// A week counts if it has a call, and no reading of that call fails anyone.
pub spec fn counts(plan: Plan, call: Call, week: Week) -> Bool {
  opaque
  may_fit(plan, call, week) and not may_miss(plan, call, week)
}

pub spec fn fitting_weeks(plan: Plan, call: Call) -> Int {
  range_list(0, 52).count(week => Week.of(week) is some(each) and counts(plan, call, each))
}

pub spec fn held_weeks(plan: Plan) -> Int {
  range_list(0, 52)
    .count(week => Week.of(week) is some(each) and plan.changes.get(each) != :cancelled)
}

pub proof fn own_call_is_ignored(one: Plan, other: Plan, call: Call, week: Week) {
  require identical(one.people, other.people) and identical(one.cities, other.cities)
  require change_in(one, call, week) == change_in(other, call, week)
  claim every start: Instant {
    is_start(one, call, week, start) == is_start(other, call, week, start)
  }

  claim may_fit(one, call, week) == may_fit(other, call, week)
  claim may_miss(one, call, week) == may_miss(other, call, week)

  prove every start: Instant {
    suits_everyone(one, call, start) == suits_everyone(other, call, start)
  }
}
