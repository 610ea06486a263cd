// The steps from a schedule back to the plan that it was made from.
part of schedule

// A usual call has no reading if the anchor's rules skip its time, and both if they repeat it.
pub proof fn readings_are_true(plan: Plan, call: Call, series: Series, week: Week) {
  require series.is_for(plan, call)
  claim every instant: Instant {
    series.readings(week).has(instant) == is_usual_start(plan, call, week, instant)
  }
}

// The readings that count are just the starts that the plan gives that week, as it's been changed.
pub proof fn starts_are_true(plan: Plan, call: Call, schedule: Schedule, week: Week) {
  require schedule.is_for(plan, call)
  claim every instant: Instant {
    schedule.counted_starts(week).has(instant) == is_start(plan, call, week, instant)
  }

  move_is_true(plan, call, schedule, week)
  if schedule.moved(week) is some(moved) {
    prove every instant: Instant {
      moved.clock.readings_of(moved.move.at).has(instant)
        == (time_in(plan, moved.move.city, instant) == moved.move.at)
    }

    prove every instant: Instant {
      schedule.counted_starts(week).has(instant) == is_moved_start(plan, moved.move, instant)
    }
  }
}

pub proof fn move_is_true(plan: Plan, call: Call, schedule: Schedule, week: Week) {
  require schedule.is_for(plan, call)
  claim if schedule.moved(week) is some(moved) {
    change_in(plan, call, week) == :moved(moved.move)
      and keeps_time(moved.clock, plan, moved.move.city)
  } else {
    change_in(plan, call, week) is not some(:moved(_))
  }
}
