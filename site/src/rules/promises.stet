// What changing weeks must never do to the calls that the page shows. None of this runs.
import ./attendees { Attendee }
import ./calendar { Instant, MinuteOfDay, Week, Weekday }
import ./changes { Move }
import ./meaning { change_in, is_moved_start, is_start, own_call_is_ignored }
import ./plan { Plan, time_in_week }
import ./schedule { schedule_of, starts_are_true }
import ./series { series_of }
import ./verdicts { judge, verdict_of }

// Each edit of some weeks claims these two things of every other week.
pub proof fn other_weeks_keep_their_calls(before: Plan, after: Plan, week: Week) {
  require after.differs_only_in_changes(before)
  require after.changes.get(week) == before.changes.get(week)
  claim every instant: Instant {
    schedule_of(after).counted_starts(week).has(instant)
      == schedule_of(before).counted_starts(week).has(instant)
  }

  starts_are_true(before, before.call, schedule_of(before), week)
  starts_are_true(after, after.call, schedule_of(after), week)
  own_call_is_ignored(before, after, before.call, week)
}

pub proof fn unchanged_week_is_usual(plan: Plan, week: Week, attendees: [Attendee]) {
  require plan.changes.get(week) is none

  spec usual = series_of(plan).readings(week)
  claim schedule_of(plan).shown_readings(week) == usual
    and schedule_of(plan).counted_readings(week) == usual
  claim verdict_of(schedule_of(plan), week, attendees) == judge(usual, plan.call.length, attendees)
}

// `after` is what setting any call, and then dropping the far moves, leaves. A move that's still
// there starts just when it did, since `is_moved_start` knows nothing of the usual call.
pub proof fn moved_call_never_shifts(before: Plan, after: Plan, week: Week, move: Move) {
  require before.move_in(week) == move and identical(after.cities, before.cities)
  require after.changes.get(week) == change_in(before, after.call, week)
  claim after.changes.get(week) is none or every instant: Instant {
    schedule_of(after).counted_starts(week).has(instant) == is_moved_start(before, move, instant)
  }

  starts_are_true(after, after.call, schedule_of(after), week)
}

// A move that's just been made is never dropped as too far, and is judged as `advice_for` judged
// it.
pub proof fn new_move_is_as_offered(
  plan: Plan,
  week: Week,
  weekday: Weekday,
  time: MinuteOfDay,
  attendees: [Attendee],
) {
  require plan.changes.get(week) == plan.call.change_for(week, :move(weekday, time))

  spec readings =
    series_of(plan).clock.readings_of(time_in_week(plan.call.first, week, weekday, time))
  claim change_in(plan, plan.call, week) == plan.changes.get(week)
  claim verdict_of(schedule_of(plan), week, attendees)
    == judge(readings, plan.call.length, attendees)
}
