// The steps from a schedule and its attendees back to the plan that they were made from.
part of schedule

pub proof fn year_is_true(
  plan: Plan,
  call: Call,
  schedule: Schedule,
  attendees: [Attendee],
  verdicts: [Verdict],
) {
  require schedule.is_for(plan, call) and are_attendees(attendees, plan)
  require verdicts.size == week_count
    and every week in 0..week_count { verdicts[week] == schedule.verdict(week, attendees) }
  claim is_true_year(verdicts, plan, call)

  prove every week: Week { is_true_verdict(verdicts[week], plan, call, week) } by {
    verdict_is_true(plan, call, schedule, attendees, week)
  }

  prove weeks_held(verdicts) == held_weeks(plan)
  prove every index, verdict in verdicts {
    (verdict == :fits) == (Week.of(index) is some(week) and counts(plan, call, week))
  }

  prove weeks_that_fit(verdicts) == fitting_weeks(plan, call)
}

proof fn verdict_is_true(
  plan: Plan,
  call: Call,
  schedule: Schedule,
  attendees: [Attendee],
  week: Week,
) {
  require schedule.is_for(plan, call) and are_attendees(attendees, plan)
  claim is_true_verdict(schedule.verdict(week, attendees), plan, call, week)

  starts_are_true(plan, call, schedule, week)
  prove every start: Instant {
    if is_start(plan, call, week, start) {
      suits_all(attendees, start, call.length) == suits_everyone(plan, call, start)
    }
  } by {
    prove every index, person in plan.people {
      attendees[index].hours.fits(attendees[index].clock, start, call.length)
        == suits(plan, call, person, start)
    } by {
      fit_is_true(plan, call, person, attendees[index].clock, start)
    }
  }
}

pub proof fn fit_is_true(plan: Plan, call: Call, person: Person, clock: WallClock, start: Start) {
  require keeps_time(clock, plan, person.city)
  require plan.call.first - 28 * day <= start <= plan.call.first + 391 * day
  claim person.hours.fits(clock, start, call.length) == suits(plan, call, person, start)
}

pub proof fn move_is_true(plan: Plan, call: Call, schedule: Schedule, week: Week) {
  require schedule.is_for(plan, call)
  claim if schedule.moved(week) is some(moved) {
    change_in(plan, call, week) == :moved(moved.move)
      and keeps_time(moved.clock, plan, moved.move.city)
  } else {
    change_in(plan, call, week) is not some(:moved(_))
  }
}
