// The steps from the verdicts back to the plan that they were made from.
part of verdicts

// The headline and the band beneath it are true of the plan that was entered.
pub proof fn headline_is_true(plan: Plan) {
  claim is_true_year(verdicts_of(schedule_of(plan), attendees_of(plan)), plan, plan.call)

  year_is_true(
    plan,
    plan.call,
    schedule_of(plan),
    attendees_of(plan),
    verdicts_of(schedule_of(plan), attendees_of(plan)),
  )
}

// That's so when the usual call is tried at another time of day, too.
pub proof fn retimed_year_is_true(plan: Plan, time: MinuteOfDay) {
  spec retimed = schedule_of(plan).at(time)
  claim retimed.shows(plan)
  claim is_true_year(verdicts_of(retimed, attendees_of(plan)), plan, plan.call.at(time))

  year_is_true(
    plan,
    plan.call.at(time),
    retimed,
    attendees_of(plan),
    verdicts_of(retimed, attendees_of(plan)),
  )
}

pub proof fn year_is_true(
  plan: Plan,
  call: Call,
  schedule: Schedule,
  attendees: [Attendee],
  verdicts: [Verdict],
) {
  require schedule.is_for(plan, call) and are_attendees(attendees, plan)
  require verdicts.size == week_count
    and every week in 0..week_count { verdicts[week] == verdict_of(schedule, week, attendees) }
  claim is_true_year(verdicts, plan, call)

  prove every week: Week { is_true_verdict(verdicts[week], plan, call, week) } by {
    verdict_is_true(plan, call, schedule, attendees, week)
  }

  prove weeks_held(verdicts) == held_weeks(plan)
  prove every index, verdict in verdicts {
    (verdict == :fits) == (Week.of(index) is some(week) and counts(plan, call, week))
  }

  prove weeks_that_fit(verdicts) == fitting_weeks(plan, call)
}

proof fn verdict_is_true(
  plan: Plan,
  call: Call,
  schedule: Schedule,
  attendees: [Attendee],
  week: Week,
) {
  require schedule.is_for(plan, call) and are_attendees(attendees, plan)
  claim is_true_verdict(verdict_of(schedule, week, attendees), plan, call, week)

  starts_are_true(plan, call, schedule, week)
  prove every start: Instant {
    if is_start(plan, call, week, start) {
      suits_all(attendees, start, call.length) == suits_everyone(plan, call, start)
    }
  } by {
    prove every index, person in plan.people {
      attendees[index].hours.fits(attendees[index].clock, start, call.length)
        == suits(plan, call, person, start)
    } by {
      fit_is_true(plan, call, person, attendees[index].clock, start)
    }
  }
}

pub proof fn fit_is_true(plan: Plan, call: Call, person: Person, clock: WallClock, start: Start) {
  require keeps_time(clock, plan, person.city)
  require plan.call.first - 28 * day <= start <= plan.call.first + 391 * day
  claim person.hours.fits(clock, start, call.length) == suits(plan, call, person, start)
}
