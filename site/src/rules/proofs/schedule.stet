// The steps from a series and its attendees back to the plan that they were made from.
part of schedule

pub proof fn year_is_true(
  plan: Plan,
  call: Call,
  series: Series,
  attendees: [Attendee],
  verdicts: [Verdict],
) {
  require series.is_for(plan, call) and are_attendees(attendees, plan)
  require verdicts.size == week_count
    and every week in 0..week_count { verdicts[week] == series.verdict(week, attendees) }
  claim is_true_year(verdicts, plan, call)

  prove every week, verdict in verdicts { is_true_verdict(verdict, plan, call, week) } by {
    verdict_is_true(plan, call, series, attendees, week)
  }
}

proof fn verdict_is_true(
  plan: Plan,
  call: Call,
  series: Series,
  attendees: [Attendee],
  week: Week,
) {
  require series.is_for(plan, call) and are_attendees(attendees, plan)
  claim is_true_verdict(series.verdict(week, attendees), plan, call, week)

  readings_are_true(plan, call, series, week)
  prove every start: Instant {
    if is_start(plan, call, week, start) {
      suits_all(attendees, start, call.length) == suits_everyone(plan, call, start)
    }
  } by {
    prove every index, person in plan.people {
      attendees[index].hours.fits(attendees[index].clock, start, call.length)
        == suits(plan, call, person, start)
    } by {
      fit_is_true(plan, call, person, attendees[index].clock, start)
    }
  }
}

proof fn fit_is_true(plan: Plan, call: Call, person: Person, clock: WallClock, start: Start) {
  require keeps_time(clock, plan, person.city)
  require plan.call.first - 28 * day <= start <= plan.call.first + 391 * day
  claim person.hours.fits(clock, start, call.length) == suits(plan, call, person, start)
}
