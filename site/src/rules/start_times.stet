// Tries the call at every quarter hour of the anchor's day.
import ./attendees { Attendee, attendees_of }
import ./calendar { MinuteOfDay, day }
import ./meaning { fitting_weeks }
import ./plan { Plan }
import ./schedule { Schedule, schedule_of }
import ./verdicts { retimed_year_is_true, verdicts_of, weeks_that_fit }

pub const step = 15

// The number of weeks in which a call at this time fits everyone.
pub data Trial { key time: MinuteOfDay, weeks: Int }

pub fn trials(schedule: Schedule, attendees: [Attendee]) -> List<Trial> {
  claim result.size == 96
  claim every index, trial in result {
    trial.time == index * 15
      and trial.weeks == weeks_that_fit(verdicts_of(schedule.at(trial.time), attendees))
  }

  List.filled_by(day / step, index => {
    time = index * step
    Trial { time, weeks: weeks_that_fit(verdicts_of(schedule.at(time), attendees)) }
  })
}

// Each bar of the chart has the count that moving the plan's call to its time would give.
pub proof fn trials_are_true(plan: Plan, time: MinuteOfDay) {
  claim if trials(schedule_of(plan).at(time), attendees_of(plan)) returns tried {
    every trial in tried { trial.weeks == fitting_weeks(plan, plan.call.at(trial.time)) }
  }

  prove every other: MinuteOfDay {
    weeks_that_fit(verdicts_of(schedule_of(plan).at(time).at(other), attendees_of(plan)))
      == fitting_weeks(plan, plan.call.at(other))
  } by {
    retimed_year_is_true(plan, other)
  }
}

// Of the times that do best, this picks the nearest to the present one.
pub fn better_than(present: Trial, tried: [Trial]) -> Trial? {
  claim (result is none) == every trial in tried { trial.weeks <= present.weeks }
  claim if result is some(best) {
    tried.has(best) and every trial in tried { trial.weeks <= best.weeks }
  }

  best = try tried.max_by(trial => (trial.weeks, -(Int(trial.time) - present.time).abs()))
  if best.weeks > present.weeks { best } else { none }
}
