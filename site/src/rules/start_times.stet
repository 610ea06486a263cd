// Tries the call at every quarter hour of the anchor's day.
import ./calendar { MinuteOfDay, day }
import ./schedule { Attendee, Series, weeks_that_fit }

pub const step = 15

// The number of weeks in which a call at this time fits everyone.
pub data Trial { key time: MinuteOfDay, weeks: Int }

pub fn trials(series: Series, attendees: [Attendee]) -> List<Trial> {
  List.filled_by(day / step, index => {
    time = index * step
    Trial { time, weeks: weeks_that_fit(series.at(time).verdicts(attendees)) }
  })
}

// Of the times that do best, this picks the nearest to the present one.
pub fn better_than(present: Trial, tried: [Trial]) -> Trial? {
  claim (result is none) == every trial in tried { trial.weeks <= present.weeks }
  claim if result is some(best) {
    tried.has(best) and every trial in tried { trial.weeks <= best.weeks }
  }

  best = try tried.max_by(trial => (trial.weeks, -(Int(trial.time) - present.time).abs()))
  if best.weeks > present.weeks { best } else { none }
}
