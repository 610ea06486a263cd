// Judges whether each week's call fits everyone, and counts the weeks that do.
import ./attendees { Attendee, are_attendees, attendees_of }
import ./calendar { Instant, MinuteOfDay, Start, Week, day, week_count }
import ./city_clocks { keeps_time }
import ./hours { Length }
import ./meaning {
  counts, fitting_weeks, held_weeks, is_start, may_fit, may_miss, suits, suits_everyone,
}
import ./plan { Call, Person, Plan }
import ./schedule { Schedule, schedule_of, starts_are_true }
import ./wall_clock { Readings, WallClock }

part proofs/verdicts

// `depends` is for a time that happens twice, when only one of its readings fits.
pub type Verdict = fits | misses | depends | skipped | cancelled

pub fn verdict_of(schedule: Schedule, week: Week, attendees: [Attendee]) -> Verdict {
  spec starts = schedule.counted_starts(week)
  spec suits_some = starts.any(start => suits_all(attendees, start, schedule.usual.length))
  spec fails_some = starts.any(start => not suits_all(attendees, start, schedule.usual.length))
  claim (result == :cancelled) == schedule.is_cancelled(week)
  claim (result is :fits | :depends) == suits_some
  claim (result is :misses | :depends) == fails_some

  // In a week that's said to fit, nobody is kept a minute outside their hours, whenever it is that
  // the call's clock shows its time. Only a reading that was passed over for the other is let off.
  claim every start: Instant {
    if result == :fits
        and schedule.clock(week).local_at(start) == schedule.planned(week)
        and (schedule.picked(week) is none or starts.has(start)) {
      every attendee in attendees {
        every instant in start..start + schedule.usual.length {
          attendee.hours.accepts(attendee.clock.local_at(instant))
        }
      }
    }
  }

  judge(schedule.counted_readings(week) else return :cancelled, schedule.usual.length, attendees)
}

pub fn judge(readings: Readings, length: Length, attendees: [Attendee]) -> Verdict {
  match readings {
    :skipped => :skipped
    :once(start) => if suits_all(attendees, start, length) { :fits } else { :misses }
    :twice(first, second) =>
      both_readings(suits_all(attendees, first, length), suits_all(attendees, second, length))
  }
}

pub fn verdicts_of(schedule: Schedule, attendees: [Attendee]) -> List<Verdict> {
  claim result.size == week_count
  claim every week in 0..week_count { result[week] == verdict_of(schedule, week, attendees) }
  claim never panics

  List.filled_by(week_count, week => verdict_of(schedule, week, attendees))
}

pub fn weeks_that_fit(verdicts: [Verdict]) -> Int { verdicts.count(verdict => verdict == :fits) }

pub fn weeks_held(verdicts: [Verdict]) -> Int { verdicts.count(verdict => verdict != :cancelled) }

fn suits_all(attendees: [Attendee], start: Start, length: Length) -> Bool {
  attendees.all(attendee => attendee.hours.fits(attendee.clock, start, length))
}

table both_readings(first_fits: Bool, second_fits: Bool) -> Verdict {
  true  | true  => :fits
  false | false => :misses
  _     | _     => :depends
}

pub spec fn is_true_verdict(verdict: Verdict, plan: Plan, call: Call, week: Week) -> Bool {
  (verdict is :fits | :depends) == may_fit(plan, call, week)
    and (verdict is :misses | :depends) == may_miss(plan, call, week)
    and (verdict == :cancelled) == (plan.changes.get(week) == :cancelled)
}

// These are the call's 52 weeks, each rightly judged, and the counts that are shown are right.
pub spec fn is_true_year(verdicts: [Verdict], plan: Plan, call: Call) -> Bool {
  verdicts.size == 52
    and (every week: Week { is_true_verdict(verdicts[week], plan, call, week) })
    and weeks_that_fit(verdicts) == fitting_weeks(plan, call)
    and weeks_held(verdicts) == held_weeks(plan)
}
