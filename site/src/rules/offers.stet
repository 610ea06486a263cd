// Finds a time to which some weeks' calls could be moved, so that they all fit everyone.
import ./attendees { Attendee }
import ./calendar { Instant, MinuteOfDay, Week, Weekday, day, minute_of }
import ./changes { Reading, all_weeks }
import ./plan { time_in_week }
import ./schedule { Schedule }
import ./series { Series }
import ./start_times { step }
import ./verdicts { judge }

// A time `needs_pick` if it happens twice in one of the weeks, and only that reading fits.
pub type Advice = offer(MinuteOfDay) | needs_pick(MinuteOfDay, Reading) | nothing

pub fn advice_for(usual: Series, attendees: [Attendee], weeks: [Week], weekday: Weekday) -> Advice {
  claim if result is :offer(offered) {
    offered % 15 == 0 and fits_at(usual, attendees, weeks, weekday, offered)
  }

  claim if result is :needs_pick(named, _) {
    named % 15 == 0 and may_fit_at(usual, attendees, weeks, weekday, named)
  }

  // No quarter hour that fits is passed over, unless for a nearer one or an earlier that's as near.
  claim every time: MinuteOfDay {
    if time % 15 == 0 and fits_at(usual, attendees, weeks, weekday, time) {
      result is :offer(offered) and is_preferred(usual, offered, time)
    }
  }

  // One that needs a pick is passed over only in the same way, or for one that needs none.
  claim every time: MinuteOfDay {
    if time % 15 == 0 and may_fit_at(usual, attendees, weeks, weekday, time) {
      result is :offer(_) or (result is :needs_pick(named, _) and is_preferred(usual, named, time))
    }
  }

  var advice: Advice = :nothing
  times = nearest_first(usual)
  for done, time in times {
    invariant every tried in times[..done] {
      if may_fit_at(usual, attendees, weeks, weekday, tried) {
        advice is :needs_pick(named, _) and is_preferred(usual, named, tried)
      }
    }

    invariant if advice is :needs_pick(named, _) { times[..done].has(named) }

    match advice_at(usual, attendees, weeks, weekday, time) {
      :offer(_) => return :offer(time)
      :needs_pick(_, reading) => if advice == :nothing { advice = :needs_pick(time, reading) }
      :nothing => {}
    }
  }

  advice
}

// Tells whether any one of the calls could be moved so that it fits, with a reading picked if need
// be.
pub fn could_any_week_fit(schedule: Schedule, attendees: [Attendee], weekday: Weekday) -> Bool {
  claim result == any week: Week {
    not schedule.is_cancelled(week)
      and advice_for(schedule.usual, attendees, [week], weekday) != :nothing
  }

  times = quarter_hours()
  all_weeks().any(week => {
    not schedule.is_cancelled(week)
      and times.any(time => advice_at(schedule.usual, attendees, [week], weekday, time) != :nothing)
  })
}

// This is the advice if there were only this time to try.
fn advice_at(
  usual: Series,
  attendees: [Attendee],
  weeks: [Week],
  weekday: Weekday,
  time: MinuteOfDay,
) -> Advice {
  claim (result is :offer(_)) == fits_at(usual, attendees, weeks, weekday, time)
  claim (result != :nothing) == may_fit_at(usual, attendees, weeks, weekday, time)
  claim if result is :offer(named) | :needs_pick(named, _) { named == time }

  var advice: Advice = :offer(time)
  for week in weeks {
    readings = usual.clock.readings_of(time_in_week(usual.first, week, weekday, time))
    match (judge(readings, usual.length, attendees), readings) {
      (:fits, _) => {}
      // A clock goes back only once in 52 weeks, so one pick is enough.
      (:depends, :twice(first, _)) => {
        first_fits = judge(:once(first), usual.length, attendees) == :fits
        advice = :needs_pick(time, if first_fits { :first } else { :second })
      }
      else => return :nothing
    }
  }

  advice
}

// Lists the day's quarter hours from the nearest to the usual time, and the earlier first on a tie.
fn nearest_first(usual: Series) -> List<MinuteOfDay> {
  claim every time: MinuteOfDay { result.has(time) == (time % 15 == 0) }
  claim every later, time in result {
    every earlier in 0..=later { is_preferred(usual, result[earlier], time) }
  }

  quarter_hours().sorted_by(time => (distance(usual, time), time))
}

fn quarter_hours() -> List<MinuteOfDay> {
  claim every time: MinuteOfDay { result.has(time) == (time % 15 == 0) }

  times = List.filled_by(day / step, index => MinuteOfDay(index * step))
  prove every time: MinuteOfDay { time % 15 != 0 or times[time / 15] == time }
  times
}

fn distance(usual: Series, time: MinuteOfDay) -> Int { (Int(time) - minute_of(usual.first)).abs() }

spec fn is_preferred(usual: Series, time: MinuteOfDay, other: MinuteOfDay) -> Bool {
  distance(usual, time) < distance(usual, other)
    or (distance(usual, time) == distance(usual, other) and time <= other)
}

// A move to this time fits everyone in each of the weeks.
spec fn fits_at(
  usual: Series,
  attendees: [Attendee],
  weeks: [Week],
  weekday: Weekday,
  time: MinuteOfDay,
) -> Bool {
  opaque
  every week in weeks {
    readings = usual.clock.readings_of(time_in_week(usual.first, week, weekday, time))
    judge(readings, usual.length, attendees) == :fits
  }
}

// The same, but a time that happens twice needs only one reading that fits.
spec fn may_fit_at(
  usual: Series,
  attendees: [Attendee],
  weeks: [Week],
  weekday: Weekday,
  time: MinuteOfDay,
) -> Bool {
  opaque
  every week in weeks {
    readings = usual.clock.readings_of(time_in_week(usual.first, week, weekday, time))
    judge(readings, usual.length, attendees) is :fits | :depends
  }
}

// Nobody is told to give up on a quarter hour that would work. If nothing is found, then each has a
// week in which, whenever it is that the anchor's clock shows it, the call misses someone's hours.
pub proof fn nothing_found_means_nothing_fits(
  usual: Series,
  attendees: [Attendee],
  weeks: [Week],
  weekday: Weekday,
  time: MinuteOfDay,
) {
  require advice_for(usual, attendees, weeks, weekday) == :nothing and time % 15 == 0
  claim any week in weeks {
    every start: Instant {
      if usual.clock.local_at(start) == time_in_week(usual.first, week, weekday, time) {
        any attendee in attendees {
          any instant in start..start + usual.length {
            not attendee.hours.accepts(attendee.clock.local_at(instant))
          }
        }
      }
    }
  }
}
