// Finds a time to which some weeks' calls could be moved, so that they all fit everyone.
import ./calendar { Instant, MinuteOfDay, Week, Weekday, day, minute_of }
import ./changes { Reading }
import ./plan { time_in_week }
import ./schedule { Attendee, Series, judge }
import ./start_times { step }

// With `may_pick`, a time that happens twice needs only one reading that fits.
pub fn offer_for(
  usual: Series,
  attendees: [Attendee],
  weeks: [Week],
  weekday: Weekday,
  may_pick: Bool = false,
) -> MinuteOfDay? {
  claim if result is some(offered) {
    offered % 15 == 0 and fits_at(usual, attendees, weeks, weekday, offered, may_pick)
  }

  // No quarter hour that fits is passed over, unless for a nearer one or an earlier that's as near.
  claim every time: MinuteOfDay {
    if time % 15 == 0 and fits_at(usual, attendees, weeks, weekday, time, may_pick) {
      result is some(offered)
        and (distance(usual, offered) < distance(usual, time)
          or (distance(usual, offered) == distance(usual, time) and offered <= time))
    }
  }

  var best: MinuteOfDay? = none
  for time in 0..day by step {
    is_nearer = if best is some(found) {
      distance(usual, time) < distance(usual, found)
    } else {
      true
    }

    if is_nearer and fits_at(usual, attendees, weeks, weekday, time, may_pick) { best = time }
  }

  best
}

// Nobody is told to give up on a quarter hour that would work. If nothing is found, then each has a
// week in which, whenever it is that the anchor's clock shows it, the call misses someone's hours.
pub proof fn nothing_found_means_nothing_fits(
  usual: Series,
  attendees: [Attendee],
  weeks: [Week],
  weekday: Weekday,
  time: MinuteOfDay,
) {
  require offer_for(usual, attendees, weeks, weekday, may_pick: true) is none and time % 15 == 0
  claim any week in weeks {
    every start: Instant {
      if usual.clock.local_at(start) == time_in_week(usual.first, week, weekday, time) {
        any attendee in attendees {
          any instant in start..start + usual.length {
            not attendee.hours.accepts(attendee.clock.local_at(instant))
          }
        }
      }
    }
  }
}

// If only one reading of this time fits, this says which. A clock goes back only once in 52 weeks.
pub fn reading_to_pick(
  usual: Series,
  attendees: [Attendee],
  weeks: [Week],
  weekday: Weekday,
  time: MinuteOfDay,
) -> Reading? {
  for week in weeks {
    readings = usual.clock.readings_of(time_in_week(usual.first, week, weekday, time))
    if readings is :twice(first, _) and judge(readings, usual.length, attendees) == :depends {
      return if judge(:once(first), usual.length, attendees) == :fits { :first } else { :second }
    }
  }

  none
}

fn fits_at(
  usual: Series,
  attendees: [Attendee],
  weeks: [Week],
  weekday: Weekday,
  time: MinuteOfDay,
  may_pick: Bool,
) -> Bool {
  weeks.all(week => {
    readings = usual.clock.readings_of(time_in_week(usual.first, week, weekday, time))
    verdict = judge(readings, usual.length, attendees)
    verdict == :fits or (may_pick and verdict == :depends)
  })
}

fn distance(usual: Series, time: MinuteOfDay) -> Int { (Int(time) - minute_of(usual.first)).abs() }
