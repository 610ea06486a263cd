// Finds a time to which some weeks' calls could be moved, so that they all fit everyone.
import ./calendar { MinuteOfDay, Week, Weekday, day, minute_of }
import ./plan { time_in_week }
import ./schedule { Attendee, Series, judge }
import ./start_times { step }

pub fn offer_for(
  usual: Series,
  attendees: [Attendee],
  weeks: [Week],
  weekday: Weekday,
) -> MinuteOfDay? {
  claim if result is some(offered) {
    offered % 15 == 0 and fits_at(usual, attendees, weeks, weekday, offered)
  }

  // No quarter hour that fits is passed over, unless for a nearer one or an earlier that's as near.
  claim every time: MinuteOfDay {
    if time % 15 == 0 and fits_at(usual, attendees, weeks, weekday, time) {
      result is some(offered)
        and (distance(usual, offered) < distance(usual, time)
          or (distance(usual, offered) == distance(usual, time) and offered <= time))
    }
  }

  var best: MinuteOfDay? = none
  for time in 0..day by step {
    is_nearer = if best is some(found) {
      distance(usual, time) < distance(usual, found)
    } else {
      true
    }

    if is_nearer and fits_at(usual, attendees, weeks, weekday, time) { best = time }
  }

  best
}

fn fits_at(
  usual: Series,
  attendees: [Attendee],
  weeks: [Week],
  weekday: Weekday,
  time: MinuteOfDay,
) -> Bool {
  weeks.all(week => {
    readings = usual.clock.readings_of(time_in_week(usual.first, week, weekday, time))
    judge(readings, usual.length, attendees) == :fits
  })
}

fn distance(usual: Series, time: MinuteOfDay) -> Int { (Int(time) - minute_of(usual.first)).abs() }
