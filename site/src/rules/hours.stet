// Someone's acceptable hours, and whether a call fits inside them.
import json { Json }
import ./calendar {
  LocalTime, MinuteOfDay, MinuteOrMidnight, Start, Weekday, day, day_of, minute_of, weekday_of,
}
import ./wall_clock { WallClock }

pub type Length = Int where 1 <= it <= day, "A call can last from 1 to 1440 minutes."

// If `until` isn't later than `from`, the hours run past midnight. They then belong to the day on
// which they begin, so Friday's 22:00 to 06:00 includes early Saturday.
pub data Hours { from: MinuteOfDay, until: MinuteOrMidnight, days: List<Weekday> }
pub Hours is Json

pub fn Hours.length(self) -> Length {
  if @from < @until { @until - @from } else { @until + day - @from }
}

pub fn Hours.toggling(self, toggled: Weekday) -> Hours {
  Hours { ..self, days: Weekday.all.filter(weekday => @days.has(weekday) != (weekday == toggled)) }
}

// Tells whether the minute that begins at this time is acceptable.
pub fn Hours.accepts(self, local: LocalTime) -> Bool {
  spec minute = minute_of(local)
  spec is_on_today = @days.has(weekday_of(day_of(local)))
  spec was_on_yesterday = @days.has(weekday_of(day_of(local) - 1))
  claim if @from < @until { result == (is_on_today and @from <= minute < @until) }
  claim if @from >= @until {
    result == ((is_on_today and minute >= @from) or (was_on_yesterday and minute < @until))
  }

  minute_of(local - @from) < @length() and @days.has(weekday_of(day_of(local - @from)))
}

pub fn Hours.fits(self, clock: WallClock, start: Start, length: Length) -> Bool {
  // A call fits just when every minute of it does, even if the clocks change while it goes on.
  claim result == every instant in start..start + length { @accepts(clock.local_at(instant)) }
  claim never panics

  if clock.is_steady(start, start + length) {
    return @fits_at_offset(clock.offset_at(start), start, length)
  }

  for instant in start..start + length {
    if not @accepts(clock.local_at(instant)) { return false }
  }

  true
}

// The search for a better time tries thousands of calls, so this looks only at a call's two ends.
fn Hours.fits_at_offset(self, offset: Int, start: Start, length: Length) -> Bool {
  require -day < offset < day
  claim result == every instant in start..start + length { @accepts(instant + offset) }

  first = start + offset
  minutes_left = @length() - minute_of(first - @from)
  is_unbroken = @length() == day or length <= minutes_left
  prove is_unbroken or not @accepts(start + minutes_left + offset)
  is_unbroken and @accepts(first) and @accepts(first + length - 1)
}
