// A row of the city table: an offset from UTC, and the rules for daylight saving if there are any.
import json { Json }
import time
import ./calendar { Instant, LocalTime, MinuteOrMidnight, Weekday, day, hour, on_or_after }

// Minutes east of UTC. These are the furthest that any country has gone.
pub type Offset = Int where -12 * hour <= it <= 14 * hour

pub type Shift = Int where 1 <= it <= 3 * hour, "Clocks can move by 1 to 180 minutes."

pub table Ordinal | short: Str {
  first           | "1st"
  second          | "2nd"
  third           | "3rd"
  fourth          | "4th"
  last            | "Last"
}

// A yearly date and time, such as the last Sunday of March at 02:00. The time is what local clocks
// read just as they're changed.
pub data Rule { ordinal: Ordinal, weekday: Weekday, month: time.Month, at: MinuteOrMidnight }

pub data Daylight { shift: Shift, starts: Rule, ends: Rule } where starts.month != ends.month

pub data Zone { standard: Offset, daylight: Daylight? = none }

pub Ordinal is Json
pub Rule is Json
pub Daylight is Json
pub Zone is Json

// One unbroken spell of daylight saving time.
pub data Summer { from: Instant, until: Instant }

pub fn Rule.local_time_in(self, year: time.Year) -> LocalTime {
  month = time.YearMonth { year, month: @month }
  earliest: Int = match @ordinal {
    :last => month.last_day().day_number() - 6
    else => month.first_day().day_number() + 7 * Int(@ordinal)
  }

  on_or_after(earliest, @weekday) * day + @at
}

// Returns the summer that begins in this year. South of the equator, it ends in the next.
pub fn Zone.summer_of(self, year: Int) -> Summer? {
  daylight = try @daylight
  last_year = if daylight.starts.month < daylight.ends.month { year } else { year + 1 }
  Summer {
    from: daylight.starts.local_time_in(year) - @standard,
    until: daylight.ends.local_time_in(last_year) - @standard - daylight.shift,
  }
}
