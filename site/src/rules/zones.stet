// A row of the city table: an offset from UTC, and the rules for daylight saving if there are any.
import json { Json }
import time
import ./calendar {
  Instant, LocalTime, MinuteOrMidnight, Weekday, date_of, day, hour, new_year, on_or_after,
}

// Minutes east of UTC. These are the furthest that any country has gone.
pub type Offset = Int where -12 * hour <= it <= 14 * hour

pub type Shift = Int where 1 <= it <= 3 * hour, "Clocks can move by 1 to 180 minutes."

// Any of the calendar's years but the last, whose summer might have no year to end in.
pub type RuleYear = Int where 0 <= it < 9999

pub table Ordinal | short: Str {
  first           | "1st"
  second          | "2nd"
  third           | "3rd"
  fourth          | "4th"
  last            | "Last"
}

// A yearly date and time, such as the last Sunday of March at 02:00. The time is what local clocks
// read just as they're changed.
pub data Rule { ordinal: Ordinal, weekday: Weekday, month: time.Month, at: MinuteOrMidnight }

pub data Daylight { shift: Shift, starts: Rule, ends: Rule } where starts.month != ends.month

pub data Zone { standard: Offset, daylight: Daylight? = none }

pub Ordinal is Json
pub Rule is Json
pub Daylight is Json
pub Zone is Json

// One unbroken spell of daylight saving time.
pub data Summer { from: Instant, until: Instant }

// The rule as someone would look it up in a printed calendar.
spec fn Rule.falls_on(self, date: time.Date) -> Bool {
  is_in_its_week = match @ordinal {
    :first => date.day <= 7
    :second => 8 <= date.day <= 14
    :third => 15 <= date.day <= 21
    :fourth => 22 <= date.day <= 28
    :last => date.day + 7 > time.days_in_month(date.year, date.month)
  }

  date.month == @month and date.weekday() == Int(@weekday) + 1 and is_in_its_week
}

pub fn Rule.local_time_in(self, year: time.Year) -> LocalTime {
  spec date = date_of(result - @at)
  claim date.year == year and @falls_on(date) and result == date.day_number() * day + @at
  claim never panics

  month = time.YearMonth { year, month: @month }
  earliest: Int = match @ordinal {
    :last => month.last_day().day_number() - 6
    else => month.first_day().day_number() + 7 * Int(@ordinal)
  }

  on_or_after(earliest, @weekday) * day + @at
}

// A summer runs from this year's change forward to the next change back. Each of those is given by
// what the clocks read just before it.
spec fn Daylight.describe(self, year: RuleYear, forward: LocalTime, back: LocalTime) -> Bool {
  (this_year, next_year) = (@ends.local_time_in(year), @ends.local_time_in(year + 1))
  is_still_to_come = this_year > forward or (this_year == forward and @ends.month > @starts.month)
  forward == @starts.local_time_in(year)
    and forward <= back
    and back == if is_still_to_come { this_year } else { next_year }
}

// Returns the summer that begins in this year. South of the equator, it ends in the next.
pub fn Zone.summer_of(self, year: RuleYear) -> Summer? {
  claim (result is none) == (@daylight is none)
  claim if result is some(summer) and @daylight is some(rules) {
    rules.describe(year, summer.from + @standard, summer.until + @standard + rules.shift)
  }

  claim never panics

  daylight = try @daylight
  last_year = if daylight.starts.month < daylight.ends.month { year } else { year + 1 }
  Summer {
    from: daylight.starts.local_time_in(year) - @standard,
    until: daylight.ends.local_time_in(last_year) - @standard - daylight.shift,
  }
}

// What a city's clock reads, going by its row of the table and the summers of every year.
pub spec fn Zone.local_at(self, instant: Int) -> Int {
  instant + @standard + if @is_summer(instant) { @daylight?.shift else 0 } else { 0 }
}

pub spec fn Zone.is_summer(self, instant: Int) -> Bool {
  any year: RuleYear {
    @summer_of(year) is some(summer) and summer.from <= instant < summer.until
  }
}

// Only the summers of nearby years can reach an instant, so a clock may leave out all the others.
pub proof fn summers_stay_near(zone: Zone, began: RuleYear, year: time.Year) {
  claim if zone.summer_of(began) is some(summer) {
    (began <= year or summer.from >= new_year(year) + 31 * day)
      and (began + 2 >= year or summer.until <= new_year(year) - 31 * day)
  }

  if zone.daylight is some(rules) {
    rule_stays_in_its_year(rules.starts, began, year)
    rule_stays_in_its_year(rules.ends, began + 1, year)
  }
}

proof fn rule_stays_in_its_year(rule: Rule, year: time.Year, other: time.Year) {
  claim if year > other { rule.local_time_in(year) >= new_year(other) + 40 * day }
  claim if year + 1 < other { rule.local_time_in(year) <= new_year(other) - 40 * day }
}

// Two different summers neither begin nor end within a month of each other.
pub spec fn Summer.is_same_or_apart(self, other: Summer) -> Bool {
  self == other
    or ((@from - other.from).abs() > 30 * day and (@until - other.until).abs() > 30 * day)
}

pub proof fn summers_stay_apart(zone: Zone, year: RuleYear, other_year: RuleYear) {
  claim if zone.summer_of(year) is some(one) and zone.summer_of(other_year) is some(other) {
    one.is_same_or_apart(other)
  }

  if zone.daylight is some(rules) {
    rule_comes_yearly(rules.starts, year, other_year)
    rule_comes_yearly(rules.ends, year, other_year)
    rule_comes_yearly(rules.ends, year + 1, other_year + 1)
  }
}

proof fn rule_comes_yearly(rule: Rule, year: time.Year, other: time.Year) {
  claim year == other or (rule.local_time_in(year) - rule.local_time_in(other)).abs() > 30 * day
}
