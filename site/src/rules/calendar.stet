// All of the page's arithmetic is on whole minutes and whole days, counted from the start of 1970.
import json { Json }
import time

pub const hour = 60
pub const day = 24 * hour

// A moment, which is the same everywhere, in minutes since 1970 began in UTC. The range is wider
// than that of any date, and leaves room to add an offset.
pub type Instant = Int where -10_000_000_000 <= it <= 10_000_000_000

// The instant at which a call begins. The range leaves room for the rest of the call.
pub type Start = Int where -9_000_000_000 <= it <= 9_000_000_000

// What a local clock and calendar read, in minutes since they read the start of 1970.
pub type LocalTime = Int

pub type MinuteOfDay = Int where 0 <= it < day

// The same, but it may also be 24:00, which is the midnight that ends a day.
pub type MinuteOrMidnight = Int where 0 <= it <= day

pub const week_count = 52

// A week of the call's year, counted from that of the first call.
pub type Week = Int where 0 <= it < week_count

pub table Weekday | label: Str  | short: Str {
  monday          | "Monday"    | "Mon"
  tuesday         | "Tuesday"   | "Tue"
  wednesday       | "Wednesday" | "Wed"
  thursday        | "Thursday"  | "Thu"
  friday          | "Friday"    | "Fri"
  saturday        | "Saturday"  | "Sat"
  sunday          | "Sunday"    | "Sun"
}

pub Weekday is Json

pub const monday_to_friday: List<Weekday> = [:monday, :tuesday, :wednesday, :thursday, :friday]

pub fn day_of(local: LocalTime) -> Int {
  claim result * day <= local < (result + 1) * day

  local.floor_div(day)
}

pub fn minute_of(local: LocalTime) -> MinuteOfDay {
  claim day_of(local) * day + result == local

  local.floor_mod(day)
}

pub fn same_day_at(local: LocalTime, minute: MinuteOfDay) -> LocalTime {
  day_of(local) * day + minute
}

// Day 0 was a Thursday.
pub fn weekday_of(day_number: Int) -> Weekday { Weekday.all[(day_number + 3).floor_mod(7)] }

// Returns the number of the Monday that begins this day's week.
pub fn monday_of(day_number: Int) -> Int {
  claim weekday_of(result) == :monday and result <= day_number < result + 7

  day_number - Int(weekday_of(day_number))
}

// Returns the number of the first day with this weekday, counting from `day_number` itself.
pub fn on_or_after(day_number: time.DayNumber, weekday: Weekday) -> Int {
  claim weekday_of(result) == weekday and day_number <= result < day_number + 7

  day_number + (Int(weekday) - Int(weekday_of(day_number))).floor_mod(7)
}

pub fn date_of(local: LocalTime) -> time.Date {
  claim result.day_number() == day_of(local)

  time.Date.from_day_number(day_of(local))
}

pub spec fn new_year(year: time.Year) -> LocalTime {
  time.Date { year, month: 1, day: 1 }.day_number() * day
}

// The weekday that's written beside a date is the one that Stet's own calendar gives it.
pub proof fn weekdays_match_dates(date: time.Date) {
  claim Int(weekday_of(date.day_number())) + 1 == date.weekday()
}
