// The ways in which one week can differ from the usual call.
import json { Json }
import ./calendar {
  LocalTime, MinuteOfDay, Week, Weekday, day_of, minute_of, same_day_at, week_count,
}

pub type Reading = first | second

// A moved call has been agreed, so it has a date, a time and a clock of its own. `reading` says
// which is meant, if that clock shows the time twice.
pub data Move { city: Text, at: LocalTime, reading: Reading? = none }

pub type WeekChange = moved(Move) | cancelled

pub Reading is Json
pub Move is Json
pub WeekChange is Json

// A run of weeks, or every second one of them.
pub data Weeks { first: Week, last: Week, is_alternate: Bool = false }

// What someone can ask for in some weeks. A move's time is on the anchor's clock.
pub type Wish = move(Weekday, MinuteOfDay) | cancel | put_back

// A reading that was picked is for one time, and isn't carried to another.
pub fn Move.retimed(self, time: MinuteOfDay) -> Move {
  claim result.city == @city and day_of(result.at) == day_of(@at) and minute_of(result.at) == time

  if time == minute_of(@at) { self } else { Move { city: @city, at: same_day_at(@at, time) } }
}

pub fn Weeks.only(week: Week) -> Weeks { Weeks { first: week, last: week } }

pub fn Weeks.has(self, week: Int) -> Bool {
  @first <= week <= @last and (not @is_alternate or (week - @first) % 2 == 0)
}

pub fn Weeks.list(self) -> List<Week> {
  claim every week: Week { result.has(week) == @has(week) }

  all_weeks().filter(week => @has(week))
}

pub fn all_weeks() -> List<Week> {
  claim result.size == week_count and every week in 0..week_count { result[week] == week }

  List.filled_by(week_count, week => Week(week))
}

expect Weeks { first: 1, last: 6, is_alternate: true }.list() == [1, 3, 5]
expect Weeks { first: 49, last: 51 }.list() == [49, 50, 51] and Weeks.only(0).list() == [0]
