// How the page writes times, dates and lists.
import time
import ./rules/calendar { LocalTime, date_of, day_of, hour, minute_of, weekday_of }
import ./rules/changes { Reading }
import ./rules/local_calls { RepeatedTime }

// Writes a count of minutes as 05:30. A whole day is 24:00.
pub fn hours_and_minutes(minutes: Int) -> Text {
  "{(minutes / hour).zero_pad(2)}:{(minutes % hour).zero_pad(2)}"
}

pub fn time_text(local: LocalTime) -> Text { hours_and_minutes(minute_of(local)) }

// A term of a sum has a space after its sign, as in "− 05:00", and an offset has none.
pub fn offset_text(minutes: Int) -> Text { "{sign_of(minutes)}{hours_and_minutes(minutes.abs())}" }

pub fn term_text(minutes: Int) -> Text { "{sign_of(minutes)} {hours_and_minutes(minutes.abs())}" }

fn sign_of(minutes: Int) -> Str {
  if minutes < 0 { "−" } else { "+" }
}

pub fn month_text(month: time.Month) -> Text { time.month_names[month - 1].first_bytes(3) }

pub fn day_and_month(local: LocalTime) -> Text {
  date = date_of(local)
  "{date.day} {month_text(date.month)}"
}

pub fn date_text(local: LocalTime) -> Text {
  "{weekday_of(day_of(local)).short} {day_and_month(local)}"
}

pub fn date_and_time(local: LocalTime) -> Text { "{date_text(local)} {time_text(local)}" }

pub fn day_and_long_month(local: LocalTime) -> Text {
  date = date_of(local)
  "{date.day} {time.month_names[date.month - 1]}"
}

pub fn long_date_text(local: LocalTime) -> Text {
  "{weekday_of(day_of(local)).label} {day_and_long_month(local)} {date_of(local).year}"
}

pub fn length_text(minutes: Int) -> Text {
  if minutes < hour { return "{minutes} min" }
  if minutes % hour == 0 { return "{minutes / hour} h" }
  "{minutes / hour} h {minutes % hour} min"
}

pub fn reading_name(index: Int, picked: Reading?) -> Text {
  name = if index == 0 { "First reading" } else { "Second reading" }
  chosen = picked else return name
  if Int(chosen) == index { "{name}, picked" } else { "{name}, not counted" }
}

pub fn both_instants_text(repeated: RepeatedTime) -> Text {
  "{time_text(repeated.first)} and {time_text(repeated.second)} UTC"
}

pub fn whose_hours(names: [Text]) -> Text { "{list_text(names.map(name => "{name}’s"))} hours" }

// What a link or an example would take the place of.
pub fn replaced_text(has_changes: Bool) -> Text {
  changes = if has_changes { ", its changed weeks" } else { "" }
  "It replaces the call{changes} and the people that you have here, and your rules for its cities."
}

pub fn list_text(items: [Text], last_word: Str = "and") -> Text {
  if items.size < 2 { return items.join("") }
  "{items[..items.size - 1].join(", ")} {last_word} {items[items.size - 1]}"
}

expect [45, 60, 135].map(length_text) == ["45 min", "1 h", "2 h 15 min"]
expect list_text(["Ann"]) == "Ann" and list_text(["Ann", "Bo", "Cy"]) == "Ann, Bo and Cy"
expect date_text(-1) == "Wed 31 Dec" and time_text(-1) == "23:59"
expect whose_hours(["Ann", "Bo"]) == "Ann’s and Bo’s hours"
