// Writes one week's call as a message, for people who won't see the page.
import unicode
import ../wording { date_text, length_text, list_text, time_text }
import ./calendar { Start, Week }
import ./hours { Length }
import ./plan { Plan }
import ./schedule { Attendee, LocalCall, attendees_of, local_call, schedule_of }
import ./wall_clock { WallClock }

// What the people in one city are told. `missed` names those whose hours the call is outside.
data CityLine {
  city: Text,
  clock: WallClock,
  call: LocalCall,
  names: List<Text>,
  missed: List<Text>,
}

pub fn message_of(plan: Plan, week: Week) -> Text {
  lines_of(plan, week).map(line => without_breaks(line)).join("\n")
}

fn lines_of(plan: Plan, week: Week) -> List<Text> {
  (schedule, attendees, length) = (schedule_of(plan), attendees_of(plan), plan.call.length)
  planned = schedule.planned(week)
  move = schedule.moved(week)?.move
  city = move?.city else plan.call.anchor
  readings = schedule.counted(week)
    else return ["The weekly call of {date_text(planned)} ({city}) is cancelled."]

  var lines: List<Text> = [
    "Weekly call, {length_text(length)}{if move is none { "" } else { ", moved" }}",
  ]
  (time, place) = (time_text(planned), "in {city} on {date_text(planned)}")
  match readings {
    :once(start) => lines += times_of(attendees, start, length)
    :skipped => lines.push(
      "{time} never happens {place}, as the clocks go forward. The call needs another time."
    )
    :twice(first, second) => {
      lines.push(
        "{time} happens twice {place}, as the clocks go back. It isn’t settled which is meant."
      )
      lines.push("If it’s the first:")
      lines += times_of(attendees, first, length)
      lines.push("If it’s the second:")
      lines += times_of(attendees, second, length)
    }
  }

  lines
}

fn times_of(attendees: [Attendee], start: Start, length: Length) -> List<Text> {
  city_lines(attendees, start, length).map(line => line.text())
}

fn city_lines(attendees: [Attendee], start: Start, length: Length) -> List<CityLine> {
  var lines = List<CityLine>()
  for attendee in attendees {
    if lines.any(line => line.city == attendee.city) { continue }
    locals = attendees.filter(other => other.city == attendee.city)
    lines.push(CityLine {
      city: attendee.city,
      clock: attendee.clock,
      call: local_call(attendee.clock, start, length),
      names: locals.map(local => local.name),
      missed: locals
        .filter(local => not local.hours.fits(local.clock, start, length))
        .map(local => local.name),
    })
  }

  lines
}

fn CityLine.text(self) -> Text {
  var text = "{list_text(@names)} ({@city}): {date_text(@call.start)}, {time_text(@call.start)}"
  text += if @call.has_one_date() { "–" } else { " to {date_text(@call.end)}, " }
  text += time_text(@call.end)
  notes = @clock_notes()
  if not notes.is_empty() { text += " ({notes.join("; ")})" }
  if not @missed.is_empty() {
    text += ", outside {list_text(@missed.map(name => "{name}’s"))} hours"
  }

  text
}

// Without these, the times could mean two instants, or seem to give the call another length.
fn CityLine.clock_notes(self) -> List<Text> {
  var notes = List<Text>()
  if @call.runs_to != @call.end {
    notes.push("clocks change as it ends")
  } else if @call.start_offset != @call.end_offset {
    notes.push("clocks change mid-call")
  }

  for (verb, local, offset) in [
    ("starts", @call.start, @call.start_offset),
    ("ends", @call.end, @call.end_offset),
  ] {
    :twice(first, second) = @clock.readings_of(local) else continue
    both = "{time_text(first)} and {time_text(second)} UTC"
    which = if local - offset == first { "first" } else { "second" }
    notes.push("{time_text(local)} happens twice, at {both}, and it {verb} at the {which}")
  }

  notes
}

// A name that came in a link can hold anything, and mustn't begin a line of its own.
fn without_breaks(line: Str) -> Text {
  unicode.split_where(line, char => Int(char) is 0..=31 | 127..=159 | 0x2028 | 0x2029).join(" ")
}
