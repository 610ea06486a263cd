// Writes one week's call as a message, for people who won't see the page.
import unicode
import ../wording { both_instants_text, date_text, length_text, list_text, time_text, whose_hours }
import ./attendees { Attendee, are_attendees, attendees_of, names_missed }
import ./calendar { Start, Week, day }
import ./hours { Length }
import ./local_calls { LocalCall, local_call, repeated_time }
import ./meaning { suits, time_in }
import ./plan { Plan }
import ./schedule { schedule_of }
import ./verdicts { fit_is_true }
import ./wall_clock { WallClock }

// What the people in one city are told. `missed` names those whose hours the call is outside.
data CityLine {
  city: Text,
  clock: WallClock,
  call: LocalCall,
  names: List<Text>,
  missed: List<Text>,
}

pub fn message_of(plan: Plan, week: Week) -> Text {
  lines_of(plan, week).map(line => without_breaks(line)).join("\n")
}

fn lines_of(plan: Plan, week: Week) -> List<Text> {
  (schedule, attendees, length) = (schedule_of(plan), attendees_of(plan), plan.call.length)
  planned = schedule.planned(week)
  city = schedule.city(week, plan.call.anchor)
  readings = schedule.counted_readings(week)
    else return ["The weekly call of {date_text(planned)} ({city}) is cancelled."]

  var lines: List<Text> = [
    "Weekly call, {length_text(length)}{if schedule.moved(week) is none { "" } else { ", moved" }}",
  ]
  (time, place) = (time_text(planned), "in {city} on {date_text(planned)}")
  match readings {
    :once(start) => lines += times_of(attendees, start, length)
    :skipped => lines.push(
      "{time} never happens {place}, as the clocks go forward. The call needs another time."
    )
    :twice(first, second) => {
      lines.push(
        "{time} happens twice {place}, as the clocks go back. It isn’t settled which is meant."
      )
      lines.push("If it’s the first:")
      lines += times_of(attendees, first, length)
      lines.push("If it’s the second:")
      lines += times_of(attendees, second, length)
    }
  }

  lines
}

fn times_of(attendees: [Attendee], start: Start, length: Length) -> List<Text> {
  city_lines(attendees, start, length).map(line => line.text())
}

fn city_lines(attendees: [Attendee], start: Start, length: Length) -> List<CityLine> {
  claim every line in result { line.is_for(attendees, start, length) }

  // Nobody is left without a line, and no city has two.
  claim every attendee in attendees {
    any line in result { line.city == attendee.city }
  }

  claim every later, line in result {
    every earlier in 0..later { result[earlier].city != line.city }
  }

  // Ahead of anyone on a later line, there's someone on each earlier one.
  claim every later, line in result {
    every earlier in 0..later { comes_first(result[earlier].city, line.city, attendees) }
  }

  var lines = List<CityLine>()
  for done, attendee in attendees {
    invariant every line in lines {
      any index in 0..done { attendees[index].city == line.city }
    }

    if lines.any(line => line.city == attendee.city) { continue }
    locals = attendees.filter(other => other.city == attendee.city)
    lines.push(CityLine {
      city: attendee.city,
      clock: attendee.clock,
      call: local_call(attendee.clock, start, length),
      names: locals.map(local => local.name),
      missed: names_missed(locals, start, length),
    })
  }

  lines
}

// The line has just its city's people, in order, and the call on the clock of one of them.
spec fn CityLine.is_for(self, attendees: [Attendee], start: Start, length: Length) -> Bool {
  locals = attendees.filter(attendee => attendee.city == @city)
  @names == locals.map(local => local.name)
    and @missed == locals
      .filter(local => not local.hours.fits(local.clock, start, length))
      .map(local => local.name)
    and @call == local_call(@clock, start, length)
    and any attendee in attendees { attendee.city == @city and attendee.clock == @clock }
}

spec fn comes_first(city: Str, other: Str, attendees: [Attendee]) -> Bool {
  any first in 0..attendees.size {
    attendees[first].city == city and every index in 0..first { attendees[index].city != other }
  }
}

// Nobody is told a time at which their own city's clock doesn't have the call, and a line warns
// just when the call would keep someone there outside their hours.
spec fn CityLine.is_true(self, plan: Plan, start: Start) -> Bool {
  @call.start == time_in(plan, @city, start)
    and @call.end == time_in(plan, @city, start + plan.call.length)
    and @missed.is_empty() == every person in plan.people {
      person.city != @city or suits(plan, plan.call, person, start)
    }
}

pub proof fn city_lines_are_true(plan: Plan, week: Week, start: Start) {
  require schedule_of(plan).counted_starts(week).has(start)

  spec lines = city_lines(attendees_of(plan), start, plan.call.length)
  claim every line in lines { line.is_true(plan, start) }

  prove schedule_of(plan).clock(week).local_at(start) == schedule_of(plan).planned(week)
  prove every line in lines { line.is_true(plan, start) } by {
    line_is_true(line, plan, attendees_of(plan), start)
  }
}

proof fn line_is_true(line: CityLine, plan: Plan, attendees: [Attendee], start: Start) {
  require are_attendees(attendees, plan) and line.is_for(attendees, start, plan.call.length)
  require plan.call.first - 28 * day <= start <= plan.call.first + 390 * day
  claim line.is_true(plan, start)

  prove line.missed.is_empty() == every attendee in attendees {
    attendee.city != line.city or attendee.hours.fits(attendee.clock, start, plan.call.length)
  }

  prove every index, person in plan.people {
    attendees[index].hours.fits(attendees[index].clock, start, plan.call.length)
      == suits(plan, plan.call, person, start)
  } by {
    fit_is_true(plan, plan.call, person, attendees[index].clock, start)
  }
}

fn CityLine.text(self) -> Text {
  var text = "{list_text(@names)} ({@city}): {date_text(@call.start)}, {time_text(@call.start)}"
  text += if @call.has_one_date() { "–" } else { " to {date_text(@call.end)}, " }
  text += time_text(@call.end)
  notes = @clock_notes()
  if not notes.is_empty() { text += " ({notes.join("; ")})" }
  if not @missed.is_empty() { text += ", outside {whose_hours(@missed)}" }
  text
}

// Without these, the times could mean two instants, or seem to give the call another length.
fn CityLine.clock_notes(self) -> List<Text> {
  var notes = List<Text>()
  if @call.change_timing() is some(timing) { notes.push("clocks change {timing.label}") }
  for (verb, instant) in [
    ("starts", @call.start - @call.start_offset),
    ("ends", @call.end - @call.end_offset),
  ] {
    repeated = repeated_time(@clock, instant) else continue
    twice = "{time_text(repeated.local)} happens twice, at {both_instants_text(repeated)}"
    notes.push("{twice}, and it {verb} at the {repeated.meant.name}")
  }

  notes
}

// A name that came in a link can hold anything, and mustn't begin a line of its own.
fn without_breaks(line: Str) -> Text {
  unicode.split_where(line, char => Int(char) is 0..=31 | 127..=159 | 0x2028 | 0x2029).join(" ")
}
