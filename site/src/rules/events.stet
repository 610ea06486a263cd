// Turns the year's calls into the events of a calendar file.
import codec
import json
import sha256
import ../wording { date_text, list_text, offset_text, time_text, whose_hours }
import ./attendees { Attendee, attendees_of, names_missed }
import ./calendar { Instant, LocalTime, Week, date_of, week_count }
import ./changes { all_weeks }
import ./hours { Length }
import ./ical { escaped, folded, utc_stamp }
import ./local_calls { local_call }
import ./meaning { is_start }
import ./plan { Plan }
import ./schedule { Schedule, schedule_of, starts_are_true }

pub data Event { week: Week, start: Instant, end: Instant }

// These are the weeks whose call is skipped, or happens twice with no reading picked.
pub fn unsettled_weeks(schedule: Schedule) -> List<Week> {
  claim every week: Week {
    result.has(week)
      == (not schedule.is_cancelled(week) and schedule.counted_starts(week).size != 1)
  }

  all_weeks().filter(week => schedule.counted_readings(week) is some(:skipped | :twice(_, _)))
}

// Returns none if it would have to guess at a call, or if there are no calls.
pub fn events_of(schedule: Schedule) -> List<Event>? {
  claim (result is none)
    == ((any week: Week {
      not schedule.is_cancelled(week) and schedule.counted_starts(week).size != 1
    }) or every week: Week { schedule.is_cancelled(week) })

  claim if result is some(events) {
    (every event: Event {
      events.has(event)
        == (schedule.counted_starts(event.week).has(event.start)
          and event.end == event.start + schedule.usual.length)
    }) and every index in 1..events.size { events[index - 1].week < events[index].week }
  }

  var events = List<Event>()
  for week in 0..week_count {
    invariant every event: Event {
      events.has(event)
        == (event.week < week
          and schedule.counted_readings(event.week) == :once(event.start)
          and event.end == event.start + schedule.usual.length)
    }

    invariant every each: Week {
      each >= week or schedule.counted_readings(each) is none | some(:once(_))
    }

    invariant events.is_empty() == every each: Week { each >= week or schedule.is_cancelled(each) }
    invariant every event in events { event.week < week }

    readings = schedule.counted_readings(week) else continue
    :once(start) = readings else return none
    events.push(Event { week, start, end: start + schedule.usual.length })
  }

  if events.is_empty() { none } else { events }
}

// The events are just the calls that the plan means, each at its instant and of its length.
pub proof fn events_are_true(plan: Plan, event: Event) {
  claim if events_of(schedule_of(plan)) returns some(events) {
    events.has(event)
      == (is_start(plan, plan.call, event.week, event.start)
        and event.end == event.start + plan.call.length)
  }

  starts_are_true(plan, plan.call, schedule_of(plan), event.week)
}

pub fn calendar_of(plan: Plan, now: Instant) -> Text? {
  events = try events_of(schedule_of(plan))
  attendees = attendees_of(plan)
  title = "Weekly call: {list_text(attendees.map(attendee => attendee.name))}"
  id = fingerprint(plan)

  var lines: List<Text> = [
    "BEGIN:VCALENDAR",
    "VERSION:2.0",
    "PRODID:-//Same Moment Elsewhere//Weekly call//EN",
  ]
  for event in events {
    lines += [
      "BEGIN:VEVENT",
      "UID:{id}-{event.week + 1}@same-moment-elsewhere",
      "DTSTAMP:{utc_stamp(now)}",
      "DTSTART:{utc_stamp(event.start)}",
      "DTEND:{utc_stamp(event.end)}",
      "SUMMARY:{escaped(title)}",
      "DESCRIPTION:{escaped(description(attendees, event.start, plan.call.length))}",
      "END:VEVENT",
    ]
  }

  lines.push("END:VCALENDAR")
  lines.map(line => folded(line)).join("")
}

// This covers just what a link carries, in an order that doesn't depend on how the plan was made.
fn fingerprint(plan: Plan) -> Text {
  parts = [
    json.encode(plan.call),
    json.encode(plan.people),
    json.encode(all_weeks().map(week => plan.changes.get(week))),
    json.encode(plan.cities_in_use().map(city => plan.zone_of(city))),
  ]
  codec.hex(sha256.sha256(parts.join("\n"))[..16])
}

fn description(attendees: [Attendee], start: Instant, length: Length) -> Text {
  missed = names_missed(attendees, start, length)
  fit: Text = if missed.is_empty() {
    "Fits everyone’s hours."
  } else {
    "Outside {whose_hours(missed)}."
  }

  (attendees.map(attendee => local_times(attendee, start, length)) + [fit]).join("\n")
}

// The offsets say which is meant, if a time happens twice. Unlike the page and the message, this
// gives an end at midnight its own date.
fn local_times(attendee: Attendee, start: Instant, length: Length) -> Text {
  call = local_call(attendee.clock, start, length)
  end = if call.ends_on_its_date() { "–{time_text(call.end)}" } else { " to {in_full(call.end)}" }

  var offsets = "UTC{offset_text(call.start_offset)}"
  if call.end_offset != call.start_offset { offsets += ", then UTC{offset_text(call.end_offset)}" }
  "{attendee.name} in {attendee.city}: {in_full(call.start)}{end} ({offsets})"
}

fn in_full(local: LocalTime) -> Text {
  "{date_text(local)} {date_of(local).year}, {time_text(local)}"
}
