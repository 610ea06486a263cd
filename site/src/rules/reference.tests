// A slow, plain version of the README's rules, for tests to compare with. It converts and writes
// times with Stet's own time zone library, and calls none of the page's code.
import time
import zone as library
import ./calendar { Week }
import ./changes { Move, WeekChange }
import ./hours { Hours }
import ./misses { Miss }
import ./plan { Call, Person }
import ./zones { Daylight, Rule, Zone }

pub data Reference {
  cities: Map<Text, Zone>,
  people: List<Person>,
  call: Call,
  changes: Map<Week, WeekChange>,
}

// The zone is right for three years on each side of `around`.
//
// Changes in neighboring months can leave a summer no time at all. The library would make that one
// last a year, so for those rules it's asked for each change by itself, and they're paired here.
pub fn library_zone(zone: Zone, around: Moment) -> library.Zone {
  rules = zone.daylight else return posix_zone(zone)
  if rules.ends.month != rules.starts.month % 12 + 1 { return posix_zone(zone) }

  far_off = Rule { ..rules.starts, month: (rules.starts.month + 5) % 12 + 1 }
  forwards = posix_zone(Zone { ..zone, daylight: Daylight { ..rules, ends: far_off } })
  backs = posix_zone(Zone { ..zone, daylight: Daylight { ..rules, starts: far_off } })
  var changes = List<(Moment, library.Offset)>(), from = around - 24h * 365 * 4
  for _ in 0..16 {
    from = forwards.next_change(from) else panic("the clocks stopped changing")
    if not forwards.offset_at(from).dst { continue }
    until = backs.next_change(from - 24h) else panic("the clocks stopped changing")
    if from < until {
      changes.push((from, forwards.offset_at(from)))
      changes.push((until, backs.offset_at(until)))
    }
  }

  library.Zone.from_changes(library.Offset { seconds: zone.standard * 60, name: "STD" }, changes)
}

fn posix_zone(zone: Zone) -> library.Zone {
  var posix = "STD{posix_time(-zone.standard)}"
  if zone.daylight is some(daylight) {
    posix += "DST{posix_time(-zone.standard - daylight.shift)}"
    posix += ",{posix_rule(daylight.starts)},{posix_rule(daylight.ends)}"
  }

  library.parse_posix(posix) else panic("the library refused the rules")
}

pub fn moment_of(minutes: Int) -> Moment { Moment.from_ms(minutes * 60_000) }

pub fn minutes_of(moment: Moment) -> Int { moment.ms() / 60_000 }

pub fn local_on(zone: library.Zone, instant: Int) -> Int {
  instant + zone.offset_at(moment_of(instant)).seconds / 60
}

pub fn written(pattern: Str, local: Int) -> Text { library.format(pattern, moment_of(local)) }

pub fn Reference.zone_in(self, city: Str) -> library.Zone {
  library_zone(@cities.get(city) else panic("there's no such city"), moment_of(@call.first))
}

pub fn Reference.local_in(self, city: Str, instant: Int) -> Int {
  local_on(@zone_in(city), instant)
}

pub fn Reference.cities_in_use(self) -> List<Text> {
  names =
    @people.map(person => person.city) + [@call.anchor] + List.filled_by(52, week => @city_of(week))
  Map.of(names, name => (name, true)).keys()
}

pub fn Reference.usual(self, week: Int) -> Int { @call.first + week * 10_080 }

pub fn Reference.move_in(self, week: Int) -> Move? {
  if @changes.get(week) is some(:moved(move)) { move } else { none }
}

pub fn Reference.is_cancelled(self, week: Int) -> Bool { @changes.get(week) == :cancelled }

pub fn Reference.city_of(self, week: Int) -> Text { @move_in(week)?.city else @call.anchor }

pub fn Reference.planned(self, week: Int) -> Int { @move_in(week)?.at else @usual(week) }

// The plan as it is after an edit of the call, which drops any move that's over seven days from it.
pub fn Reference.with_call(self, call: Call) -> Reference {
  edited = Reference { ..self, call }
  var kept = copy edited
  kept.changes.retain((week, change) => {
    :moved(move) = change else return true
    (move.at - edited.usual(week) - edited.gap(call.anchor, move.city, week)).abs() <= 10_080
  })

  kept
}

fn Reference.lookup(self, city: Str, local: Int) -> library.LocalResult {
  moment = moment_of(local)
  wall = library.LocalTime { date: time.date(moment), time: time.time_of_day(moment) }
  @zone_in(city).to_moment(wall)
}

pub fn Reference.starts(self, week: Int) -> List<Int> {
  if @is_cancelled(week) { [] } else { @instants_of(@city_of(week), @planned(week)) }
}

pub fn Reference.counted(self, week: Int) -> List<Int> {
  starts = @starts(week)
  if starts.size == 2 and @move_in(week)?.reading is some(reading) {
    [starts[Int(reading)]]
  } else {
    starts
  }
}

pub fn Reference.instants_of(self, city: Str, local: Int) -> List<Int> {
  match @lookup(city, local) {
    :skipped(_, _) => []
    :unique(only) => [minutes_of(only)]
    :ambiguous(first, second) => [minutes_of(first), minutes_of(second)]
  }
}

pub fn Reference.suits(self, person: Person, start: Int) -> Bool {
  zone = @zone_in(person.city)
  for instant in start..start + @call.length {
    if not is_free(person.hours, local_on(zone, instant)) { return false }
  }

  true
}

// Looks for the hours a minute at a time, on the person's own clock.
pub fn Reference.miss(self, person: Person, start: Int) -> Miss? {
  if @suits(person, start) { return none }
  (hours, zone) = (person.hours, @zone_in(person.city))
  minutes = List.filled_by(@call.length, minute => local_on(zone, start + minute))
  (begins, ends) = (minutes[0], minutes[minutes.size - 1] + 1)

  var closed = begins
  if is_free(hours, begins) {
    for local in minutes {
      if not is_free(hours, local) { break }
      closed = max(closed, local)
    }

    while closed < ends and is_free(hours, closed) { closed += 1 }
  } else {
    if not is_picked(hours, begins) { return :day_off }
    var opens = begins
    while is_picked(hours, opens) and not is_free(hours, opens) { opens += 1 }
    while is_picked(hours, closed - 1) and not is_free(hours, closed - 1) { closed -= 1 }
    is_next_nearer = is_free(hours, opens) and opens - begins < ends - closed
    if is_next_nearer or not is_free(hours, closed - 1) { return :starts_early(opens - begins) }
  }

  if ends > closed { :ends_late(ends - closed) } else { :clock_change }
}

pub fn Reference.verdicts(self) -> List<Text> {
  List.filled_by(52, week => {
    if @is_cancelled(week) { return "cancelled" }
    match @counted(week).map(start => @people.all(person => @suits(person, start))) {
      [] => "skipped"
      [true] | [true, true] => "fits"
      [false] | [false, false] => "misses"
      else => "depends"
    }
  })
}

pub fn Reference.score(self) -> Int { @verdicts().count(verdict => verdict == "fits") }

pub fn Reference.total(self) -> Int { 52 - @changes.count((_, change) => change == :cancelled) }

// Lists each pair of cities whose gap isn't what it was a week before, with its old and new size.
pub fn Reference.gap_changes(self, week: Int) -> List<(Text, Text, Int, Int)> {
  var changes = List<(Text, Text, Int, Int)>()
  cities = @cities_in_use()
  for index, other in cities {
    for one in cities[..index] {
      (was, now) = (@gap(one, other, week - 1), @gap(one, other, week))
      if was != now { changes.push((one, other, was, now)) }
    }
  }

  changes
}

// The same plan under each anchor that the page should offer.
pub fn Reference.alternatives(self) -> List<Reference> {
  var week = 0
  while @instants_of(@call.anchor, @usual(week)).size != 1 { week += 1 }
  anchors = @cities_in_use().filter(city => city != "UTC") + ["UTC"]
  anchors.filter_map(anchor => {
    first = @local_in(anchor, @instants_of(@call.anchor, @usual(week))[0]) - week * 10_080
    if time.date(moment_of(first)).year is not 2000..=2999 { return none }
    @with_call(Call { anchor, first, length: @call.length })
  })
}

pub fn Reference.message(self, week: Int) -> Text {
  if @is_cancelled(week) {
    return "The weekly call of {written("%a %-d %b", @usual(week))} ({@call.anchor}) is cancelled."
  }

  moved = if @move_in(week) is none { "" } else { ", moved" }
  time = written("%H:%M", @planned(week))
  place = "in {@city_of(week)} on {written("%a %-d %b", @planned(week))}"
  "Weekly call, {duration(@call.length)}{moved}\n" + match @counted(week) {
    [only] => @city_lines(only)
    [first, second] =>
      "{time} happens twice {place}, as the clocks go back. It isn’t settled which is meant.\n"
        + "If it’s the first:\n{@city_lines(first)}\nIf it’s the second:\n{@city_lines(second)}"
    else => "{time} never happens {place}, as the clocks go forward. The call needs another time."
  }
}

fn Reference.city_lines(self, start: Int) -> Text {
  var names = Map<Text, List<Text>>(), missed = Map<Text, List<Text>>()
  for index, person in @people {
    name: Text = if person.name.is_blank() { "Person {index + 1}" } else { person.name }
    names.get_or_insert(person.city, []).push(name)
    if not @suits(person, start) { missed.get_or_insert(person.city, []).push("{name}’s") }
  }

  names
    .map((city, here) => {
      outside = missed.get(city).map(whose => ", outside {listed(whose)} hours") else ""
      "{listed(here)} ({city}): {@times_in(city, start)}{outside}"
    })
    .join("\n")
}

fn Reference.times_in(self, city: Str, start: Int) -> Text {
  end = start + @call.length
  (begins, ends) = (@local_in(city, start), @local_in(city, end))
  is_one_date = ends / 1440 == begins / 1440 or ends == (begins / 1440 + 1) * 1440
  times = written("%a %-d %b, %H:%M", begins)
    + written(if is_one_date { "–%H:%M" } else { " to %a %-d %b, %H:%M" }, ends)

  var notes = List<Text>()
  if ends != @local_in(city, end - 1) + 1 {
    notes.push("clocks change as it ends")
  } else if ends != begins + @call.length {
    notes.push("clocks change mid-call")
  }

  for instant in [start, end] {
    local = @local_in(city, instant)
    [first, second] = @instants_of(city, local) else continue
    notes.push(
      written("%H:%M happens twice, ", local)
        + written("at %H:%M ", first)
        + written("and %H:%M UTC, ", second)
        + "and it {if instant == start { "starts" } else { "ends" }} "
        + "at the {if instant == second { "second" } else { "first" }}"
    )
  }

  if notes.is_empty() { times } else { "{times} ({notes.join("; ")})" }
}

fn listed(items: [Text]) -> Text {
  var text = ""
  for index, item in items {
    if index > 0 {
      text += if index == items.size - 1 { " and " } else { ", " }
    }

    text += item
  }

  text
}

pub fn duration(minutes: Int) -> Text {
  parts: List<Text> = ["{minutes / 60} h", "{minutes % 60} min"]
  parts.filter(part => not part.starts_with("0")).join(" ")
}

fn Reference.gap(self, one: Str, other: Str, week: Int) -> Int {
  instant = match @lookup(@call.anchor, @usual(week)) {
    :unique(moment) | :ambiguous(_, moment) | :skipped(_, moment) => minutes_of(moment)
  }

  @local_in(other, instant) - @local_in(one, instant)
}

// Tries the hours that open on this day, and those that opened the day before.
pub fn is_free(hours: Hours, local: Int) -> Bool {
  [local / 1440 - 1, local / 1440].any(number => {
    opens = number * 1440 + hours.from
    closes = number * 1440 + hours.until + if hours.until <= hours.from { 1440 } else { 0 }
    weekday = time.Date.from_day_number(number).weekday()
    opens <= local < closes and hours.days.any(picked => Int(picked) + 1 == weekday)
  })
}

fn is_picked(hours: Hours, local: Int) -> Bool {
  hours.days.any(picked => Int(picked) + 1 == time.date(moment_of(local)).weekday())
}

fn posix_time(minutes: Int) -> Text {
  "{if minutes < 0 { "-" } else { "" }}{minutes.abs() / 60}:{(minutes.abs() % 60).zero_pad(2)}"
}

fn posix_rule(rule: Rule) -> Text {
  "M{rule.month}.{Int(rule.ordinal) + 1}.{(Int(rule.weekday) + 1) % 7}/{posix_time(rule.at)}"
}
