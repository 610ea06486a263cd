// Everything that someone enters: the call, its changed weeks, the people and the city table.
import json { Json }
import unicode
import ./calendar {
  LocalTime, MinuteOfDay, Week, Weekday, day, day_of, hour, minute_of, monday_of, monday_to_friday,
  same_day_at, week_count, weekday_of,
}
import ./changes { Move, Reading, WeekChange, Weeks, Wish, all_weeks }
import ./hours { Hours, Length }
import ./zones { Zone }

pub const utc = "UTC"

// A first call is a local time in the years 2000 to 2999, which begin and end with these days.
pub const earliest_day = 10_957
pub const latest_day = 376_199

pub type FirstCall = Int where earliest_day * day <= it < (latest_day + 1) * day

// The call comes round each week at the same time on its anchor city's clock.
pub data Call { anchor: Text, first: FirstCall, length: Length }

pub data Person { name: Text, city: Text, hours: Hours }

pub type Plan {
  pub readonly cities: Map<Text, Zone>,
  pub readonly people: List<Person>,
  pub readonly call: Call,
  pub readonly changes: Map<Week, WeekChange> = Map(),
}
  claim @cities.has(@call.anchor)
  claim every person in @people { @cities.has(person.city) }
  claim every _, change in @changes {
    if change is :moved(move) { @cities.has(move.city) }
  }
  claim @cities.get(utc) == Zone { standard: 0 }
  claim not @people.is_empty()

pub Call is Json
pub Person is Json
pub Plan is Json

pub fn Plan.of(take cities: Map<Text, Zone>, take people: List<Person>, take call: Call) -> Plan? {
  has_every_city = cities.has(call.anchor) and people.all(person => cities.has(person.city))
  has_true_utc = cities.get(utc) == Zone { standard: 0 }
  if people.is_empty() or not has_every_city or not has_true_utc { return none }
  Plan { cities, people, call }
}

pub fn Plan.zone_of(self, city: Str) -> Zone {
  @cities.get(city) else panic("the city isn't in the table")
}

// Finds a city however its name is capitalized or spaced. An exact match comes first, since a link
// or the sample cities can bring in a name that differs from another only in that way.
pub fn Plan.city_named(self, typed: Str) -> Text? {
  claim if @cities.has(typed) { result == typed }
  claim if result is some(name) { @cities.has(name) }

  if @cities.has(typed) { return typed }
  @cities.keys().first_where(name => unicode.name_key(name) == unicode.name_key(typed))
}

pub spec fn Plan.uses(self, city: Str) -> Bool {
  city == @call.anchor
    or (any person in @people { person.city == city })
    or any week: Week { @move_in(week) is some(move) and move.city == city }
}

pub fn Plan.move_in(self, week: Week) -> Move? {
  if @changes.get(week) is some(:moved(move)) { move } else { none }
}

// Lists the people's cities, the anchor, and then those that moves were set by, each of them once.
pub fn Plan.cities_in_use(self) -> List<Text> {
  claim every name: Text { result.has(name) == @uses(name) }
  claim every name in result { @cities.has(name) }
  claim every later, name in result { not result[..later].has(name) }

  of_moves = all_weeks().filter_map(week => @move_in(week)?.city)
  var names = List<Text>()
  for name in @people.map(person => person.city) + [@call.anchor] + of_moves {
    if not names.has(name) { names.push(name) }
  }

  names
}

// Lists the cities whose rules would be lost if those in another table were written over them.
pub fn Plan.cities_unlike(self, others: Map<Text, Zone>) -> List<Text> {
  claim every name: Text {
    result.has(name)
      == (@cities.has(name) and others.has(name) and @cities.get(name) != others.get(name))
  }

  others.keys().filter(name => @cities.get(name) is some(zone) and others.get(name) != zone)
}

// Each change keeps the number of its week, even if a new anchor takes the call past a Sunday
// night.
pub fn Plan.set_call(edit self, take call: Call) {
  require @cities.has(call.anchor)
  claim @call == old call and identical(@people, old @people) and identical(@cities, old @cities)
  claim identical(@changes, old @changes)

  @call = call
}

// Each change stays in its Monday-to-Sunday week, or is dropped if that's no longer in the year.
pub fn Plan.start_on(edit self, first: FirstCall) {
  spec was = old self
  claim @call == Call { ..was.call, first }
    and identical(@people, was.people)
    and identical(@cities, was.cities)
  claim every week: Week {
    every former: Week {
      if @call.monday(week) == was.call.monday(former) {
        @changes.get(week) == was.changes.get(former)
      }
    }
  }

  claim every week, _ in @changes {
    any former: Week { @call.monday(week) == was.call.monday(former) }
  }

  weeks_later = (monday_of(day_of(first)) - monday_of(day_of(@call.first))) / 7
  var kept = Map<Week, WeekChange>()
  for week in 0..week_count {
    invariant every each: Week {
      kept.get(each)
        == if each < week and Week.of(each + weeks_later) is some(then) {
          @changes.get(then)
        } else {
          none
        }
    }

    former = Week.of(week + weeks_later) else continue
    if @changes.get(former) is some(change) { kept[week] = change }
  }

  @changes = kept
  @call.first = first
}

pub fn Plan.set_change(edit self, week: Week, take change: WeekChange?) {
  require if change is some(:moved(move)) { @cities.has(move.city) }
  claim @changes.get(week) == old change and @differs_only_in_week(old self, week)

  if take change is some(given) { @changes[week] = given } else { _ = @changes.swap_remove(week) }
}

pub fn Plan.change_weeks(edit self, weeks: Weeks, wish: Wish) {
  claim every week: Week {
    @changes.get(week)
      == if weeks.has(week) { @call.change_for(week, wish) } else { (old @changes).get(week) }
  }

  claim @differs_only_in_changes(old self)

  for week in 0..week_count {
    invariant @differs_only_in_changes(old self) and every each: Week {
      @changes.get(each)
        == if each < week and weeks.has(each) {
          @call.change_for(each, wish)
        } else {
          (old @changes).get(each)
        }
    }

    if weeks.has(week) { @set_change(week, @call.change_for(week, wish)) }
  }
}

// Takes a week's call to another time of its day. A moved call goes alone, and a usual one takes
// the other usual calls with it.
pub fn Plan.drag(edit self, week: Week, time: MinuteOfDay) {
  claim if (old self).move_in(week) is some(move) {
    @move_in(week) == move.retimed(time) and @differs_only_in_week(old self, week)
  } else {
    @call == (old @call).at(time) and identical(@changes, old @changes)
  }

  if @move_in(week) is some(move) {
    @set_change(week, :moved(move.retimed(time)))
  } else {
    @set_call(@call.at(time))
  }
}

// A usual call is fixed where it is, as if it had been moved there.
pub fn Plan.pick_reading(edit self, week: Week, reading: Reading) {
  spec was = (old self).move_in(week)
  claim @move_in(week) == Move {
    city: was?.city else @call.anchor,
    at: was?.at else @call.first + week * 7 * day,
    reading,
  }

  claim @differs_only_in_week(old self, week)

  move = @move_in(week) else Move { city: @call.anchor, at: @call.first + week * 7 * day }
  @set_change(week, :moved(Move { ..move, reading }))
}

pub spec fn Plan.differs_only_in_week(self, other: Plan, week: Week) -> Bool {
  @differs_only_in_changes(other) and every each: Week {
    each == week or @changes.get(each) == other.changes.get(each)
  }
}

pub spec fn Plan.differs_only_in_changes(self, other: Plan) -> Bool {
  @call == other.call and identical(@people, other.people) and identical(@cities, other.cities)
}

pub fn Plan.set_person(edit self, index: Int, take person: Person) {
  require @cities.has(person.city)

  @people[index] = person
}

pub fn Plan.add_person(edit self) {
  hours = Hours { from: 9 * hour, until: 17 * hour, days: monday_to_friday }
  @people.push(Person { name: "", city: @call.anchor, hours })
}

pub fn Plan.remove_person(edit self, index: Int) {
  require @people.size > 1

  _ = @people.remove(index)
}

pub fn Plan.set_city(edit self, name: Str, zone: Zone) {
  require name != utc

  @cities[name] = zone
}

pub fn Plan.remove_city(edit self, name: Str) {
  require name != utc and not @cities_in_use().has(name)

  _ = @cities.swap_remove(name)
}

// Moves the people in one city to another, and the anchor and any moved calls too.
pub fn Plan.relocate(edit self, from: Str, to: Str) {
  require @cities.has(to)

  if @call.anchor == from { @call.anchor = to }
  for edit person in @people {
    if person.city == from { person.city = to }
  }

  for _, edit change in @changes {
    if edit change is :moved(move) and move.city == from { move.city = to }
  }
}

// The two plans have the same call, changes and people, and the same rules for the cities that they
// use.
pub spec fn Plan.matches(self, other: Plan) -> Bool {
  @call == other.call
    and @changes == other.changes
    and @people == other.people
    and every city: Text {
      if other.uses(city) { @cities.get(city) == other.cities.get(city) }
    }
}

pub fn Plan.without_spare_cities(self) -> Plan {
  claim result.matches(self)
  claim every city, _ in result.cities { @uses(city) or city == utc }

  in_use = @cities_in_use()
  var trimmed = copy self
  for name, _ in @cities {
    invariant every city: Text {
      trimmed.cities.get(city)
        == if city == utc or in_use.has(city) or _rest.has(city) { @cities.get(city) } else { none }
    }

    if name != utc and not in_use.has(name) { trimmed.remove_city(name) }
  }

  trimmed
}

// Takes on another plan's call, changes and people, and its rules for their cities. Other cities
// are kept.
pub fn Plan.adopt(edit self, other: Plan) {
  claim @matches(other)
  claim every city: Text {
    other.uses(city) or @cities.get(city) == (old @cities).get(city)
  }

  claim never panics

  var cities = copy @cities
  in_use = other.cities_in_use()
  for done, name in in_use {
    invariant every city: Text {
      cities.get(city)
        == if in_use[..done].has(city) { other.cities.get(city) } else { @cities.get(city) }
    }

    cities[name] = other.zone_of(name)
  }

  prove cities.has(other.call.anchor) and every person in other.people { cities.has(person.city) }
  self = Plan { ..other, cities }
}

// Tells whether each place in a list surely holds the person that it did. Someone whose details
// have changed can be recognized only by a name that nobody else has.
pub fn are_same_people(before: [Person], after: [Person]) -> Bool {
  if before.size != after.size { return false }
  for index, person in after {
    has_own_name =
      not person.name.is_blank() and after.count(other => other.name == person.name) == 1
    is_same = if has_own_name { person.name == before[index].name } else { person == before[index] }
    if not is_same { return false }
  }

  true
}

pub fn Call.at(self, time: MinuteOfDay) -> Call {
  claim day_of(result.first) == day_of(@first) and result.time() == time
  claim result.anchor == @anchor and result.length == @length

  Call { ..self, first: same_day_at(@first, time) }
}

pub fn Call.time(self) -> MinuteOfDay { minute_of(@first) }

// The day that begins a usual call's Monday-to-Sunday week.
spec fn Call.monday(self, week: Week) -> Int { monday_of(day_of(@first)) + 7 * week }

pub fn Call.weekday(self) -> Weekday { weekday_of(day_of(@first)) }

// Returns a weekday and a time in the Monday-to-Sunday week of one of the usual calls.
pub fn time_in_week(
  first: FirstCall,
  week: Week,
  weekday: Weekday,
  time: MinuteOfDay,
) -> LocalTime {
  claim weekday_of(day_of(result)) == weekday and minute_of(result) == time
  claim monday_of(day_of(result)) == monday_of(day_of(first + week * 7 * day))

  (monday_of(day_of(first)) + 7 * week + Int(weekday)) * day + time
}

pub fn Call.change_for(self, week: Week, wish: Wish) -> WeekChange? {
  match wish {
    :move(weekday, time) =>
      :moved(Move { city: @anchor, at: time_in_week(@first, week, weekday, time) })
    :cancel => :cancelled
    :put_back => none
  }
}
