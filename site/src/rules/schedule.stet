// Follows a call through its year: when each week's call happens, and whom it suits.
import ./calendar {
  Instant, LocalTime, MinuteOfDay, Start, Week, date_of, day, day_of, minute_of, same_day_at,
  week_count,
}
import ./changes { Move, Reading }
import ./hours { Hours, Length }
import ./meaning {
  change_in, counts, fitting_weeks, held_weeks, is_moved_start, is_start, is_usual_start, may_fit,
  may_miss, suits, suits_everyone, time_in,
}
import ./plan { Call, FirstCall, Person, Plan }
import ./wall_clock { Readings, WallClock }

part proofs/schedule

pub data Attendee { name: Text, city: Text, hours: Hours, clock: WallClock }

// The usual weekly call, with the clock that it's anchored to.
pub data Series { clock: WallClock, first: FirstCall, length: Length }

pub data MovedCall { move: Move, clock: WallClock }

pub type Entry = usual | moved(MovedCall) | cancelled

// The year's calls as they've been changed. There's an entry for each week.
pub data Schedule { usual: Series, entries: List<Entry> } where entries.size == week_count

// `depends` is for a time that happens twice, when only one of its readings fits.
pub type Verdict = fits | misses | depends | skipped | cancelled

// One call as someone's own clock shows it. The offsets differ if that changes during the call.
// The last minute `runs_to` the end, unless the clock jumps at the very instant that the call ends.
pub data LocalCall {
  start: LocalTime,
  runs_to: LocalTime,
  end: LocalTime,
  start_offset: Int,
  end_offset: Int,
}

// The clock agrees with the city's row of the table, from four weeks before the first call until
// more than four after the last.
pub spec fn keeps_time(clock: WallClock, plan: Plan, city: Str) -> Bool {
  plan.cities.get(city) is some(zone)
    and clock.standard == zone.standard
    and clock.shift == (zone.daylight?.shift else 0)
    and clock.follows(zone, plan.call.first - 28 * day, plan.call.first + 392 * day)
}

pub fn clock_in(plan: Plan, city: Str) -> WallClock {
  require plan.cities.has(city)
  claim keeps_time(result, plan, city)
  claim never panics

  WallClock(plan.zone_of(city), date_of(plan.call.first).year)
}

// The series is that of this call, which is the plan's own or one within a week of it.
pub spec fn Series.is_for(self, plan: Plan, call: Call) -> Bool {
  @first == call.first
    and @length == call.length
    and keeps_time(@clock, plan, call.anchor)
    and -7 * day <= call.first - plan.call.first <= 7 * day
}

// The series is that of the plan's own call, though it may be at another time of day.
pub spec fn Series.shows(self, plan: Plan) -> Bool {
  @is_for(plan, plan.call.at(minute_of(@first)))
}

pub fn series_of(plan: Plan) -> Series {
  claim result.is_for(plan, plan.call)
  claim never panics

  Series {
    clock: clock_in(plan, plan.call.anchor),
    first: plan.call.first,
    length: plan.call.length,
  }
}

// The entries are the plan's changes, and each move has its own city's clock.
pub spec fn are_entries(entries: [Entry], plan: Plan) -> Bool {
  entries.size == week_count and every week: Week { is_entry(entries[week], plan, week) }
}

spec fn is_entry(entry: Entry, plan: Plan, week: Week) -> Bool {
  match entry {
    :usual => plan.changes.get(week) is none
    :cancelled => plan.changes.get(week) == :cancelled
    :moved(moved) => plan.changes.get(week) == :moved(moved.move)
      and keeps_time(moved.clock, plan, moved.move.city)
  }
}

pub spec fn Schedule.is_for(self, plan: Plan, call: Call) -> Bool {
  @usual.is_for(plan, call) and are_entries(@entries, plan)
}

pub spec fn Schedule.shows(self, plan: Plan) -> Bool {
  @usual.shows(plan) and are_entries(@entries, plan)
}

pub fn schedule_of(plan: Plan) -> Schedule {
  claim result.is_for(plan, plan.call)
  claim never panics

  Schedule {
    usual: series_of(plan),
    entries: List.filled_by(week_count, week => entry_of(plan, week)),
  }
}

fn entry_of(plan: Plan, week: Week) -> Entry {
  claim is_entry(result, plan, week)

  match plan.changes.get(week) {
    none => :usual
    some(:cancelled) => :cancelled
    some(:moved(move)) => :moved(MovedCall { move, clock: clock_in(plan, move.city) })
  }
}

// Drops each move that an edit has left over seven days from its usual call.
pub fn drop_far_moves(edit plan: Plan) {
  claim plan.differs_only_in_changes(old plan)
  claim every week: Week {
    plan.changes.get(week) == change_in(old plan, plan.call, week)
  }

  schedule = schedule_of(plan)
  for week in 0..week_count {
    invariant plan.differs_only_in_changes(old plan) and every each: Week {
      plan.changes.get(each)
        == if each < week {
          change_in(old plan, plan.call, each)
        } else {
          (old plan).changes.get(each)
        }
    }

    proof move_is_true(old plan, plan.call, schedule, week)
    if plan.move_in(week) is not none and schedule.moved(week) is none {
      plan.set_change(week, none)
    }
  }
}

// These are the plan's people, in order, each with their own hours and their own city's clock.
pub spec fn are_attendees(attendees: [Attendee], plan: Plan) -> Bool {
  attendees.size == plan.people.size and every index, person in plan.people {
    attendees[index].city == person.city
      and attendees[index].hours == person.hours
      and keeps_time(attendees[index].clock, plan, person.city)
  }
}

// Someone who has no name yet goes by their place in the list.
pub fn attendees_of(plan: Plan) -> List<Attendee> {
  claim never panics
  claim are_attendees(result, plan)
  claim every index, person in plan.people {
    person.name.is_blank() or result[index].name == person.name
  }

  List.filled_by(plan.people.size, index => {
    person = plan.people[index]
    name: Text = if person.name.is_blank() { "Person {index + 1}" } else { person.name }
    Attendee { name, city: person.city, hours: person.hours, clock: clock_in(plan, person.city) }
  })
}

pub fn local_call(clock: WallClock, instant: Start, length: Length) -> LocalCall {
  // Whichever clock shows it, the call begins at the same instant and ends at the same instant.
  claim result.start - result.start_offset == instant
  claim result.end - result.end_offset == instant + length

  // Someone who watches that clock sees these times on it, just as the call begins and ends.
  claim result.start == clock.local_at(instant)
  claim result.end == clock.local_at(instant + length)
  claim result.runs_to == clock.local_at(instant + length - 1) + 1

  start_offset = clock.offset_at(instant)
  end_offset = clock.offset_at(instant + length)
  LocalCall {
    start: instant + start_offset,
    runs_to: instant + length + clock.offset_at(instant + length - 1),
    end: instant + length + end_offset,
    start_offset,
    end_offset,
  }
}

// The midnight that ends a day is written with that day's date.
pub fn LocalCall.has_one_date(self) -> Bool {
  midnight = day_of(@start) * day
  midnight <= @end <= midnight + day
}

pub fn Series.at(self, time: MinuteOfDay) -> Series {
  claim day_of(result.first) == day_of(@first) and minute_of(result.first) == time
  claim result.clock == @clock and result.length == @length

  Series { ..self, first: same_day_at(@first, time) }
}

pub fn Series.planned(self, week: Week) -> LocalTime {
  // On the anchor's clock, the calls are all at the same time of day, and seven days apart.
  claim minute_of(result) == minute_of(@first) and day_of(result) == day_of(@first) + 7 * week

  @first + week * 7 * day
}

pub fn Series.readings(self, week: Week) -> Readings { @clock.readings_of(@planned(week)) }

// This is the usual call's start. If its time is skipped or repeated, it's taken from after the
// change.
pub fn Series.measured_at(self, week: Week) -> Instant {
  claim match @readings(week) {
    :once(start) | :twice(_, start) => result == start
    :skipped => @clock.local_at(result) == @planned(week) + @clock.shift
  }

  if @readings(week) is :once(start) { start } else { @planned(week) - @clock.standard }
}

// Tells whether a move is within seven days of this week's usual call, on the move's own clock.
pub fn Series.is_near(self, week: Week, moved: MovedCall) -> Bool {
  instant = @measured_at(week)
  usual = @planned(week) + moved.clock.offset_at(instant) - @clock.offset_at(instant)
  usual - 7 * day <= moved.move.at <= usual + 7 * day
}

// Only the usual calls go to the new time.
pub fn Schedule.at(self, time: MinuteOfDay) -> Schedule {
  Schedule { ..self, usual: @usual.at(time) }
}

// A move that's too far from the usual call is passed over, so another time or anchor is scored
// just as it will be once it's been taken, and the move dropped.
pub fn Schedule.moved(self, week: Week) -> read MovedCall? {
  if @entries[week] is :moved(moved) and @usual.is_near(week, moved) { moved } else { none }
}

pub fn Schedule.is_cancelled(self, week: Week) -> Bool { @entries[week] is :cancelled }

// The clock that a week's call is set by.
pub fn Schedule.clock(self, week: Week) -> read WallClock {
  if @moved(week) is some(moved) { moved.clock } else { @usual.clock }
}

// The time on that clock. A cancelled week has the one that it would have had.
pub fn Schedule.planned(self, week: Week) -> LocalTime {
  if @moved(week) is some(moved) { moved.move.at } else { @usual.planned(week) }
}

// Both readings of a repeated time are shown, even if one was picked. A cancelled week has none.
pub fn Schedule.shown_readings(self, week: Week) -> Readings? {
  if @is_cancelled(week) { none } else { @clock(week).readings_of(@planned(week)) }
}

// A pick lapses if the city's rules are edited so that the time no longer happens twice.
pub fn Schedule.picked(self, week: Week) -> Reading? {
  reading = try (try @moved(week)).move.reading
  if @shown_readings(week) is some(:twice(_, _)) { reading } else { none }
}

// Only these decide whether the week fits. Once a reading is picked, the other is left out.
pub fn Schedule.counted_readings(self, week: Week) -> Readings? {
  readings = try @shown_readings(week)
  if readings is :twice(first, second) and @picked(week) is some(reading) {
    return :once(if reading == :first { first } else { second })
  }

  readings
}

pub fn Schedule.counted_starts(self, week: Week) -> List<Instant> {
  if @counted_readings(week) is some(readings) { readings.instants() } else { [] }
}

pub fn Schedule.shown_starts(self, week: Week) -> List<Instant> {
  claim every start in @counted_starts(week) { result.has(start) }

  if @shown_readings(week) is some(readings) { readings.instants() } else { [] }
}

pub fn Schedule.verdict(self, week: Week, attendees: [Attendee]) -> Verdict {
  spec starts = @counted_starts(week)
  spec suits_some = starts.any(start => suits_all(attendees, start, @usual.length))
  spec fails_some = starts.any(start => not suits_all(attendees, start, @usual.length))
  claim (result == :cancelled) == @is_cancelled(week)
  claim (result is :fits | :depends) == suits_some
  claim (result is :misses | :depends) == fails_some

  // In a week that's said to fit, nobody is kept a minute outside their hours, whenever it is that
  // the call's clock shows its time. Only a reading that was passed over for the other is let off.
  claim every start: Instant {
    if result == :fits
        and @clock(week).local_at(start) == @planned(week)
        and (@picked(week) is none or starts.has(start)) {
      every attendee in attendees {
        every instant in start..start + @usual.length {
          attendee.hours.accepts(attendee.clock.local_at(instant))
        }
      }
    }
  }

  judge(@counted_readings(week) else return :cancelled, @usual.length, attendees)
}

pub fn judge(readings: Readings, length: Length, attendees: [Attendee]) -> Verdict {
  match readings {
    :skipped => :skipped
    :once(start) => if suits_all(attendees, start, length) { :fits } else { :misses }
    :twice(first, second) =>
      both_readings(suits_all(attendees, first, length), suits_all(attendees, second, length))
  }
}

pub fn Schedule.verdicts(self, attendees: [Attendee]) -> List<Verdict> {
  claim result.size == week_count
  claim every week in 0..week_count { result[week] == @verdict(week, attendees) }
  claim never panics

  List.filled_by(week_count, week => @verdict(week, attendees))
}

pub fn weeks_that_fit(verdicts: [Verdict]) -> Int { verdicts.count(verdict => verdict == :fits) }

pub fn weeks_held(verdicts: [Verdict]) -> Int { verdicts.count(verdict => verdict != :cancelled) }

fn suits_all(attendees: [Attendee], start: Start, length: Length) -> Bool {
  attendees.all(attendee => attendee.hours.fits(attendee.clock, start, length))
}

table both_readings(first_fits: Bool, second_fits: Bool) -> Verdict {
  true  | true  => :fits
  false | false => :misses
  _     | _     => :depends
}

pub spec fn is_true_verdict(verdict: Verdict, plan: Plan, call: Call, week: Week) -> Bool {
  (verdict is :fits | :depends) == may_fit(plan, call, week)
    and (verdict is :misses | :depends) == may_miss(plan, call, week)
    and (verdict == :cancelled) == (plan.changes.get(week) == :cancelled)
}

// These are the call's 52 weeks, each rightly judged, and the counts that are shown are right.
pub spec fn is_true_year(verdicts: [Verdict], plan: Plan, call: Call) -> Bool {
  verdicts.size == 52
    and (every week: Week { is_true_verdict(verdicts[week], plan, call, week) })
    and weeks_that_fit(verdicts) == fitting_weeks(plan, call)
    and weeks_held(verdicts) == held_weeks(plan)
}

// The headline and the band beneath it are true of the plan that was entered.
pub proof fn headline_is_true(plan: Plan) {
  claim is_true_year(schedule_of(plan).verdicts(attendees_of(plan)), plan, plan.call)

  year_is_true(
    plan,
    plan.call,
    schedule_of(plan),
    attendees_of(plan),
    schedule_of(plan).verdicts(attendees_of(plan)),
  )
}

// That's so when the usual call is tried at another time of day, too.
pub proof fn retimed_year_is_true(plan: Plan, time: MinuteOfDay) {
  spec retimed = schedule_of(plan).at(time)
  claim retimed.shows(plan)
  claim is_true_year(retimed.verdicts(attendees_of(plan)), plan, plan.call.at(time))

  year_is_true(
    plan,
    plan.call.at(time),
    retimed,
    attendees_of(plan),
    retimed.verdicts(attendees_of(plan)),
  )
}

// A usual call has no reading if the anchor's rules skip its time, and both if they repeat it.
pub proof fn readings_are_true(plan: Plan, call: Call, series: Series, week: Week) {
  require series.is_for(plan, call)
  claim every instant: Instant {
    series.readings(week).has(instant) == is_usual_start(plan, call, week, instant)
  }
}

// The readings that count are just the starts that the plan gives that week, as it's been changed.
pub proof fn starts_are_true(plan: Plan, call: Call, schedule: Schedule, week: Week) {
  require schedule.is_for(plan, call)
  claim every instant: Instant {
    schedule.counted_starts(week).has(instant) == is_start(plan, call, week, instant)
  }

  move_is_true(plan, call, schedule, week)
  if schedule.moved(week) is some(moved) {
    prove every instant: Instant {
      moved.clock.readings_of(moved.move.at).has(instant)
        == (time_in(plan, moved.move.city, instant) == moved.move.at)
    }

    prove every instant: Instant {
      schedule.counted_starts(week).has(instant) == is_moved_start(plan, moved.move, instant)
    }
  }
}
