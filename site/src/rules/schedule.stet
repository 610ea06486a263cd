// Follows a call through its year: when each week's call happens, and whom it suits.
import ./attendees { Attendee, are_attendees, attendees_of }
import ./calendar { Instant, LocalTime, MinuteOfDay, Start, Week, day, week_count }
import ./changes { Move, Reading }
import ./city_clocks { clock_in, keeps_time }
import ./hours { Length }
import ./meaning {
  change_in, counts, fitting_weeks, held_weeks, is_moved_start, is_start, is_usual_start, may_fit,
  may_miss, suits, suits_everyone, time_in,
}
import ./plan { Call, Person, Plan }
import ./series { Series, series_of }
import ./wall_clock { Readings, WallClock }

part proofs/schedule

pub data MovedCall { move: Move, clock: WallClock }

pub type Entry = usual | moved(MovedCall) | cancelled

// The year's calls as they've been changed. There's an entry for each week.
pub data Schedule { usual: Series, entries: List<Entry> } where entries.size == week_count

// `depends` is for a time that happens twice, when only one of its readings fits.
pub type Verdict = fits | misses | depends | skipped | cancelled

// The entries are the plan's changes, and each move has its own city's clock.
pub spec fn are_entries(entries: [Entry], plan: Plan) -> Bool {
  entries.size == week_count and every week: Week { is_entry(entries[week], plan, week) }
}

spec fn is_entry(entry: Entry, plan: Plan, week: Week) -> Bool {
  match entry {
    :usual => plan.changes.get(week) is none
    :cancelled => plan.changes.get(week) == :cancelled
    :moved(moved) => plan.changes.get(week) == :moved(moved.move)
      and keeps_time(moved.clock, plan, moved.move.city)
  }
}

pub spec fn Schedule.is_for(self, plan: Plan, call: Call) -> Bool {
  @usual.is_for(plan, call) and are_entries(@entries, plan)
}

pub spec fn Schedule.shows(self, plan: Plan) -> Bool {
  @usual.shows(plan) and are_entries(@entries, plan)
}

pub fn schedule_of(plan: Plan) -> Schedule {
  claim result.is_for(plan, plan.call)
  claim never panics

  Schedule {
    usual: series_of(plan),
    entries: List.filled_by(week_count, week => entry_of(plan, week)),
  }
}

fn entry_of(plan: Plan, week: Week) -> Entry {
  claim is_entry(result, plan, week)

  match plan.changes.get(week) {
    none => :usual
    some(:cancelled) => :cancelled
    some(:moved(move)) => :moved(MovedCall { move, clock: clock_in(plan, move.city) })
  }
}

// Tells whether a move is within seven days of this week's usual call, on the move's own clock.
pub fn MovedCall.is_near(self, series: Series, week: Week) -> Bool {
  instant = series.measured_at(week)
  usual = series.planned(week) + @clock.offset_at(instant) - series.clock.offset_at(instant)
  usual - 7 * day <= @move.at <= usual + 7 * day
}

// Only the usual calls go to the new time.
pub fn Schedule.at(self, time: MinuteOfDay) -> Schedule {
  Schedule { ..self, usual: @usual.at(time) }
}

// A move that's too far from the usual call is passed over, so another time or anchor is scored
// just as it will be once it's been taken, and the move dropped.
pub fn Schedule.moved(self, week: Week) -> read MovedCall? {
  if @entries[week] is :moved(moved) and moved.is_near(@usual, week) { moved } else { none }
}

pub fn Schedule.is_cancelled(self, week: Week) -> Bool { @entries[week] is :cancelled }

// The clock that a week's call is set by.
pub fn Schedule.clock(self, week: Week) -> read WallClock {
  if @moved(week) is some(moved) { moved.clock } else { @usual.clock }
}

// The time on that clock. A cancelled week has the one that it would have had.
pub fn Schedule.planned(self, week: Week) -> LocalTime {
  if @moved(week) is some(moved) { moved.move.at } else { @usual.planned(week) }
}

// Both readings of a repeated time are shown, even if one was picked. A cancelled week has none.
pub fn Schedule.shown_readings(self, week: Week) -> Readings? {
  if @is_cancelled(week) { none } else { @clock(week).readings_of(@planned(week)) }
}

// A pick lapses if the city's rules are edited so that the time no longer happens twice.
pub fn Schedule.picked(self, week: Week) -> Reading? {
  reading = try (try @moved(week)).move.reading
  if @shown_readings(week) is some(:twice(_, _)) { reading } else { none }
}

// Only these decide whether the week fits. Once a reading is picked, the other is left out.
pub fn Schedule.counted_readings(self, week: Week) -> Readings? {
  readings = try @shown_readings(week)
  if readings is :twice(first, second) and @picked(week) is some(reading) {
    return :once(if reading == :first { first } else { second })
  }

  readings
}

pub fn Schedule.counted_starts(self, week: Week) -> List<Instant> {
  if @counted_readings(week) is some(readings) { readings.instants() } else { [] }
}

pub fn Schedule.shown_starts(self, week: Week) -> List<Instant> {
  claim every start in @counted_starts(week) { result.has(start) }

  if @shown_readings(week) is some(readings) { readings.instants() } else { [] }
}

pub fn Schedule.verdict(self, week: Week, attendees: [Attendee]) -> Verdict {
  spec starts = @counted_starts(week)
  spec suits_some = starts.any(start => suits_all(attendees, start, @usual.length))
  spec fails_some = starts.any(start => not suits_all(attendees, start, @usual.length))
  claim (result == :cancelled) == @is_cancelled(week)
  claim (result is :fits | :depends) == suits_some
  claim (result is :misses | :depends) == fails_some

  // In a week that's said to fit, nobody is kept a minute outside their hours, whenever it is that
  // the call's clock shows its time. Only a reading that was passed over for the other is let off.
  claim every start: Instant {
    if result == :fits
        and @clock(week).local_at(start) == @planned(week)
        and (@picked(week) is none or starts.has(start)) {
      every attendee in attendees {
        every instant in start..start + @usual.length {
          attendee.hours.accepts(attendee.clock.local_at(instant))
        }
      }
    }
  }

  judge(@counted_readings(week) else return :cancelled, @usual.length, attendees)
}

pub fn judge(readings: Readings, length: Length, attendees: [Attendee]) -> Verdict {
  match readings {
    :skipped => :skipped
    :once(start) => if suits_all(attendees, start, length) { :fits } else { :misses }
    :twice(first, second) =>
      both_readings(suits_all(attendees, first, length), suits_all(attendees, second, length))
  }
}

pub fn Schedule.verdicts(self, attendees: [Attendee]) -> List<Verdict> {
  claim result.size == week_count
  claim every week in 0..week_count { result[week] == @verdict(week, attendees) }
  claim never panics

  List.filled_by(week_count, week => @verdict(week, attendees))
}

pub fn weeks_that_fit(verdicts: [Verdict]) -> Int { verdicts.count(verdict => verdict == :fits) }

pub fn weeks_held(verdicts: [Verdict]) -> Int { verdicts.count(verdict => verdict != :cancelled) }

fn suits_all(attendees: [Attendee], start: Start, length: Length) -> Bool {
  attendees.all(attendee => attendee.hours.fits(attendee.clock, start, length))
}

table both_readings(first_fits: Bool, second_fits: Bool) -> Verdict {
  true  | true  => :fits
  false | false => :misses
  _     | _     => :depends
}

pub spec fn is_true_verdict(verdict: Verdict, plan: Plan, call: Call, week: Week) -> Bool {
  (verdict is :fits | :depends) == may_fit(plan, call, week)
    and (verdict is :misses | :depends) == may_miss(plan, call, week)
    and (verdict == :cancelled) == (plan.changes.get(week) == :cancelled)
}

// These are the call's 52 weeks, each rightly judged, and the counts that are shown are right.
pub spec fn is_true_year(verdicts: [Verdict], plan: Plan, call: Call) -> Bool {
  verdicts.size == 52
    and (every week: Week { is_true_verdict(verdicts[week], plan, call, week) })
    and weeks_that_fit(verdicts) == fitting_weeks(plan, call)
    and weeks_held(verdicts) == held_weeks(plan)
}

// The headline and the band beneath it are true of the plan that was entered.
pub proof fn headline_is_true(plan: Plan) {
  claim is_true_year(schedule_of(plan).verdicts(attendees_of(plan)), plan, plan.call)

  year_is_true(
    plan,
    plan.call,
    schedule_of(plan),
    attendees_of(plan),
    schedule_of(plan).verdicts(attendees_of(plan)),
  )
}

// That's so when the usual call is tried at another time of day, too.
pub proof fn retimed_year_is_true(plan: Plan, time: MinuteOfDay) {
  spec retimed = schedule_of(plan).at(time)
  claim retimed.shows(plan)
  claim is_true_year(retimed.verdicts(attendees_of(plan)), plan, plan.call.at(time))

  year_is_true(
    plan,
    plan.call.at(time),
    retimed,
    attendees_of(plan),
    retimed.verdicts(attendees_of(plan)),
  )
}

// A usual call has no reading if the anchor's rules skip its time, and both if they repeat it.
pub proof fn readings_are_true(plan: Plan, call: Call, series: Series, week: Week) {
  require series.is_for(plan, call)
  claim every instant: Instant {
    series.readings(week).has(instant) == is_usual_start(plan, call, week, instant)
  }
}

// The readings that count are just the starts that the plan gives that week, as it's been changed.
pub proof fn starts_are_true(plan: Plan, call: Call, schedule: Schedule, week: Week) {
  require schedule.is_for(plan, call)
  claim every instant: Instant {
    schedule.counted_starts(week).has(instant) == is_start(plan, call, week, instant)
  }

  move_is_true(plan, call, schedule, week)
  if schedule.moved(week) is some(moved) {
    prove every instant: Instant {
      moved.clock.readings_of(moved.move.at).has(instant)
        == (time_in(plan, moved.move.city, instant) == moved.move.at)
    }

    prove every instant: Instant {
      schedule.counted_starts(week).has(instant) == is_moved_start(plan, moved.move, instant)
    }
  }
}
