// Says when each week's call happens, once some weeks have been moved or cancelled.
import ./calendar { Instant, LocalTime, MinuteOfDay, Week, day, week_count }
import ./changes { Move, Reading }
import ./city_clocks { clock_in, keeps_time }
import ./meaning { change_in, is_moved_start, is_start, is_usual_start, time_in }
import ./plan { Call, Plan }
import ./series { Series, series_of }
import ./wall_clock { Readings, WallClock }

part proofs/schedule

pub data MovedCall { move: Move, clock: WallClock }

pub type Entry = usual | moved(MovedCall) | cancelled

// The year's calls as they've been changed. There's an entry for each week.
pub data Schedule { usual: Series, entries: List<Entry> } where entries.size == week_count

// The entries are the plan's changes, and each move has its own city's clock.
pub spec fn are_entries(entries: [Entry], plan: Plan) -> Bool {
  entries.size == week_count and every week: Week { is_entry(entries[week], plan, week) }
}

spec fn is_entry(entry: Entry, plan: Plan, week: Week) -> Bool {
  match entry {
    :usual => plan.changes.get(week) is none
    :cancelled => plan.changes.get(week) == :cancelled
    :moved(moved) => plan.changes.get(week) == :moved(moved.move)
      and keeps_time(moved.clock, plan, moved.move.city)
  }
}

pub spec fn Schedule.is_for(self, plan: Plan, call: Call) -> Bool {
  @usual.is_for(plan, call) and are_entries(@entries, plan)
}

pub spec fn Schedule.shows(self, plan: Plan) -> Bool {
  @usual.shows(plan) and are_entries(@entries, plan)
}

pub fn schedule_of(plan: Plan) -> Schedule {
  claim result.is_for(plan, plan.call)
  claim never panics

  Schedule {
    usual: series_of(plan),
    entries: List.filled_by(week_count, week => entry_of(plan, week)),
  }
}

fn entry_of(plan: Plan, week: Week) -> Entry {
  claim is_entry(result, plan, week)

  match plan.changes.get(week) {
    none => :usual
    some(:cancelled) => :cancelled
    some(:moved(move)) => :moved(MovedCall { move, clock: clock_in(plan, move.city) })
  }
}

// Tells whether a move is within seven days of this week's usual call, on the move's own clock.
pub fn MovedCall.is_near(self, series: Series, week: Week) -> Bool {
  instant = series.measured_at(week)
  usual = series.planned(week) + @clock.offset_at(instant) - series.clock.offset_at(instant)
  usual - 7 * day <= @move.at <= usual + 7 * day
}

// Only the usual calls go to the new time.
pub fn Schedule.at(self, time: MinuteOfDay) -> Schedule {
  Schedule { ..self, usual: @usual.at(time) }
}

// A move that's too far from the usual call is passed over, so another time or anchor is scored
// just as it will be once it's been taken, and the move dropped.
pub fn Schedule.moved(self, week: Week) -> read MovedCall? {
  if @entries[week] is :moved(moved) and moved.is_near(@usual, week) { moved } else { none }
}

pub fn Schedule.is_cancelled(self, week: Week) -> Bool { @entries[week] is :cancelled }

// The city whose clock a week's call is set by. A schedule has only the anchor's clock, and not its
// name.
pub fn Schedule.city(self, week: Week, anchor: Str) -> Text { @moved(week)?.move.city else anchor }

// The clock that a week's call is set by.
pub fn Schedule.clock(self, week: Week) -> read WallClock {
  if @moved(week) is some(moved) { moved.clock } else { @usual.clock }
}

// The time on that clock. A cancelled week has the one that it would have had.
pub fn Schedule.planned(self, week: Week) -> LocalTime {
  if @moved(week) is some(moved) { moved.move.at } else { @usual.planned(week) }
}

// Both readings of a repeated time are shown, even if one was picked. A cancelled week has none.
pub fn Schedule.shown_readings(self, week: Week) -> Readings? {
  if @is_cancelled(week) { none } else { @clock(week).readings_of(@planned(week)) }
}

// A pick lapses if the city's rules are edited so that the time no longer happens twice.
pub fn Schedule.picked(self, week: Week) -> Reading? {
  reading = try (try @moved(week)).move.reading
  if @shown_readings(week) is some(:twice(_, _)) { reading } else { none }
}

// Only these decide whether the week fits. Once a reading is picked, the other is left out.
pub fn Schedule.counted_readings(self, week: Week) -> Readings? {
  readings = try @shown_readings(week)
  if readings is :twice(first, second) and @picked(week) is some(reading) {
    return :once(if reading == :first { first } else { second })
  }

  readings
}

pub fn Schedule.counted_starts(self, week: Week) -> List<Instant> {
  if @counted_readings(week) is some(readings) { readings.instants() } else { [] }
}

pub fn Schedule.shown_starts(self, week: Week) -> List<Instant> {
  claim every start in @counted_starts(week) { result.has(start) }

  if @shown_readings(week) is some(readings) { readings.instants() } else { [] }
}
