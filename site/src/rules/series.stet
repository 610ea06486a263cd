// The year's usual calls, before any week is changed.
import ./calendar { Instant, LocalTime, MinuteOfDay, Week, day, day_of, minute_of, same_day_at }
import ./city_clocks { clock_in, keeps_time }
import ./hours { Length }
import ./plan { Call, FirstCall, Plan }
import ./wall_clock { Readings, WallClock }

// The usual weekly call, with the clock that it's anchored to.
pub data Series { clock: WallClock, first: FirstCall, length: Length }

// The series is that of this call, which is the plan's own or one within a week of it.
pub spec fn Series.is_for(self, plan: Plan, call: Call) -> Bool {
  @first == call.first
    and @length == call.length
    and keeps_time(@clock, plan, call.anchor)
    and -7 * day <= call.first - plan.call.first <= 7 * day
}

// The series is that of the plan's own call, though it may be at another time of day.
pub spec fn Series.shows(self, plan: Plan) -> Bool {
  @is_for(plan, plan.call.at(minute_of(@first)))
}

pub fn series_of(plan: Plan) -> Series {
  claim result.is_for(plan, plan.call)
  claim never panics

  Series {
    clock: clock_in(plan, plan.call.anchor),
    first: plan.call.first,
    length: plan.call.length,
  }
}

pub fn Series.at(self, time: MinuteOfDay) -> Series {
  claim day_of(result.first) == day_of(@first) and minute_of(result.first) == time
  claim result.clock == @clock and result.length == @length

  Series { ..self, first: same_day_at(@first, time) }
}

pub fn Series.planned(self, week: Week) -> LocalTime {
  // On the anchor's clock, the calls are all at the same time of day, and seven days apart.
  claim minute_of(result) == minute_of(@first) and day_of(result) == day_of(@first) + 7 * week

  @first + week * 7 * day
}

pub fn Series.readings(self, week: Week) -> Readings { @clock.readings_of(@planned(week)) }

// This is the usual call's start. If its time is skipped or repeated, it's taken from after the
// change.
pub fn Series.measured_at(self, week: Week) -> Instant {
  claim match @readings(week) {
    :once(start) | :twice(_, start) => result == start
    :skipped => @clock.local_at(result) == @planned(week) + @clock.shift
  }

  if @readings(week) is :once(start) { start } else { @planned(week) - @clock.standard }
}
