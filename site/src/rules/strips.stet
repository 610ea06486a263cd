// Lays out the day strips. They all cover the same span of real time, which is what aligns them.
import ./calendar { Instant, LocalTime, MinuteOfDay, Week, day, day_of, hour }
import ./hours { Hours }
import ./runs { Run, runs_of, tiles }
import ./schedule { Schedule }
import ./start_times { step }
import ./wall_clock { ClockChange, WallClock }

const margin = 2 * hour

pub data Span { from: Instant, minutes: Size }

// An hour of local time. The offset tells apart the two passes through an hour that's repeated.
pub data LocalHour { start: LocalTime, offset: Int }

// The span is the call's whole day and a margin, so it holds still while the call is dragged.
pub fn span_of(schedule: Schedule, week: Week) -> Span {
  // No part of the call is ever off the edge.
  claim every start in schedule.shown_starts(week) {
    result.from <= start and start + schedule.usual.length <= result.from + result.minutes
  }

  clock = schedule.clock(week)
  midnight = day_of(schedule.planned(week)) * day
  day_begins = midnight - clock.offset_at(midnight - clock.standard - clock.shift)
  before = max(margin, clock.shift)
  after = max(margin, (schedule.usual.length + clock.shift).ceil_div(hour) * hour)
  Span { from: day_begins - before, minutes: before + day + after }
}

// Returns the quarter hour of this week's day, on the call's clock, that's nearest to an instant.
pub fn nearest_time(schedule: Schedule, week: Week, instant: Instant) -> MinuteOfDay {
  minutes = schedule.clock(week).local_at(instant) - day_of(schedule.planned(week)) * day
  ((minutes + step / 2).floor_div(step) * step).clamp(0, day - step)
}

pub fn Span.hours_on(self, clock: WallClock) -> List<Run<LocalHour>> {
  // Each minute of the span is in one cell, which has the hour that the clock reads at that
  // instant.
  claim tiles(result, @minutes)
  claim every cell in result {
    cell.value.start.floor_mod(hour) == 0 and every instant: Instant {
      if cell.from <= instant - @from < cell.until {
        cell.value.start <= clock.local_at(instant) < cell.value.start + hour
          and cell.value.offset == clock.offset_at(instant)
      }
    }
  }

  runs_of(List.filled_by(@minutes, minute => {
    instant = @from + minute
    LocalHour {
      start: clock.local_at(instant).floor_div(hour) * hour,
      offset: clock.offset_at(instant),
    }
  }))
}

pub fn Span.acceptable(self, clock: WallClock, hours: Hours) -> List<Run<Bool>> {
  // A minute of the span is marked just when it's acceptable.
  claim every instant: Instant {
    if @from <= instant < @from + @minutes {
      hours.accepts(clock.local_at(instant))
        == any run in result { run.from <= instant - @from < run.until }
    }
  }

  minutes = List.filled_by(@minutes, minute => hours.accepts(clock.local_at(@from + minute)))

  runs_of(minutes).filter(run => run.value)
}

pub fn Span.changes_on(self, clock: WallClock) -> List<ClockChange> {
  clock.changes(@from, @from + @minutes - 1)
}

pub fn Span.percent(self, minutes: Int) -> F64 { F64(minutes) * 100.0 / F64(@minutes) }
