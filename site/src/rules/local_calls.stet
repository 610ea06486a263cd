// What one city's clock shows of one call.
import ./calendar { Instant, LocalTime, Start, day, day_of }
import ./changes { Reading }
import ./hours { Length }
import ./wall_clock { WallClock }

// One call as someone's own clock shows it. The offsets differ if that changes during the call.
// The last minute `runs_to` the end, unless the clock jumps at the very instant that the call ends.
pub data LocalCall {
  start: LocalTime,
  runs_to: LocalTime,
  end: LocalTime,
  start_offset: Int,
  end_offset: Int,
}

// When, in the course of a call, a clock changes.
pub table ChangeTiming | label: Str {
  mid_call             | "mid-call"
  at_end               | "as it ends"
}

// A clock reads `local` at two instants, and one of them is `meant`.
pub data RepeatedTime { local: LocalTime, first: Instant, second: Instant, meant: Reading }

pub fn local_call(clock: WallClock, instant: Start, length: Length) -> LocalCall {
  // Whichever clock shows it, the call begins at the same instant and ends at the same instant.
  claim result.start - result.start_offset == instant
  claim result.end - result.end_offset == instant + length

  // Someone who watches that clock sees these times on it, just as the call begins and ends.
  claim result.start == clock.local_at(instant)
  claim result.end == clock.local_at(instant + length)
  claim result.runs_to == clock.local_at(instant + length - 1) + 1

  start_offset = clock.offset_at(instant)
  end_offset = clock.offset_at(instant + length)
  LocalCall {
    start: instant + start_offset,
    runs_to: instant + length + clock.offset_at(instant + length - 1),
    end: instant + length + end_offset,
    start_offset,
    end_offset,
  }
}

// The midnight that ends a day is written with that day's date.
pub fn LocalCall.has_one_date(self) -> Bool {
  midnight = day_of(@start) * day
  midnight <= @end <= midnight + day
}

// This differs from `has_one_date` only for a call that ends at midnight, which here is the next
// day's.
pub fn LocalCall.ends_on_its_date(self) -> Bool { day_of(@end) == day_of(@start) }

pub fn LocalCall.change_timing(self) -> ChangeTiming? {
  if @runs_to != @end { return :at_end }
  if @start_offset != @end_offset { :mid_call } else { none }
}

// Returns none unless the time that the clock reads at this instant happens twice.
pub fn repeated_time(clock: WallClock, instant: Instant) -> RepeatedTime? {
  local = clock.local_at(instant)
  :twice(first, second) = clock.readings_of(local) else return none
  RepeatedTime { local, first, second, meant: if instant == first { :first } else { :second } }
}
