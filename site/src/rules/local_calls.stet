// What one city's clock shows of one call.
import ./calendar { LocalTime, Start, day, day_of }
import ./hours { Length }
import ./wall_clock { WallClock }

// One call as someone's own clock shows it. The offsets differ if that changes during the call.
// The last minute `runs_to` the end, unless the clock jumps at the very instant that the call ends.
pub data LocalCall {
  start: LocalTime,
  runs_to: LocalTime,
  end: LocalTime,
  start_offset: Int,
  end_offset: Int,
}

pub fn local_call(clock: WallClock, instant: Start, length: Length) -> LocalCall {
  // Whichever clock shows it, the call begins at the same instant and ends at the same instant.
  claim result.start - result.start_offset == instant
  claim result.end - result.end_offset == instant + length

  // Someone who watches that clock sees these times on it, just as the call begins and ends.
  claim result.start == clock.local_at(instant)
  claim result.end == clock.local_at(instant + length)
  claim result.runs_to == clock.local_at(instant + length - 1) + 1

  start_offset = clock.offset_at(instant)
  end_offset = clock.offset_at(instant + length)
  LocalCall {
    start: instant + start_offset,
    runs_to: instant + length + clock.offset_at(instant + length - 1),
    end: instant + length + end_offset,
    start_offset,
    end_offset,
  }
}

// The midnight that ends a day is written with that day's date.
pub fn LocalCall.has_one_date(self) -> Bool {
  midnight = day_of(@start) * day
  midnight <= @end <= midnight + day
}
