// Says why a call doesn't fit. Whether it fits is decided by `Hours.fits` alone.
import ./attendees { Attendee }
import ./calendar { Instant, LocalTime, Start, day, day_of, minute_of, weekday_of }
import ./hours { Hours, Length }
import ./local_calls { LocalCall, local_call }
import ./wall_clock { WallClock }

// `clock_change` is for a call that ends in good time only because the clocks go back during it.
pub type Miss = day_off | starts_early(Int) | ends_late(Int) | clock_change

pub fn miss_of(attendee: Attendee, start: Start, length: Length) -> Miss? {
  spec hours = attendee.hours
  spec clock = attendee.clock
  spec call = local_call(clock, start, length)
  claim (result is none) == hours.fits(clock, start, length)
  claim (result == :day_off)
    == not (hours.accepts(call.start) or hours.days.has(weekday_of(day_of(call.start))))
  claim if result == :clock_change { not keeps_offset(clock, start, length) }

  // The clocks are blamed only if there are no minutes by which the call is late.
  claim if result == :clock_change { ends_in_time(hours, clock, start, length) }

  // The minutes are counted on the person's own clock, from the start to when their hours next
  // open.
  claim if result is some(:starts_early(minutes)) {
    minutes > 0
      and hours.accepts(call.start + minutes)
      and is_closed(hours, call.start, call.start + minutes)
  }

  // Or they run from a time when the hours really close to the end, and pass over no earlier hours.
  claim if result is some(:ends_late(minutes)) {
    minutes > 0
      and closes_at(hours, call.runs_to - minutes)
      and is_closed(hours, call.runs_to - minutes, call.start)
  }

  // Someone who shortens the call by that much gets one that fits, and hasn't cut a minute too
  // many.
  claim if result is some(:ends_late(minutes))
      and minutes < length
      and keeps_offset(clock, start, length) {
    hours.fits(clock, start, length - minutes)
      and not hours.fits(clock, start, length - minutes + 1)
  }

  if attendee.hours.fits(attendee.clock, start, length) { return none }
  reached = reach_of(attendee.hours, attendee.clock, start, length)
  miss = explain(attendee.hours, local_call(attendee.clock, start, length), reached)
  prove if keeps_offset(clock, start, length) and hours.accepts(call.start) {
    miss == :ends_late(call.runs_to - reached - 1)
  }

  miss
}

spec fn keeps_offset(clock: WallClock, start: Start, length: Length) -> Bool {
  every instant in start..start + length { clock.offset_at(instant) == clock.offset_at(start) }
}

// The call ends no later than the hours that it starts in, which go on through any break that the
// clocks skip. If it starts outside the hours, it ends no later than the last ones did.
spec fn ends_in_time(hours: Hours, clock: WallClock, start: Start, length: Length) -> Bool {
  (first, last) = (clock.local_at(start), clock.local_at(start + length - 1))
  if not hours.accepts(first) { return not is_closed(hours, last, first) }
  every local in first..=last { hours.accepts(local) or skips(clock, start, length, local) }
}

spec fn skips(clock: WallClock, start: Start, length: Length, local: LocalTime) -> Bool {
  any instant in start + 1..start + length {
    clock.local_at(instant - 1) < local < clock.local_at(instant)
  }
}

spec fn is_open(hours: Hours, from: LocalTime, until: LocalTime) -> Bool {
  every local in from..until { hours.accepts(local) }
}

spec fn is_closed(hours: Hours, from: LocalTime, until: LocalTime) -> Bool {
  every local in from..until { not hours.accepts(local) }
}

spec fn closes_at(hours: Hours, local: LocalTime) -> Bool {
  hours.accepts(local - 1) and not hours.accepts(local)
}

// Returns the latest local time that a call gets to before it leaves the hours, or its start if it
// begins outside them. That may be in the next day's hours, if there's no break before those.
fn reach_of(hours: Hours, clock: WallClock, start: Start, length: Length) -> LocalTime {
  spec first = clock.local_at(start)
  spec leaves = start + result - first + 1
  claim if hours.accepts(first) {
    first <= result < first + 2 * day and hours.accepts(result)
  } else {
    result == first
  }

  claim if keeps_offset(clock, start, length) and hours.accepts(first) {
    leaves <= start + length
      and (leaves == start + length or not hours.accepts(clock.local_at(leaves)))
      and every instant in start..leaves { hours.accepts(clock.local_at(instant)) }
  }

  claim if hours.accepts(first) {
    every local in first..=result { hours.accepts(local) or skips(clock, start, length, local) }
  }

  // The time at which it leaves the hours is at most one clock change away from those it passed.
  claim if hours.accepts(first) and not hours.fits(clock, start, length) {
    any local in first - clock.shift..=result + clock.shift + 1 { not hours.accepts(local) }
  }

  var reached = clock.local_at(start)
  for instant in start..start + length {
    invariant if instant == start {
      reached == first
    } else {
      first <= reached < first + 2 * day and hours.accepts(reached) and hours.accepts(first)
    }

    // On a steady clock, it has got one minute further each time round.
    invariant if keeps_offset(clock, start, length) and instant > start {
      reached == first + instant - start - 1
    }

    // It gets past an unacceptable time only if the clock jumps over it.
    invariant if hours.accepts(first) {
      every passed in first..=reached {
        hours.accepts(passed) or skips(clock, start, length, passed)
      }
    }

    invariant instant == start or clock.local_at(instant - 1) <= reached

    local = clock.local_at(instant)
    if not hours.accepts(local) { break }
    reached = max(reached, local)
  }

  reached
}

// Measures the call against the hours that opened last or those that open next, whichever is
// nearer.
fn explain(hours: Hours, call: LocalCall, reached: LocalTime) -> Miss {
  proved require Instant.of(reached) is not none and Instant.of(call.runs_to) is not none
  claim if result == :clock_change and reached == call.start and not hours.accepts(reached) {
    not is_closed(hours, call.runs_to - 1, call.start)
  }

  // Hours that last all day may run straight into the next day's.
  spec opened = reached - minute_of(reached - hours.from)
  claim if result == :clock_change and hours.accepts(reached) {
    is_open(hours, reached, call.runs_to) or is_open(hours, opened, opened + 2 * day)
  }

  last_opening = reached - minute_of(reached - hours.from)
  closing = last_opening + hours.length()
  late = call.runs_to - closing
  early = last_opening + day - call.start

  if not hours.accepts(call.start) {
    if not is_on(hours, call.start) { return :day_off }
    is_next_nearer = early < late and is_on(hours, last_opening + day)
    if is_next_nearer or not is_on(hours, last_opening) { return :starts_early(early) }
  }

  prove if is_on(hours, last_opening) { hours.accepts(closing - 1) }
  if late > 0 and not hours.accepts(closing) { :ends_late(late) } else { :clock_change }
}

fn is_on(hours: Hours, local: Int) -> Bool { hours.days.has(weekday_of(day_of(local))) }
