// Says why a call doesn't fit. Whether it fits is decided by `Hours.fits` alone.
import ./calendar { Instant, day, day_of, minute_of, weekday_of }
import ./hours { Hours, Length }
import ./schedule { Attendee, LocalCall, local_call }

// `clock_change` is for a call that ends in good time only because the clocks go back during it.
pub type Miss = day_off | starts_early(Int) | ends_late(Int) | clock_change

pub fn miss_of(attendee: Attendee, start: Instant, length: Length) -> Miss? {
  claim (result is none) == attendee.hours.fits(attendee.clock, start, length)

  if attendee.hours.fits(attendee.clock, start, length) { return none }
  explain(attendee.hours, local_call(attendee.clock, start, length))
}

// Measures the call against the hours that opened last or those that open next, whichever is
// nearer.
fn explain(hours: Hours, call: LocalCall) -> Miss {
  last_opening = call.start - minute_of(call.start - hours.from)
  late = call.end - (last_opening + hours.length())
  early = last_opening + day - call.start

  if not hours.accepts(call.start) {
    if not is_on(hours, call.start) { return :day_off }
    is_next_nearer = early < late and is_on(hours, last_opening + day)
    if is_next_nearer or not is_on(hours, last_opening) { return :starts_early(early) }
  }

  if late > 0 { :ends_late(late) } else { :clock_change }
}

fn is_on(hours: Hours, local: Int) -> Bool { hours.days.has(weekday_of(day_of(local))) }
