// Converts between instants and one city's local times.
import ./calendar { Instant, LocalTime, hour }
import ./zones { Offset, Summer, Zone }

// A zone whose rules have been worked out for a few years.
pub data WallClock { standard: Offset, shift: Int where 0 <= it <= 3 * hour, summers: List<Summer> }

// The instants at which a clock reads some local time.
pub type Readings = skipped | once(Instant) | twice(Instant, Instant)

// At the instant `at`, the clock jumps from one local time to another.
pub data Change { at: Instant, from: LocalTime, to: LocalTime }

// The clock is right from the start of the year before this one to the end of the second year after
// it. That covers a year of calls that begins on any day of this one.
pub fn WallClock.new(zone: Zone, year: Int) -> WallClock {
  summers = [year - 2, year - 1, year, year + 1, year + 2].filter_map(each => zone.summer_of(each))
  WallClock { standard: zone.standard, shift: zone.daylight?.shift else 0, summers }
}

pub fn WallClock.is_summer(self, instant: Instant) -> Bool {
  @summers.any(summer => summer.from <= instant < summer.until)
}

pub fn WallClock.offset_at(self, instant: Instant) -> Int {
  if @is_summer(instant) { @standard + @shift } else { @standard }
}

pub fn WallClock.local_at(self, instant: Instant) -> LocalTime { instant + @offset_at(instant) }

pub fn WallClock.readings_of(self, local: LocalTime) -> Readings {
  // The answer has every instant at which the clock reads this time, and no other.
  claim every instant: Instant { result.has(instant) == (@local_at(instant) == local) }
  claim if result is :twice(first, second) { first < second }

  // A clock has only two offsets, so there are only two instants to try.
  if_standard = local - @standard
  if_summer = if_standard - @shift
  if @shift == 0 { return :once(if_standard) }

  match (@is_summer(if_summer), @is_summer(if_standard)) {
    (true, true) => :once(if_summer)
    (false, false) => :once(if_standard)
    (true, false) => :twice(if_summer, if_standard)
    (false, true) => :skipped
  }
}

// Tells whether no summer begins or ends between these two instants.
pub fn WallClock.is_steady(self, from: Instant, until: Instant) -> Bool {
  claim if result {
    every instant in from..until { @offset_at(instant) == @offset_at(from) }
  }

  not @summers.any(summer => from < summer.from < until or from < summer.until < until)
}

// Lists the changes that come later than `after`, and no later than `through`, in order.
pub fn WallClock.changes(self, after: Instant, through: Instant) -> List<Change> {
  @summers
    .flat_map(summer => [summer.from, summer.until])
    .filter(at => after < at <= through and @offset_at(at - 1) != @offset_at(at))
    .map(at => Change { at, from: at + @offset_at(at - 1), to: @local_at(at) })
}

pub fn Readings.has(self, instant: Instant) -> Bool {
  match self {
    :skipped => false
    :once(only) => instant == only
    :twice(first, second) => instant == first or instant == second
  }
}

pub fn Readings.instants(self) -> List<Instant> {
  claim every instant: Instant { result.has(instant) == @has(instant) }

  match self {
    :skipped => []
    :once(only) => [only]
    :twice(first, second) => [first, second]
  }
}
