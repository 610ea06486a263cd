// Converts between instants and one city's local times.
import ./calendar { Instant, LocalTime, day, hour, new_year }
import ./zones { Offset, RuleYear, Summer, Zone, summers_stay_apart, summers_stay_near }

pub type CallYear = Int where 2000 <= it <= 2999

// A zone whose rules have been worked out for a few years.
pub type WallClock {
  pub readonly standard: Offset,
  pub readonly shift: Int where 0 <= it <= 3 * hour,
  summers: List<Summer>,
}
  claim are_apart(@summers)

spec fn are_apart(summers: [Summer]) -> Bool {
  every one in summers {
    every other in summers { one.is_same_or_apart(other) }
  }
}

// The instants at which a clock reads some local time.
pub type Readings = skipped | once(Instant) | twice(Instant, Instant)

// At the instant `at`, the clock jumps from one local time to another.
pub data ClockChange { at: Instant, from: LocalTime, to: LocalTime }

// The clock covers a year of calls that begins on any day of this one, with a month to spare.
pub fn WallClock.new(zone: Zone, year: CallYear) -> WallClock {
  claim result.follows(zone, new_year(year) - 31 * day, new_year(year + 2) + 31 * day)
  claim never panics

  years: List<RuleYear> = [year - 2, year - 1, year, year + 1, year + 2]
  summers = years.filter_map(each => zone.summer_of(each))
  prove every one in years {
    every other in years {
      if zone.summer_of(one) is some(summer) and zone.summer_of(other) is some(another) {
        summer.is_same_or_apart(another)
      }
    }
  } by {
    summers_stay_apart(zone, one, other)
  }

  clock = WallClock { standard: zone.standard, shift: zone.daylight?.shift else 0, summers }
  prove every each in years {
    if zone.summer_of(each) is some(summer) { clock.summers.has(summer) }
  }

  prove every summer in clock.summers {
    any each in years { zone.summer_of(each) == summer }
  }

  prove every each: RuleYear {
    if year - 2 <= each <= year + 2 { years.has(each) }
  }

  proof five_summers_are_enough(clock, zone, year)
  clock
}

// Tells whether the clock reads what the zone's rules say it should, between these two instants.
pub spec fn WallClock.follows(self, zone: Zone, from: Int, until: Int) -> Bool {
  every instant: Instant {
    if from <= instant < until { @local_at(instant) == zone.local_at(instant) }
  }
}

pub fn WallClock.is_summer(self, instant: Instant) -> Bool {
  @summers.any(summer => summer.from <= instant < summer.until)
}

pub fn WallClock.offset_at(self, instant: Instant) -> Int {
  if @is_summer(instant) { @standard + @shift } else { @standard }
}

pub fn WallClock.local_at(self, instant: Instant) -> LocalTime { instant + @offset_at(instant) }

pub fn WallClock.readings_of(self, local: LocalTime) -> Readings {
  // The answer has every instant at which the clock reads this time, and no other.
  claim every instant: Instant { result.has(instant) == (@local_at(instant) == local) }
  claim if result is :twice(first, second) { first < second }

  // A clock has only two offsets, so there are only two instants to try.
  if_standard = local - @standard
  if_summer = if_standard - @shift
  if @shift == 0 { return :once(if_standard) }

  match (@is_summer(if_summer), @is_summer(if_standard)) {
    (true, true) => :once(if_summer)
    (false, false) => :once(if_standard)
    (true, false) => :twice(if_summer, if_standard)
    (false, true) => :skipped
  }
}

// Tells whether no summer begins or ends between these two instants.
pub fn WallClock.is_steady(self, from: Instant, until: Instant) -> Bool {
  claim if result {
    every instant in from..until { @offset_at(instant) == @offset_at(from) }
  }

  not @summers.any(summer => from < summer.from < until or from < summer.until < until)
}

// The clock was about to read `from`, and reads another time instead.
pub spec fn WallClock.makes(self, change: ClockChange) -> Bool {
  Instant.of(change.at - 1) is some(before)
    and change.from == @local_at(before) + 1
    and change.to == @local_at(change.at)
    and change.from != change.to
}

// Lists the changes that come later than `after`, and no later than `through`, in order.
pub fn WallClock.changes(self, after: Instant, through: Instant) -> List<ClockChange> {
  claim every change: ClockChange {
    result.has(change) == (after < change.at <= through and @makes(change))
  }

  @summers
    .flat_map(summer => [summer.from, summer.until])
    .filter(at => after < at <= through and @offset_at(at - 1) != @offset_at(at))
    .map(at => ClockChange { at, from: at + @offset_at(at - 1), to: @local_at(at) })
}

pub fn Readings.has(self, instant: Instant) -> Bool {
  match self {
    :skipped => false
    :once(only) => instant == only
    :twice(first, second) => instant == first or instant == second
  }
}

pub fn Readings.instants(self) -> List<Instant> {
  claim every instant: Instant { result.has(instant) == @has(instant) }

  match self {
    :skipped => []
    :once(only) => [only]
    :twice(first, second) => [first, second]
  }
}

proof fn five_summers_are_enough(clock: WallClock, zone: Zone, year: CallYear) {
  require clock.standard == zone.standard and clock.shift == (zone.daylight?.shift else 0)
  require every summer in clock.summers {
    any began: RuleYear { zone.summer_of(began) == summer }
  }

  require every began: RuleYear {
    if year - 2 <= began <= year + 2 and zone.summer_of(began) is some(summer) {
      clock.summers.has(summer)
    }
  }

  claim clock.follows(zone, new_year(year) - 31 * day, new_year(year + 2) + 31 * day)

  prove every began: RuleYear {
    if zone.summer_of(began) is some(summer) {
      clock.summers.has(summer)
        or summer.from >= new_year(year + 2) + 31 * day
        or summer.until <= new_year(year) - 31 * day
    }
  } by {
    summers_stay_near(zone, began, year)
    summers_stay_near(zone, began, year + 2)
  }

  prove every instant: Instant {
    if new_year(year) - 31 * day <= instant < new_year(year + 2) + 31 * day
        and zone.is_summer(instant) {
      clock.is_summer(instant)
    }
  }
}
