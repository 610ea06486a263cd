// Finds the starts that happen twice on some city's clock, though only once on the call's own.
import ./calendar { Instant, LocalTime, Week }
import ./gaps { City }
import ./schedule { Schedule }
import ./wall_clock { WallClock }

pub data RepeatedStart { key city: Text, local: LocalTime }

pub fn repeated_starts(schedule: Schedule, cities: [City], week: Week) -> List<RepeatedStart> {
  claim every repeat: RepeatedStart {
    result.has(repeat)
      == (schedule.shown_readings(week) is some(:once(start)) and any city in cities {
        repeat.city == city.name
          and repeat.local == city.clock.local_at(start)
          and is_repeated(city.clock, start)
      })
  }

  some(:once(start)) = schedule.shown_readings(week) else return []
  cities.filter_map(city => {
    local = city.clock.local_at(start)
    if city.clock.readings_of(local) is not :twice(_, _) { return none }
    RepeatedStart { city: city.name, local }
  })
}

spec fn is_repeated(clock: WallClock, instant: Instant) -> Bool {
  any other: Instant {
    other != instant and clock.local_at(other) == clock.local_at(instant)
  }
}
