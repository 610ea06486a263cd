// Lays out one person's band of the year.
import ./calendar { LocalTime, MinuteOfDay, Week, minute_of, week_count }
import ./runs { Run, runs_of, tiles }
import ./schedule { Attendee, Series, Verdict, local_call }
import ./wall_clock { WallClock }

// What a week is like for one person. Weeks that are alike are drawn as one stretch.
pub data Slot { times: List<MinuteOfDay>, verdict: Verdict }

pub fn stretches_of(series: Series, attendee: Attendee) -> List<Run<Slot>> {
  claim tiles(result, week_count)
  claim every stretch in result {
    every week: Week {
      if stretch.from <= week < stretch.until { stretch.value.is_true(series, attendee, week) }
    }
  }

  runs_of(List.filled_by(week_count, week => slot_of(series, attendee, week)))
}

// There's a time for each reading, and it's the one that the day strips give for that week.
spec fn Slot.is_true(self, series: Series, attendee: Attendee, week: Week) -> Bool {
  starts = series.readings(week).instants()
  @verdict == series.verdict(week, [attendee])
    and @times.size == starts.size
    and every index, start in starts {
      @times[index] == minute_of(local_call(attendee.clock, start, series.length).start)
    }
}

fn slot_of(series: Series, attendee: Attendee, week: Week) -> Slot {
  claim result.is_true(series, attendee, week)

  Slot {
    times: local_starts(series, attendee.clock, week).map(minute_of),
    verdict: series.verdict(week, [attendee]),
  }
}

pub fn local_starts(series: Series, clock: WallClock, week: Week) -> List<LocalTime> {
  series.readings(week).instants().map(start => clock.local_at(start))
}
