// Lays out one person's band of the year.
import ./attendees { Attendee }
import ./calendar { LocalTime, MinuteOfDay, Week, minute_of, week_count }
import ./local_calls { local_call }
import ./runs { Run, runs_of, tiles }
import ./schedule { Schedule }
import ./verdicts { Verdict, verdict_of }
import ./wall_clock { WallClock }

// What a week is like for one person. Weeks that are alike are drawn as one stretch.
pub data Slot { times: List<MinuteOfDay>, verdict: Verdict, is_moved: Bool }

pub fn stretches_of(schedule: Schedule, attendee: Attendee) -> List<Run<Slot>> {
  claim tiles(result, week_count)
  claim every stretch in result {
    every week: Week {
      if stretch.from <= week < stretch.until { stretch.value.is_true(schedule, attendee, week) }
    }
  }

  runs_of(List.filled_by(week_count, week => slot_of(schedule, attendee, week)))
}

// There's a time for each reading that counts, and it's the one that the day strips give for that
// week.
spec fn Slot.is_true(self, schedule: Schedule, attendee: Attendee, week: Week) -> Bool {
  starts = schedule.counted_starts(week)
  @verdict == verdict_of(schedule, week, [attendee])
    and @is_moved == (schedule.moved(week) is not none)
    and @times.size == starts.size
    and every index, start in starts {
      @times[index] == minute_of(local_call(attendee.clock, start, schedule.usual.length).start)
    }
}

fn slot_of(schedule: Schedule, attendee: Attendee, week: Week) -> Slot {
  claim result.is_true(schedule, attendee, week)

  Slot {
    times: local_starts(schedule, attendee.clock, week).map(minute_of),
    verdict: verdict_of(schedule, week, [attendee]),
    is_moved: schedule.moved(week) is not none,
  }
}

pub fn local_starts(schedule: Schedule, clock: WallClock, week: Week) -> List<LocalTime> {
  schedule.counted_starts(week).map(start => clock.local_at(start))
}
