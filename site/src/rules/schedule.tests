import ./changes { Weeks }
import ./examples { Example }
import ./helpers { at, clock_of, plan_of }
import ./made_up { make_up, make_up_changed, reference_for }

fn weeks_with(example: Example, wanted: Verdict) -> List<Int> {
  plan = plan_of(example)
  verdicts = schedule_of(plan).verdicts(attendees_of(plan))
  List.filled_by(week_count, week => Int(week)).filter(week => verdicts[week] == wanted)
}

// The first call is on 12 January. Auckland goes back on 4 April and forward on 26 September.
test "15:00 in New York is too early for Auckland from 6 April to 21 September" {
  expect weeks_with(:four_continents, :misses) == List.filled_by(25, n => n + 12)
  expect weeks_with(:four_continents, :fits).size == 27
}

// The first call is on 13 January. These are 17 and 24 March, and 3 November.
test "16:00 in Berlin is too late for Toronto while only North America has summer time" {
  expect weeks_with(:out_of_step, :misses) == [9, 10, 42]
}

// The first call is on 10 January. These are 28 March and 31 October.
test "01:30 on Sunday in London is skipped once, and once suits Chicago in only one reading" {
  expect weeks_with(:night_handover, :skipped) == [11]
  expect weeks_with(:night_handover, :depends) == [42]
}

test "a call's end follows a clock that changes during it, or just as it ends" {
  clock = clock_of("New York")
  expect local_call(clock, at("2027-03-14 06:30"), 60).end == at("2027-03-14 03:30")
  expect local_call(clock, at("2027-03-14 06:30"), 30).end == at("2027-03-14 03:00")
  expect local_call(clock, at("2027-03-14 06:30"), 30).runs_to == at("2027-03-14 02:00")
}

test "any plan has the starts and the verdicts that the plain version gives it" (seed: u64) {
  plan = each(make_up(seed), make_up_changed(seed)).plan
  (schedule, expected) = (schedule_of(plan), reference_for(plan))
  for week in 0..week_count {
    expect schedule.shown_starts(week).map(start => Int(start)) == expected.starts(week)
    expect schedule.counted_starts(week).map(start => Int(start)) == expected.counted(week)
  }

  expect schedule.verdicts(attendees_of(plan)).map(verdict => "{verdict.name}")
    == expected.verdicts()
}

// London is five hours ahead of the move, which is at 09:00 on Monday 11 January in New York.
test "a move is dropped only once it's over seven days from its usual call" {
  var plan = plan_of(:four_continents)
  plan.change_weeks(Weeks.only(0), :move(:monday, 9 * 60))
  (first, is_kept) = each(
    ("2027-01-18 14:00", true),
    ("2027-01-18 14:01", false),
    ("2027-01-04 14:00", true),
    ("2027-01-04 13:59", false),
  )
  plan.set_call(Call { ..plan.call, anchor: "London", first: at(first) })
  drop_far_moves(edit plan)
  expect plan.changes.has(0) == is_kept
}

test "a move across its whole week is kept, though the clocks go back in between" {
  var plan = plan_of(:four_continents)
  plan.start_on(at("2027-11-07 23:59"))
  plan.change_weeks(Weeks.only(0), :move(:monday, 0))
  drop_far_moves(edit plan)
  expect plan.move_in(0)?.at == at("2027-11-01 00:00")
}

test "any edit of the call drops just the moves that the plain version does" (
  seed: u64,
  minutes: i16,
) {
  var plan = make_up_changed(seed).plan
  call = Call { ..plan.call, first: FirstCall.of(plan.call.first + minutes / 4) else return }
  expected = reference_for(plan).with_call(call)
  plan.set_call(call)
  drop_far_moves(edit plan)
  expect plan.changes == expected.changes
}
