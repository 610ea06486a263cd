import ./examples { Example }
import ./helpers { plan_of }
import ./made_up { make_up, make_up_changed, reference_for }

fn weeks_with(example: Example, wanted: Verdict) -> List<Int> {
  plan = plan_of(example)
  verdicts = verdicts_of(schedule_of(plan), attendees_of(plan))
  List.filled_by(week_count, week => Int(week)).filter(week => verdicts[week] == wanted)
}

// The first call is on 12 January. Auckland goes back on 4 April and forward on 26 September.
test "15:00 in New York is too early for Auckland from 6 April to 21 September" {
  expect weeks_with(:four_continents, :misses) == List.filled_by(25, n => n + 12)
  expect weeks_with(:four_continents, :fits).size == 27
}

// The first call is on 13 January. These are 17 and 24 March, and 3 November.
test "16:00 in Berlin is too late for Toronto while only North America has summer time" {
  expect weeks_with(:out_of_step, :misses) == [9, 10, 42]
}

// The first call is on 10 January. These are 28 March and 31 October.
test "01:30 on Sunday in London is skipped once, and once suits Chicago in only one reading" {
  expect weeks_with(:night_handover, :skipped) == [11]
  expect weeks_with(:night_handover, :depends) == [42]
}

test "any plan has the verdicts that the plain version gives it" (seed: u64) {
  plan = each(make_up(seed), make_up_changed(seed)).plan
  expect verdicts_of(schedule_of(plan), attendees_of(plan)).map(verdict => "{verdict.name}")
    == reference_for(plan).verdicts()
}
