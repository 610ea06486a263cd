import ./made_up { make_up, make_up_changed, reference_for }

test "any plan has the starts that the plain version gives it" (seed: u64) {
  plan = each(make_up(seed), make_up_changed(seed)).plan
  (schedule, expected) = (schedule_of(plan), reference_for(plan))
  for week in 0..week_count {
    expect schedule.shown_starts(week).map(start => Int(start)) == expected.starts(week)
    expect schedule.counted_starts(week).map(start => Int(start)) == expected.counted(week)
  }
}
