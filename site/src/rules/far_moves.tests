import ./changes { Weeks }
import ./helpers { at, plan_of }
import ./made_up { make_up_changed, reference_for }
import ./plan { Call, FirstCall }

// London is five hours ahead of the move, which is at 09:00 on Monday 11 January in New York.
test "a move is dropped only once it's over seven days from its usual call" {
  var plan = plan_of(:four_continents)
  plan.change_weeks(Weeks.only(0), :move(:monday, 9 * 60))
  (first, is_kept) = each(
    ("2027-01-18 14:00", true),
    ("2027-01-18 14:01", false),
    ("2027-01-04 14:00", true),
    ("2027-01-04 13:59", false),
  )
  plan.set_call(Call { ..plan.call, anchor: "London", first: at(first) })
  drop_far_moves(edit plan)
  expect plan.changes.has(0) == is_kept
}

test "a move across its whole week is kept, though the clocks go back in between" {
  var plan = plan_of(:four_continents)
  plan.start_on(at("2027-11-07 23:59"))
  plan.change_weeks(Weeks.only(0), :move(:monday, 0))
  drop_far_moves(edit plan)
  expect plan.move_in(0)?.at == at("2027-11-01 00:00")
}

test "any edit of the call drops just the moves that the plain version does" (
  seed: u64,
  minutes: i16,
) {
  var plan = make_up_changed(seed).plan
  call = Call { ..plan.call, first: FirstCall.of(plan.call.first + minutes / 4) else return }
  expected = reference_for(plan).with_call(call)
  plan.set_call(call)
  drop_far_moves(edit plan)
  expect plan.changes == expected.changes
}
