import ./helpers { at, plan_of }
import ./made_up { make_up, make_up_changed, reference_for }
import ./schedule { schedule_of }
import ./series { series_of }

test "if the first call is skipped, the alternatives share the second" {
  var plan = plan_of(:night_handover)
  plan.set_call(Call { ..plan.call, first: at("2027-03-28 01:30") })
  expect shared_call(series_of(plan)) == (1, at("2027-04-04 00:30"))

  calls = alternatives(plan, schedule_of(plan)).map(alternative => alternative.call)
  expect calls[0] == Call { anchor: "Chicago", first: at("2027-03-27 19:30"), length: 60 }
  expect calls[1] == plan.call
}

test "any plan is offered the anchors and the years that the plain version gives it" (seed: u64) {
  plan = each(make_up(seed), make_up_changed(seed)).plan
  (rows, expected) = (alternatives(plan, schedule_of(plan)), reference_for(plan).alternatives())
  expect rows.map(row => row.call) == expected.map(row => row.call)

  // The plain version is slow, so each plan has one of its rows judged.
  index = Int(seed % u64(rows.size))
  expect rows[index].verdicts.map(verdict => "{verdict.name}") == expected[index].verdicts()
}

test "an anchor whose first call would be in 1999 or 3000 isn't offered" {
  var plan = plan_of(:night_handover)
  (first, offered) = each(
    ("2000-01-01 00:00", "London, Kathmandu, Adelaide, UTC"),
    ("2999-12-31 23:59", "Chicago, London, UTC"),
  )
  plan.set_call(Call { ..plan.call, first: at(first) })
  expect alternatives(plan, schedule_of(plan)).map(row => row.call.anchor).join(", ") == offered
}
