import ./attendees { attendees_of }
import ./calendar { hour }
import ./changes { Weeks }
import ./helpers { at, plan_of }
import ./hours { Hours }
import ./made_up { make_up, reference_for }
import ./plan { Call }
import ./series { series_of }

// 01:00 to 01:59 is skipped on 28 March, so the nearest that fit are 00:45 and 02:00.
test "the nearest time is offered, and never one that's skipped" {
  var plan = plan_of(:night_handover)
  (usual, offered) = each(("01:22", 45), ("01:23", 2 * hour), ("00:37", 30), ("00:38", 45))
  plan.set_call(Call { ..plan.call, first: at("2027-03-28 {usual}") })
  expect advice_for(series_of(plan), attendees_of(plan), [0], :sunday) == :offer(offered)
}

test "of two times that are as near, the earlier is offered" {
  var plan = plan_of(:night_handover)
  plan.set_city("London", plan.zone_of("UTC"))
  plan.set_call(Call { ..plan.call, first: at("2027-01-10 12:00") })
  attendee = attendees_of(plan)[1]
  all_but_noon = Hours { from: 13 * hour, until: 12 * hour, days: Weekday.all }
  expect advice_for(series_of(plan), [Attendee { ..attendee, hours: all_but_noon }], [0], :sunday)
    == :offer(11 * hour)
}

test "any plan is offered what trying each move in the plain version finds" (seed: u64) {
  made = make_up(seed)
  (plan, weeks) =
    (made.plan, Weeks { first: max(made.week - 2, 0), last: made.week, is_alternate: true })
  weekday = Weekday.all[(Int(plan.call.weekday()) + Int(seed % 3) / 2) % 7]
  expected = reference_for(plan)
  fitting = List.filled_by(96, quarter => Int(quarter) * 15).filter(time => {
    weeks.list().all(week => {
      local =
        expected.usual(week) / day * day + (Int(weekday) - Int(plan.call.weekday())) * day + time
      starts = expected.instants_of(plan.call.anchor, local)
      not starts.is_empty()
        and starts.all(start => plan.people.all(person => expected.suits(person, start)))
    })
  })

  advice = advice_for(series_of(plan), attendees_of(plan), weeks.list(), weekday)
  offered = if advice is :offer(time) { some(Int(time)) } else { none }
  expect offered == fitting.sorted_by(time => (time - plan.call.time()).abs()).first()
}
