import ./helpers { at, plan_of }
import ./schedule { series_of }

test "if the first call is skipped, the alternatives share the second" {
  var plan = plan_of(:night_handover)
  plan.set_call(Call { ..plan.call, first: at("2027-03-28 01:30") })
  expect shared_call(series_of(plan)) == (1, at("2027-04-04 00:30"))

  calls = alternatives(plan, series_of(plan)).map(alternative => alternative.call)
  expect calls[0] == Call { anchor: "Chicago", first: at("2027-03-27 19:30"), length: 60 }
  expect calls[1] == plan.call
}
