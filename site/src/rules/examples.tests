import ./calendar { day_of }
import ./helpers { at, plan_of }
import ./zones { Zone }

test "on any date, an example begins at its next call, or the nearest that's allowed" (
  example: Example,
  any_day: Int,
) {
  (earliest, latest) = (day_of(at("2000-01-01 00:00")), day_of(at("2999-12-31 00:00")))
  for today in [
    any_day,
    earliest - 1,
    earliest,
    20_826,
    latest - 7,
    latest - 6,
    latest - 5,
    latest,
  ] {
    call = example.plan(today).call
    begins = day_of(call.first)
    expect call.weekday() == example.weekday and call.time() == example.time
    expect begins >= today or begins + 7 > latest
    expect begins - 7 < today or begins - 7 < earliest
  }
}

test "an untouched example is nobody's work, whenever it was opened" (
  kept: Example,
  opened: Example,
  any_day: Int,
) {
  for today in [any_day, earliest_day, 20_826 + any_day % 1000, latest_day] {
    expect not replaces_work(plan_of(opened), kept.plan(today))
  }
}

test "an edited city is at stake just when opening the example changes it" (
  kept: Example,
  opened: Example,
  zone: Zone,
  index: u8,
) {
  var plan = plan_of(kept)
  names = plan.cities.keys().filter(name => name != "UTC") + ["Atlantis"]
  city = names[index % names.size]
  plan.set_city(city, zone)
  is_at_stake = replaces_work(plan_of(opened), plan)
  plan.adopt(plan_of(opened))
  expect is_at_stake == (plan.zone_of(city) != zone)
}
