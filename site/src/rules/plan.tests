import json
import ./examples { replaces_work }
import ./helpers { at, plan_of }

// The first call is on Tuesday 12 January.
fn with_a_move_by_tokyo() -> Plan {
  var plan = plan_of(:four_continents)
  plan.set_call(Call { ..plan.call, anchor: "Tokyo" })
  plan.change_weeks(Weeks.only(1), :move(:monday, 9 * hour))
  plan.set_call(Call { ..plan.call, anchor: "New York" })
  plan
}

test "a move lands in its usual call's week, from Monday to Sunday" {
  (first, weekday, expected) = each(
    ("2027-01-12 15:00", Weekday.monday, "2027-01-18 09:00"),
    ("2027-01-11 00:00", Weekday.sunday, "2027-01-24 09:00"),
    ("2027-01-17 23:59", Weekday.monday, "2027-01-18 09:00"),
  )
  expect time_in_week(at(first), 1, weekday, 9 * hour) == at(expected)
}

test "a new change replaces the old one in its own weeks, and in no others" {
  var plan = plan_of(:four_continents)
  plan.change_weeks(Weeks { first: 1, last: 4 }, :cancel)
  plan.change_weeks(Weeks { first: 2, last: 5, is_alternate: true }, :move(:friday, 0))
  plan.change_weeks(Weeks.only(3), :put_back)
  expect plan.changes.keys().sorted() == [1, 2, 4] and plan.changes.get(1) == :cancelled
  expect plan.move_in(4) == Move { city: "New York", at: at("2027-02-12 00:00") }
}

test "a new first call keeps each change in its Monday-to-Sunday week, while that's in the year" {
  var plan = plan_of(:four_continents)
  for week in [0, 1, 51] { plan.change_weeks(Weeks.only(week), :cancel) }
  (first, weeks) = each(
    ("2027-01-11 15:00", "0 1 51"),
    ("2027-01-17 15:00", "0 1 51"),
    ("2027-01-18 15:00", "0 50"),
    ("2027-01-10 15:00", "1 2"),
    ("2028-01-09 15:00", "0"),
    ("2028-01-10 15:00", ""),
  )
  plan.start_on(at(first))
  expect plan.changes.keys().sorted().map(week => "{week}").join(" ") == weeks
}

test "the city that a move was set by is in use, and can be renamed" {
  var plan = with_a_move_by_tokyo()
  expect plan.cities_in_use() == ["New York", "São Paulo", "London", "Auckland", "Tokyo"]
  plan.set_city("Edo", plan.zone_of("Tokyo"))
  plan.relocate("Tokyo", "Edo")
  plan.remove_city("Tokyo")
  expect plan.move_in(1) == Move { city: "Edo", at: at("2027-01-18 09:00") }
}

test "changes count as work, and adopting another plan replaces them" {
  var plan = plan_of(:four_continents)
  plan.change_weeks(Weeks.only(7), :cancel)
  expect replaces_work(plan_of(:four_continents), plan)
  plan.adopt(with_a_move_by_tokyo().without_spare_cities())
  expect plan.changes == with_a_move_by_tokyo().changes
  plan.adopt(plan_of(:four_continents))
  expect not replaces_work(plan_of(:four_continents), plan)
}

test "saved changes read back, unless they name an unknown city or week" {
  text = json.encode(with_a_move_by_tokyo())
  expect json.try_decode<Plan>(text) == with_a_move_by_tokyo()
  (sound, altered) = each((`"city":"Tokyo"`, `"city":"Edo"`), ("[[1,", "[[52,"), ("[[1,", "[[-1,"))
  expect json.try_decode<Plan>(text.replace(sound, altered)) is none
}

test "a plan from before weeks could be changed still reads" {
  plan = json.decode<Plan>(
    `{"cities":{"UTC":{"standard":0}},"call":{"anchor":"UTC","first":30066660,"length":60},`
      + `"people":[{"name":"Ann","city":"UTC","hours":{"from":540,"until":1020,"days":["tuesday"]}}]}`
  )
  expect plan.changes.is_empty() and plan.call.first == at("2027-03-02 15:00")
}
