import ./changes { Weeks }
import ./helpers { at, plan_of }
import ./made_up { make_up, make_up_changed, reference_for }
import ./plan { Call, Person }

// Its first call is on Tuesday 2 March 2027, at 15:00 in New York.
fn four_continents() -> Plan {
  var plan = plan_of(:four_continents)
  plan.start_on(at("2027-03-02 15:00"))
  plan
}

fn lines_in(plan: Plan, week: Week = 0) -> List<Text> {
  message_of(plan, week).split('\n').list().map(line => "{line}")
}

test "people in one city share the line of the first of them, and each is judged alone" {
  var plan = four_continents()
  plan.set_call(Call { ..plan.call, anchor: "UTC", first: at("2027-03-02 20:00") })
  for index in [0, 3] {
    plan.set_person(index, Person { ..plan.people[index], city: "London" })
  }

  expect lines_in(plan) == [
    "Weekly call, 1 h",
    "Maya, Imogen and Tama (London): Tue 2 Mar, 20:00–21:00, outside Maya’s and Tama’s hours",
    "Rafael (São Paulo): Tue 2 Mar, 17:00–18:00",
  ]
}

test "a call has a second date only if it runs past midnight" {
  (first, length, expected) = each(
    ("2027-03-02 23:00", 60, "Tue 2 Mar, 23:00–00:00"),
    ("2027-03-02 23:00", 61, "Tue 2 Mar, 23:00 to Wed 3 Mar, 00:01"),
    ("2027-03-02 00:00", 1440, "Tue 2 Mar, 00:00–00:00"),
    ("2999-12-31 00:01", 1440, "Tue 31 Dec, 00:01 to Wed 1 Jan, 00:01"),
  )
  var plan = four_continents()
  plan.set_call(Call { anchor: "New York", first: at(first), length })
  expect lines_in(plan)[1] == "Maya (New York): {expected}, outside Maya’s hours"
}

test "a cancelled week has the usual call's date under the present anchor, though it was once moved" {
  var plan = four_continents()
  plan.change_weeks(Weeks.only(1), :move(:friday, 600))
  plan.change_weeks(Weeks.only(1), :cancel)
  plan.set_call(Call { ..plan.call, anchor: "Auckland", first: at("2027-03-03 09:00") })
  expect message_of(plan, 1) == "The weekly call of Wed 10 Mar (Auckland) is cancelled."
}

test "a skipped time is flagged on the clock that it was set by, and is given no local times" {
  var plan = four_continents()
  plan.change_weeks(Weeks.only(1), :move(:sunday, 150))
  plan.set_call(Call { ..plan.call, anchor: "London" })
  expect lines_in(plan, week: 1) == [
    "Weekly call, 1 h, moved",
    "02:30 never happens in New York on Sun 14 Mar, as the clocks go forward. The call needs another time.",
  ]
}

test "a time that happens twice gives both readings, until one is picked" {
  var plan = plan_of(:night_handover)
  plan.start_on(at("2027-10-31 01:30"))
  for index in [3, 2, 1] { plan.remove_person(index) }
  first = "Wes (Chicago): Sat 30 Oct, 19:30–20:30"
  second = "Wes (Chicago): Sat 30 Oct, 20:30–21:30, outside Wes’s hours"
  expect lines_in(plan) == [
    "Weekly call, 1 h",
    "01:30 happens twice in London on Sun 31 Oct, as the clocks go back. It isn’t settled which is meant.",
    "If it’s the first:",
    first,
    "If it’s the second:",
    second,
  ]

  plan.pick_reading(0, :first)
  expect lines_in(plan) == ["Weekly call, 1 h, moved", first]
  plan.pick_reading(0, :second)
  expect lines_in(plan) == ["Weekly call, 1 h, moved", second]
}

// New York goes forward at 07:00 UTC on 14 March, and back at 06:00 UTC on 7 November.
test "a line says when its city's clocks change, and which of a repeated time is meant" {
  twice = "01:30 happens twice, at 05:30 and 06:30 UTC, and it"
  (first, expected) = each(
    ("2027-03-14 06:30", "Sun 14 Mar, 01:30–03:30 (clocks change mid-call)"),
    ("2027-03-14 06:00", "Sun 14 Mar, 01:00–03:00 (clocks change as it ends)"),
    ("2027-11-07 04:30", "Sun 7 Nov, 00:30–01:30 ({twice} ends at the first)"),
    ("2027-11-07 06:30", "Sun 7 Nov, 01:30–02:30 ({twice} starts at the second)"),
    (
      "2027-11-07 05:30",
      "Sun 7 Nov, 01:30–01:30 (clocks change mid-call; {twice} starts at the first; {twice} ends at the second)",
    ),
  )
  var plan = four_continents()
  plan.set_call(Call { ..plan.call, anchor: "UTC", first: at(first) })
  expect lines_in(plan)[1] == "Maya (New York): {expected}, outside Maya’s hours"
}

test "any plan's message is the plain version's" (seed: u64, other_week: Week) {
  for made in [make_up(seed), make_up_changed(seed)] {
    for week in [made.week, other_week] {
      expect message_of(made.plan, week) == reference_for(made.plan).message(week)
    }
  }
}

test "no name can break a line" {
  var plan = four_continents()
  (name, city) = ("Zoë{each("\n", "\r", "\t", "\u{85}", "\u{2028}")}Ops", "New\nYork")
  plan.set_city(city, plan.zone_of("New York"))
  plan.set_person(0, Person { ..plan.people[0], name, city })
  expect lines_in(plan)[1] == "Zoë Ops (New York): Tue 2 Mar, 15:00–16:00"
}
