import ./changes { Weeks }
import ./helpers { at, plan_of }
import ./ical_reader { events_in }
import ./links { fragment_of, plan_in }
import ./made_up { make_up_changed, reference_for }
import ./plan { Call, Person }
import ./reference { written }
import ./zones { Zone }

fn events_for(plan: Plan, now: Instant = 0) -> List<Map<Text, Text>> {
  events_in((calendar_of(plan, now) else panic("there's no file")).bytes)
}

fn ids_of(plan: Plan, now: Instant = 0) -> List<Text> {
  events_for(plan, now: now).map(event => event["UID"])
}

test "any plan's file has just the calls that the plain version gives it, or else there's none" (
  seed: u64,
) {
  var plan = make_up_changed(seed).plan
  unsettled = all_weeks().filter(
    week => plan.changes.get(week) != :cancelled and reference_for(plan).counted(week).size != 1
  )
  expect unsettled_weeks(schedule_of(plan)) == unsettled
  if not unsettled.is_empty() { expect calendar_of(plan, 0) is none }
  for week in unsettled { plan.change_weeks(Weeks.only(week), :cancel) }

  expected = reference_for(plan)
  starts = all_weeks().flat_map(week => expected.counted(week))
  if starts.is_empty() { return }
  events = events_for(plan)
  expect events.size == starts.size
  for index, start in starts {
    expect events[index]["DTSTART"] == written("%Y%m%dT%H%M%SZ", start)
    expect events[index]["DTEND"] == written("%Y%m%dT%H%M%SZ", start + plan.call.length)
    lines = events[index]["DESCRIPTION"].lines()
    for place, person in plan.people {
      begins = written("%a %-d %b %Y, %H:%M", expected.local_in(person.city, start))
      ends = written("%H:%M", expected.local_in(person.city, start + plan.call.length))
      expect lines[place].starts_with("{person.name} in {person.city}: {begins}")
      expect lines[place].contains("{ends} (UTC")
      expect lines[lines.size - 1].contains("{person.name}’s") == not expected.suits(person, start)
    }
  }
}

test "there's no file if every week is cancelled" {
  var plan = plan_of(:four_continents)
  plan.change_weeks(Weeks { first: 1, last: 51 }, :cancel)
  expect events_for(plan).size == 1
  plan.change_weeks(Weeks.only(0), :cancel)
  expect calendar_of(plan, 0) is none
}

test "a description gives the date of an end after midnight, and both offsets across a clock change" {
  var plan = plan_of(:night_handover)
  plan.start_on(at("2027-10-31 01:30"))
  plan.set_call(Call { ..plan.call, length: 300 })
  plan.pick_reading(0, :first)
  plan.change_weeks(Weeks { first: 1, last: 51 }, :cancel)
  expect events_for(plan)[0]["DESCRIPTION"].lines() == [
    "Wes in Chicago: Sat 30 Oct 2027, 19:30 to Sun 31 Oct 2027, 00:30 (UTC−05:00)",
    "Nia in London: Sun 31 Oct 2027, 01:30–05:30 (UTC+01:00, then UTC+00:00)",
    "Anil in Kathmandu: Sun 31 Oct 2027, 06:15–11:15 (UTC+05:45)",
    "Jo in Adelaide: Sun 31 Oct 2027, 11:00–16:00 (UTC+10:30)",
    "Outside Wes’s hours.",
  ]
}

test "a plan has the same ids whenever and wherever it's downloaded, however it was made" {
  var one = plan_of(:four_continents)
  var other = plan_of(:four_continents)
  var colleague = plan_of(:out_of_step)
  for week in [3, 9] { one.change_weeks(Weeks.only(week), :cancel) }
  for week in [9, 3] { other.change_weeks(Weeks.only(week), :cancel) }
  other.remove_city("Tokyo")
  colleague.adopt(plan_in(fragment_of(one)) else panic("the link was refused"))
  expect ids_of(other, now: at("2030-01-01 12:00")) == ids_of(one)
    and ids_of(colleague) == ids_of(one)
}

test "any edit gives a plan that shares no id with the old one" {
  before = plan_of(:four_continents)
  var after = copy before
  match each(0..7) {
    0 => after.set_call(before.call.at(0))
    1 => after.set_call(Call { ..before.call, length: 61 })
    2 => after.start_on(before.call.first + 10_080)
    3 => after.set_person(3, Person { ..before.people[3], name: "Tam" })
    4 => after.set_city("Auckland", Zone { standard: 0 })
    5 => after.change_weeks(Weeks.only(51), :cancel)
    else => after.change_weeks(Weeks.only(51), :move(:friday, 0))
  }

  old_ids = ids_of(before)
  expect not ids_of(after).any(id => old_ids.has(id))
}
