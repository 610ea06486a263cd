import test_tabs { css, open_tab }
import ../rules/calendar { hour, monday_to_friday }
import ../rules/helpers as rule_helpers { at, plan_for }
import ../rules/hours { Hours }
import ../rules/plan { Call, Person }
import ./helpers { band, enter, open_plan }

with test_tabs

test "the first screen says how often the call fits, and whom it fails" {
  tab = open_tab("/")
  expect tab.is_visible("Tuesdays at 15:00 in New York, for 1 h")
  expect tab.texts(css(".summary h2")) == ["The call fits everyone in 27 of 52 weeks"]
  expect band(tab, ".picker") == "5 fits, 25 misses, 22 fits"
  expect tab.texts(css(".trouble")) == ["Outside Tama’s hours in 25 weeks"]
  expect tab.texts(css(".summary .months span")).join(" ")
    == "Mar Apr May Jun Jul Aug Sep Oct Nov Dec Jan Feb"
}

test "a trouble leads to the first week that has it" {
  tab = open_tab("/")
  tab.click("Outside Tama’s hours in 25 weeks")
  expect tab.attribute("Week", "aria-valuetext") == "Week 6, 6 Apr"
  thumb = tab.bounding_box(css(".picker .thumb"))
  expect tab.bounding_boxes(css(".picker i")).find_where(cell => cell.overlaps(thumb)) == 5
}

test "a start that happens twice in Cairo is named once, leads to its week, and still fits" {
  days = Hours { from: 9 * hour, until: 17 * hour, days: monday_to_friday }
  evenings = Hours { ..days, from: 16 * hour, until: 24 * hour }
  people = [
    Person { name: "Ann", city: "New York", hours: days },
    Person { name: "Omar", city: "Cairo", hours: evenings },
    Person { name: "Nour", city: "Cairo", hours: evenings },
  ]
  call = Call { anchor: "New York", first: at("2027-03-04 16:30"), length: 15 }
  tab = open_plan(plan_for(people, call))
  expect tab.texts(css(".summary em")) == ["all 52 weeks"] and band(tab, ".picker") == "52 fits"
  expect tab.texts(css(".trouble")) == ["23:30 happens twice in Cairo on 28 Oct"]
  tab.click("23:30 happens twice in Cairo on 28 Oct")
  expect tab.is_visible("Week 35 of 52")
}

// London and Berlin both go back at 01:00 UTC on 31 October.
test "each city's repeat has its own time and date, unless the anchor's is flagged that week" {
  tab = open_tab("/")
  enter(tab, "Tama’s city", "Berlin")
  enter(tab, "First call", "2027-10-30")
  enter(tab, "At", each("20:30", "21:30"))
  flags = css(".trouble[data-verdict=depends]")
  expect tab.texts(flags)
    == ["01:30 happens twice in London on 31 Oct", "02:30 happens twice in Berlin on 31 Oct"]

  // Only this call's end is repeated.
  enter(tab, "At", "19:30")
  expect tab.count(flags) == 0

  enter(tab, "Anchored to", "London")
  enter(tab, "First call", "2027-10-31")
  enter(tab, "At", "01:30")
  expect tab.texts(flags) == ["01:30 happens twice on 31 Oct"]
}
