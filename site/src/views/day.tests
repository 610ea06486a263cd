import test_tabs { BrowserTab, css, open_tab }
import ../rules/helpers as rule_helpers { at, plan_for }
import ../rules/hours { Hours }
import ../rules/plan { Call, Person }
import ./helpers { band, enter, open_example, open_plan, score, times }

with test_tabs

test "each person sees the call at their own time and date" {
  tab = open_tab("/")
  expect tab.is_visible("Tuesday 2 March 2027") and tab.is_disabled("Previous week")
  expect tab.texts(css(".reading .time"))
    == ["15:00–16:00", "17:00–18:00", "20:00–21:00", "09:00–10:00"]
  expect tab.texts(css(".reading .date")) == ["Tue 2 Mar", "Tue 2 Mar", "Tue 2 Mar", "Wed 3 Mar"]
  expect tab.texts(css(".fit")) == ["Fits", "Fits", "Fits", "Fits"]
}

test "in April the same call is too early in Auckland" {
  tab = open_tab("/")
  tab.type("Week", "5")
  tab.click("Next week")
  expect tab.is_visible("Tuesday 6 April 2027") and tab.is_visible("Week 6 of 52")
  expect tab.texts(css(".reading .time"))
    == ["15:00–16:00", "16:00–17:00", "20:00–21:00", "07:00–08:00"]
  expect tab.texts(css(".fit")) == ["Fits", "Fits", "Fits", "Starts 1 h too early"]
  expect tab.count(css(".strip .miss")) == 1
}

test "the year ends at week 52" {
  tab = open_tab("/")
  tab.type("Week", "52")
  expect tab.is_visible("Tuesday 22 February 2028") and tab.is_disabled("Next week")
  tab.click("Previous week")
  expect tab.is_visible("Tuesday 15 February 2028")
}

test "a skipped time is flagged, and is given no local times" {
  tab = open_tab("/")
  open_example(tab, "A time that’s skipped, then repeated")
  expect tab.is_visible("Sunday 28 March 2027") and tab.is_visible("01:30 is skipped on 28 Mar")
  expect tab.texts(css(".flag b")) == ["01:30 never happens in London on this day."]
  expect times(tab) == "" and tab.count(css(".strip .call")) == 0
  expect tab.texts(css(".jump span")) == ["01:00 → 02:00"]
  tab.click("Next week")
  expect tab.count(css(".flag")) == 0
}

test "a repeated time shows both readings, and judges each" {
  tab = open_tab("/")
  open_example(tab, "A time that’s skipped, then repeated")
  expect band(tab, ".picker")
    == "2 fits, 1 misses, 1 skipped, 30 fits, 1 depends, 1 misses, 16 fits"
  tab.click("01:30 happens twice on 31 Oct")
  expect tab.texts(css(".flag b")) == ["01:30 happens twice in London on this day."]
  expect tab.texts(css(".reading .time")).chunks(2).map(pair => pair.join(" or ")) == [
    "19:30–20:30 or 20:30–21:30",
    "01:30–01:30 or 01:30–02:30",
    "06:15–07:15 or 07:15–08:15",
    "11:00–12:00 or 12:00–13:00",
  ]
  expect tab.texts(css(".fit"))[..2] == ["Fits", "Ends 30 min too late"]
  expect tab.texts(css(".midway")) == ["Clocks change mid-call"]
  expect tab.count(css(".strip .call")) == 8
}

test "only the reading that's picked counts, though both are shown" {
  set_time_limit(2m)
  tab = open_tab("/")
  open_example(tab, "A time that’s skipped, then repeated")
  tab.click("Take 02:00")
  tab.type("Week", "35")
  both = times(tab)
  tab.click("Pick the first reading")
  expect score(tab) == "50 of 52 weeks" and times(tab) == both
  expect tab.texts(css(".which"))[..2] == ["First reading, picked", "Second reading, not counted"]
  expect tab.is_visible("01:30 happens twice on 31 Oct, and the first is picked")
  expect tab.attribute(css("#year .band:nth-child(3) .stretch.moved:nth-child(n + 5)"), "data-tip")
    == "30 Oct: 19:30, fits, picked over 20:30"

  tab.click("Pick the second reading")
  expect score(tab) == "49 of 52 weeks" and times(tab) == both
  expect tab.texts(css(".reading:not(.passed-over) .fit"))[0] == "Ends 30 min too late"

  // The pick fixes the week as a move does.
  enter(tab, "At", "04:00")
  expect times(tab) == both and tab.attribute("Pick the second reading", "aria-pressed") == "true"
}

test "someone whose own clock repeats the time is told which one is meant" {
  tab = open_tab("/")
  open_example(tab, "A time that’s skipped, then repeated")
  enter(tab, "Anchored to", "UTC")
  tab.type("Week", "35")
  both = "01:30 happens twice here, at 00:30 and 01:30 UTC."
  expect tab.texts(css(".repeated")) == ["{both} The call is at the second."]
  enter(tab, "At", "00:30")
  expect tab.texts(css(".repeated"))
    == ["{both} The call is at the first.", "{both} The call ends at the second."]
}

// Chicago goes back an hour after New York, so New York's second 01:30 is Chicago's first.
test "a start or an end that happens twice is explained even when the anchor's time does too" {
  tab = open_tab("/")
  enter(tab, "Rafael’s city", "Chicago")
  enter(tab, "First call", "2027-11-07")
  enter(tab, "At", "01:30")
  enter(tab, "Minutes", "90")
  expect tab.texts(css(".repeated")) == [
    "01:00 happens twice here, at 06:00 and 07:00 UTC. The call ends at the second.",
    "01:30 happens twice here, at 06:30 and 07:30 UTC. The call is at the first.",
  ]
}

// New York goes forward at 07:00 UTC on 14 March, and back at 06:00 UTC on 7 November.
test "a call that ends just as a clock changes is given the time that the clock then reads" {
  (date, expected) = each(
    ("2027-11-07", "00:30–01:00, 01:30–03:00, 04:30–06:00, 17:30–19:00"),
    ("2027-03-14", "00:30–03:00, 02:30–04:00, 05:30–07:00, 18:30–20:00"),
  )
  tab = open_tab("/")
  enter(tab, "First call", date)
  enter(tab, "At", "00:30")
  enter(tab, "Minutes", "90")
  expect times(tab) == expected
  expect tab.texts(css(".midway")) == ["Clocks change as it ends"]
}

test "a miss is given in minutes where it can be, though the clocks change during the call" {
  (from, until, first, length, expected) = each(
    (540, 1020, "2027-03-14 01:30", 60, "Starts 7 h 30 min too early"),
    (540, 1020, "2027-11-07 00:30", 120, "Starts 8 h 30 min too early"),
    (90, 300, "2027-11-07 01:45", 60, "Partly outside, as the clocks change"),
  )
  ann = Person { name: "Ann", city: "New York", hours: Hours { from, until, days: [:sunday] } }
  tab = open_plan(plan_for([ann], Call { anchor: "New York", first: at(first), length }))
  expect tab.texts(css(".fit"))[0] == expected
}

// Measures boxes on the screen, in minutes from the left edge of strips that are 28 hours wide.
fn minutes_covered(tab: BrowserTab, target: Str) -> List<(Int, Int)> {
  strips = tab.bounding_box(css(".strips"))
  scale = 28.0 * 60.0 / strips.width
  tab.bounding_boxes(target).map(box => {
    from = (box.x - strips.x) * scale
    (
      from.round().to_int_clamped(-9999, 9999),
      (from + box.width * scale).round().to_int_clamped(-9999, 9999),
    )
  })
}

// The strips begin at 22:00 on Monday in New York, which is 03:00 UTC.
test "the call, the hours and the midnights are drawn where they fall" {
  tab = open_tab("/")
  expect minutes_covered(tab, css(".strip .call")) == List.filled(4, (1020, 1080))
  expect minutes_covered(tab, css(".acceptable"))
    == [(660, 1140), (540, 1080), (600, 1140), (960, 1440)]
  expect minutes_covered(tab, css(".hour", text: "Wed"))
    == [(1560, 1620), (1440, 1500), (1260, 1320), (480, 540)]
}

// On this day the strips begin at 21:00 UTC, and London's clocks go back four hours later.
test "a clock change, both readings and odd offsets are drawn where they fall" {
  tab = open_tab("/")
  open_example(tab, "A time that’s skipped, then repeated")
  tab.type("Week", "35")
  expect minutes_covered(tab, css(".beam")) == [(210, 270), (270, 330)]
  expect minutes_covered(tab, css(".acceptable")) == [(0, 300), (0, 540), (195, 675), (90, 570)]
  expect minutes_covered(tab, css(".hour", text: "Mon"))
    == [(1620, 1680), (1275, 1335), (990, 1050)]
}
