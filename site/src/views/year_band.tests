import test_tabs { BrowserTab, css, open_tab }
import ./helpers { choose_weeks, enter, move_to, open_example }

with test_tabs

// The scale and the marks come before the first person's band.
fn stretches(tab: BrowserTab, person: Int) -> List<Text> {
  selector = "#year .band:nth-child({person + 2}) .stretch"
  List.filled_by(
    tab.count(css(selector)),
    index => tab.attribute(css("{selector}:nth-child({index + 1})"), "data-tip") else "",
  )
}

test "each person's band gives their local time through the year" {
  tab = open_tab("/")
  expect tab.texts(css("#year .score"))
    == ["6 times", "52 of 52", "52 of 52", "52 of 52", "27 of 52"]
  expect stretches(tab, 1) == ["2 Mar to 22 Feb: 15:00, fits"]
  expect tab.texts(css("#year .band:last-child .stretch")).join(",").replace(" ", "")
    == "09:00,08:00,07:00,08:00,09:00"
  expect stretches(tab, 4) == [
    "3 Mar to 10 Mar: 09:00, fits",
    "17 Mar to 31 Mar: 08:00, fits",
    "7 Apr to 22 Sep: 07:00, doesn’t fit",
    "29 Sep to 3 Nov: 08:00, fits",
    "10 Nov to 23 Feb: 09:00, fits",
  ]
}

test "a band gives a person's time with their own date, as the strips do" {
  tab = open_tab("/")
  expect tab.texts(css(".reading .date"))[3] == "Wed 3 Mar"
  expect stretches(tab, 4)[0] == "3 Mar to 10 Mar: 09:00, fits"

  // The two readings of 01:30 in New York fall on either side of Denver's midnight.
  enter(tab, "Tama’s city", "Denver")
  enter(tab, "First call", "2027-11-07")
  enter(tab, "At", "01:30")
  expect stretches(tab, 4)[0] == "6 Nov: 23:30 or 7 Nov: 00:30, doesn’t fit"
}

test "a skipped week and a repeated one stand apart in a band" {
  tab = open_tab("/")
  open_example(tab, "A time that’s skipped, then repeated")
  expect stretches(tab, 1)[2..5] == [
    "28 Mar: skipped",
    "3 Apr to 23 Oct: 19:30, fits",
    "30 Oct: 19:30 or 20:30, and only one fits",
  ]
  expect tab.texts(css(".upsets button")).join(", ").replace("From Sun ", "")
    == "21 Mar, 28 Mar, 4 Apr, 3 Oct, 31 Oct, 14 Nov"
}

test "a picked reading isn't said of the moved weeks that share its stretch" {
  tab = open_tab("/")
  open_example(tab, "A time that’s skipped, then repeated")
  choose_weeks(tab, 35, 37)
  move_to(tab, "Sunday", "01:30")
  tab.click("Pick the second reading")
  expect stretches(tab, 2).has("31 Oct to 14 Nov: 01:30, fits, moved")
}

test "each change of a gap is listed with its cause, and leads to its week" {
  tab = open_tab("/")
  expect tab.texts(css(".cause")) == [
    "New York goes forward 1 h on 14 Mar.",
    "London goes forward 1 h on 28 Mar.",
    "Auckland goes back 1 h on 4 Apr.",
    "Auckland goes forward 1 h on 26 Sep.",
    "London goes back 1 h on 31 Oct.",
    "New York goes back 1 h on 7 Nov.",
  ]
  expect tab.texts(css(".upsets li:first-child .gap")) == [
    "São Paulo was 2 h ahead of New York, now 1 h ahead",
    "London was 5 h ahead of New York, now 4 h ahead",
    "Auckland was 18 h ahead of New York, now 17 h ahead",
  ]
  tab.click("From Tue 2 Nov")
  expect tab.is_visible("Tuesday 2 November 2027")
}

test "a card says which city is ahead or behind, or that they're level, before and after" {
  (one, other, first, second) = each(
    (
      "Brisbane",
      "Adelaide",
      "From Tue 6 Apr: Adelaide was 30 min ahead of Brisbane, now 30 min behind",
      "From Tue 5 Oct: Adelaide was 30 min behind Brisbane, now 30 min ahead",
    ),
    (
      "Lagos",
      "London",
      "From Tue 30 Mar: London was 1 h behind Lagos, now level",
      "From Tue 2 Nov: London was level with Lagos, now 1 h behind",
    ),
  )
  tab = open_tab("/")
  for name in ["Tama", "Imogen"] { tab.click("Remove {name}") }
  enter(tab, "Maya’s city", one)
  enter(tab, "Rafael’s city", other)
  enter(tab, "Anchored to", one)
  enter(tab, "At", "10:00")
  expect tab.texts(css(".upsets button, .gap")).chunks(2).map(card => card.join(": "))
    == [first, second]
}

test "cities that change together keep their gap" {
  tab = open_tab("/")
  for name in ["Maya", "Rafael", "Tama"] { tab.click("Remove {name}") }
  enter(tab, "Anchored to", "Berlin")
  expect tab.is_visible("The gaps between these cities are the same at every call.")
  expect tab.count(css(".mark")) == 0
}

test "marks and stretches are drawn over their weeks, and a click picks the week under it" {
  tab = open_tab("/")
  track = tab.bounding_box(css("#year .band:nth-child(2) .track"))
  scale = 52.0 / track.width
  middles = tab.bounding_boxes(css(".mark"))
    .map(box => ((box.x + box.width / 2.0 - track.x) * scale).to_fixed(1))
  expect middles == ["2.5", "4.5", "5.5", "30.5", "35.5", "36.5"]

  bad = tab.bounding_box(css(".stretch[data-verdict=misses]"))
  expect ((bad.x - track.x) * scale).round() == 5.0 and (bad.width * scale).round() == 25.0

  tab.click(css(".mark:nth-child(4)"))
  expect tab.is_visible("Tuesday 28 September 2027")
  expect tab.bounding_boxes(css(".cursor")).map(box => ((box.x - track.x) * scale).round())
    == List.filled(10, 30.0)
}

test "a one-week stretch has room for its time at any width, and the chosen week is in view" {
  set_time_limit(2m)
  tab = open_tab("/")
  choose_weeks(tab, 2, 52)
  tab.click("Every second week")
  move_to(tab, "Wednesday", "08:45")
  for (width, week) in [(1280, 1), (1024, 52), (700, 2), (340, 40)] {
    tab.resize(width, 800)
    tab.type("Week", "{week}")
    stretches = tab.bounding_boxes(css(".stretch"))
    expect stretches.size == 4 * 52

    // Two lines of 12-pixel digits.
    for index, label in tab.bounding_boxes(css(".stretch > span")) {
      expect label.height >= 24.0 and 11.0 <= label.width <= stretches[index].width
    }

    frame = tab.bounding_box(css("#bands"))
    expect stretches[week - 1].overlaps(frame)
      and not tab.overflows_horizontally(css("html, .panel"))
    expect tab.bounding_boxes(css("#bands :is(.title b, .score)"))
      .all(box => frame.x - 1.0 <= box.x and box.x + box.width <= frame.x + frame.width + 1.0)
  }
}

test "on a phone, a time that holds all year is in view at either end of it" {
  tab = open_tab("/")
  tab.resize(340, 800)
  tab.type("Week", each("2", "52"))
  expect tab.bounding_box(css("#year .band:nth-child(3) .stretch > span"))
    .overlaps(tab.bounding_box(css("#bands")))
}
