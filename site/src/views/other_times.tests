import test_tabs { css, open_tab }
import ./helpers { choose_weeks, enter, open_example }

with test_tabs

// Everyone can always make 20:00 UTC, which is 16:00 in New York's 34 weeks of summer time.
test "the best time is offered, and gives what it promised" {
  tab = open_tab("/")
  expect tab.is_visible("At 16:00, the call would fit everyone in 34 of 52 weeks.")
  tab.click("Move to 16:00")
  expect tab.texts(css(".summary em")) == ["34 of 52 weeks"]
  expect tab.is_visible("None of these times does better than 16:00.")
}

// From 19:00 to 19:45 UTC, it has to be summer in Auckland. That's so in New York's 18 weeks of
// winter, and in 9 of its others.
test "each bar is as tall as its count of weeks, and moves the call to its time" {
  tab = open_tab("/")
  scale = 52.0 / tab.bounding_box(css(".bars")).height
  heights = tab.bounding_boxes(css(".bars i")).map(box => (box.height * scale).to_fixed(0))
  expect heights.filter(height => height != "0").join(" ") == "18 18 18 18 27 9 9 9 34"
  tab.click("14:15 fits in 18 weeks")
  expect tab.value("At") == "14:15"
    and tab.name_of(css(".bars .present")) == "14:15 fits in 18 weeks"
}

test "of several times that are as good, the nearest is offered" {
  tab = open_tab("/")
  tab.click("Remove Tama")
  enter(tab, "At", "20:00")
  expect tab.is_visible("Move to 15:00")
  enter(tab, "At", "03:00")
  expect tab.is_visible("Move to 09:00")
}

test "the page says so when no time works" {
  tab = open_tab("/")
  tab.type("Every", "Saturday")
  expect tab.has_text(css("#times .advice"), "None of these times ever fits everyone.")
}

// Only week 35 is left, in which just the first reading of 01:30 fits.
test "the page doesn't say that no time works when one reading of a time would" {
  set_time_limit(2m)
  tab = open_tab("/")
  open_example(tab, "A time that’s skipped, then repeated")
  for (first, last) in [(1, 34), (36, 52)] {
    choose_weeks(tab, first, last)
    tab.click("Cancel {last - first + 1} calls")
  }

  expect tab.texts(css("#times .advice")) == ["None of these times does better than 01:30."]
}
