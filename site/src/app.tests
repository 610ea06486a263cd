import clock { FakeClock }
import test_tabs { css, open_tab }
import ./rules/made_up { reference_for }
import ./views/helpers { enter, open_example, saved_plan }
import ./views/read_back { expect_page }

with test_tabs

test "the page fits a small phone, even with two readings and a long name" {
  tab = open_tab("/")
  tab.resize(340, 700)
  open_example(tab, "A time that’s skipped, then repeated")
  enter(tab, "Name of person 1", "Wolfeschlegelsteinhausenbergerdorff")
  tab.click("01:30 happens twice on 31 Oct")
  expect not tab.overflows_horizontally(css("html")) and not tab.overflows_horizontally(css("#day"))
}

test "no panel spills off a small phone when cities have long names" {
  tab = open_tab("/")
  tab.resize(340, 700)
  for index, city in ["New York", "São Paulo"] {
    tab.click("Edit {city}")
    enter(tab, "City name", "Llanfairpwllgwyngyllgogerychwyrndrobwllllantysiliogogogoch {index}")
  }

  expect not tab.overflows_horizontally(css("html, .panel"))
}

test "a message fits a small phone, whichever field's long text it quotes" {
  tab = open_tab("/")
  tab.resize(340, 700)
  tab.type(
    each("Tama’s city", "At", "Minutes"),
    "Llanfairpwllgwyngyllgogerychwyrndrobwllllantysiliogogogoch",
  )
  tab.press("tab")
  toast = tab.bounding_box(css(".toast"))
  expect toast.x + toast.width <= 340.0 and not tab.overflows_horizontally(css(".toast"))
}

test "a question's title doesn't run into the text beneath it" {
  tab = open_tab("/")
  enter(tab, "At", "9")
  open_example(tab, "Four continents")
  expect not tab.bounding_box(css("dialog h2")).overlaps(tab.bounding_box(css("dialog p")))
}

test "the earliest and latest dates work, with a call that lasts all day" {
  tab = open_tab("/")
  enter(tab, "Minutes", "1440")
  enter(tab, "First call", "2999-12-31")
  tab.type("Week", "52")
  expect tab.is_visible("Tuesday 23 December 3000")
  enter(tab, "First call", "2000-01-01")
  tab.type("Every", "Monday")
  expect tab.is_visible("Saturdays at 15:00 in New York, for 24 h")
    and tab.value("Every") == "saturday"
}

test "the page opens on a device whose clock has been reset to 1970"
    with Clock = FakeClock { ms: 0 } {
  tab = open_tab("/")
  expect tab.is_visible("Tuesday 4 January 2000")
}

test "random clicks and typing never break the page" {
  set_time_limit(120s)
  tab = open_tab("/")
  tab.run_random_steps(80)
}

test "after random clicks and typing, every view shows the plan that's saved" {
  set_time_limit(5m)
  tab = open_tab("/")
  open_example(tab, "A time that’s skipped, then repeated")
  for _ in 0..4 {
    // If a reload makes the page shorter, it's held at its end until a key or the wheel is used.
    // The steps scroll by script, which doesn't let it go, so a key that does nothing is pressed.
    for _ in 0..15 {
      tab.run_random_steps(1)
      tab.press("shift")
    }

    tab.press("escape")
    expect_page(tab, reference_for(saved_plan(tab)))
  }
}
