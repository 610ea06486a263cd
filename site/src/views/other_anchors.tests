import test_tabs { css, open_tab }
import ./helpers { band, times }

with test_tabs

// Held to 09:00 in Auckland, the call is at 21:00 UTC from April to September. That is 17:00 in New
// York, 18:00 in São Paulo and 22:00 in London.
test "each anchor is shown with its own time and its own year" {
  tab = open_tab("/")
  expect tab.texts(css("#anchors .title")) == [
    "New York Tue 15:00",
    "São Paulo Tue 17:00",
    "London Tue 20:00",
    "Auckland Wed 09:00",
    "UTC Tue 20:00",
  ]
  expect tab.texts(css("#anchors .score"))
    == ["27 of 52", "52 of 52", "27 of 52", "27 of 52", "52 of 52"]
  expect band(tab, "#anchors .band:nth-child(3)") == "52 fits"
  expect band(tab, "#anchors .band:nth-child(5)") == "5 fits, 25 misses, 22 fits"
  expect tab.is_visible(
    "Anchored to São Paulo or UTC, the call would fit everyone in 25 more weeks."
  )
}

test "choosing an anchor gives the year that it promised, and leaves the first call in place" {
  tab = open_tab("/")
  before = times(tab)
  expect tab.texts(css(".troubles .link")) == ["Anchored to São Paulo, it would fit in 52"]
  tab.click("Anchor here: Auckland")
  expect tab.is_visible("Wednesdays at 09:00 in Auckland, for 1 h") and times(tab) == before
  expect tab.texts(css(".trouble")) == [
    "Outside Maya’s hours in 25 weeks",
    "Outside Rafael’s hours in 25 weeks",
    "Outside Imogen’s hours in 25 weeks",
  ]
  tab.click("Anchor here: São Paulo")
  expect tab.texts(css(".summary em")) == ["all 52 weeks"] and times(tab) == before
  expect tab.is_visible("None of these anchors does better than São Paulo.")
  expect tab.count(css(".troubles .link")) == 0
}
