// A test's clock starts on Monday 1 March 2027, so each example's first call is in that week.
import test_tabs { BrowserTab, css, wait }

// Spells out a band of weeks, as in "5 fits, 25 misses, 22 fits".
pub fn band(tab: BrowserTab, selector: Str) -> Text {
  var stretches = List<(Int, Text)>()
  for week in 1..=52 {
    verdict = tab.attribute(css("{selector} .cells i:nth-child({week})"), "data-verdict") else "?"
    if edit stretches.last() is some(last) and last.1 == verdict {
      last.0 += 1
    } else {
      stretches.push((1, verdict))
    }
  }

  stretches.map(((count, verdict)) => "{count} {verdict}").join(", ")
}

pub fn enter(tab: BrowserTab, field: Str, text: Str) {
  tab.type(field, text)
  tab.press("enter")
}

pub fn open_example(tab: BrowserTab, title: Str) {
  tab.click("Examples")
  tab.click(title)
}

// The local times above the strips, from top to bottom.
pub fn times(tab: BrowserTab) -> Text { tab.texts(css(".reading .time")).join(", ") }

pub fn city_rows(tab: BrowserTab, search: Str) -> List<Text> {
  tab.type("Search cities", search)
  wait(1s)
  tab.texts(css("#cities tbody tr:has(td + td)"))
}
