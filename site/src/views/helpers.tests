// A test's clock starts on Monday 1 March 2027, so each example's first call is in that week.
import json
import test_tabs { BrowserTab, css, open_blank_tab, open_tab, wait }
import ../rules/links { fragment_of }
import ../rules/plan { Plan }

// Spells out a band of weeks, as in "5 fits, 25 misses, 22 fits".
pub fn band(tab: BrowserTab, selector: Str) -> Text {
  var stretches = List<(Int, Text)>()
  for week in 1..=52 {
    verdict = tab.attribute(css("{selector} .cells i:nth-child({week})"), "data-verdict") else "?"
    if edit stretches.last() is some(last) and last.1 == verdict {
      last.0 += 1
    } else {
      stretches.push((1, verdict))
    }
  }

  stretches.map(((count, verdict)) => "{count} {verdict}").join(", ")
}

pub fn open_phone() -> BrowserTab {
  tab = open_blank_tab()
  tab.add_touch_screen()
  tab.resize(390, 800)
  tab.visit("/")
  tab
}

// Opens a plan as a link to it would.
pub fn open_plan(plan: Plan) -> BrowserTab { open_tab("/#{fragment_of(plan)}") }

// Presses Copy link, and returns an address that a tab can open.
pub fn copied_link(tab: BrowserTab) -> Text {
  tab.click("Copy link")
  link = tab.copied() else panic("nothing was copied")
  expect link.starts_with("http")
  "/#{link.cut('#').1 else ""}"
}

const plan_key = "plan"

// This is none until something has been saved.
pub fn stored(tab: BrowserTab) -> Text? { tab.stored(:local, plan_key) }

pub fn saved_text(tab: BrowserTab) -> Text { stored(tab) else panic("nothing was saved") }

pub fn saved_plan(tab: BrowserTab) -> Plan { json.decode<Plan>(saved_text(tab)) }

// The page takes this for another tab's save.
pub fn store(tab: BrowserTab, text: Text?, is_heard: Bool = true) {
  tab.store(:local, plan_key, text, is_heard: is_heard)
}

// The saved plan, and all that the page shows, with what's in each field.
pub fn state(tab: BrowserTab) -> (Text?, Text) { (stored(tab), tab.screen()) }

pub fn settled_state(tab: BrowserTab) -> (Text?, Text) {
  wait(1s)
  state(tab)
}

pub fn enter(tab: BrowserTab, field: Str, text: Str) {
  tab.type(field, text)
  tab.press("enter")
}

pub fn open_example(tab: BrowserTab, title: Str) {
  tab.click("Examples")
  tab.click(title)
}

// The local times above the strips, from top to bottom.
pub fn times(tab: BrowserTab) -> Text { tab.texts(css(".reading .time")).join(", ") }

pub fn city_rows(tab: BrowserTab, search: Str) -> List<Text> {
  tab.type("Search cities", search)
  wait(1s)
  tab.texts(css("#cities tbody tr:has(td + td)"))
}

pub fn call_text(tab: BrowserTab) -> Text { tab.texts(css(".summary .call")).join("; ") }

pub fn day_title(tab: BrowserTab) -> Text { tab.texts(css("#day-title")).join("; ") }

pub fn score(tab: BrowserTab) -> Text { tab.texts(css(".summary em")).join("") }

// These weeks are counted from 1, as the page counts them.
pub fn choose_weeks(tab: BrowserTab, first: Int, last: Int) {
  tab.type("Week", "{first}")
  tab.type(css("#through"), "{last - 1}")
}

pub fn move_to(tab: BrowserTab, weekday: Str, time: Str) {
  tab.type("New day", weekday)
  enter(tab, css("#new-time"), time)
}

// In "Four continents", weeks 6 to 30 are too early for Tama. After this move, every week fits.
pub fn move_the_summer(tab: BrowserTab) {
  choose_weeks(tab, 6, 30)
  move_to(tab, "Tuesday", "16:00")
}

pub fn cancel_the_holidays(tab: BrowserTab) {
  choose_weeks(tab, 43, 44)
  tab.click("Cancel 2 calls")
}
