import test_tabs { BrowserTab, css, open_tab }
import ../rules/changes { all_weeks }
import ../rules/made_up { make_up, reference_for }
import ../rules/plan { Plan }
import ../rules/reference { Reference, written }
import ./helpers {
  band, cancel_the_holidays, choose_weeks, enter, move_the_summer, move_to, open_example, open_plan,
  score, times,
}

with test_tabs

test "the time that's offered for a run of weeks settles them, and is one Undo" {
  set_time_limit(2m)
  tab = open_tab("/")
  choose_weeks(tab, 6, 30)
  expect tab.is_visible("Tuesday at 16:00 fits everyone in all 25 weeks.")
  tab.click("Take 16:00")
  expect score(tab) == "all 52 weeks" and tab.is_visible("Tuesday 6 April 2027")
  expect times(tab) == "16:00–17:00, 17:00–18:00, 21:00–22:00, 08:00–09:00"
  expect tab.texts(css(".reading .date"))[3] == "Wed 7 Apr"
  for week in ["5", "31"] {
    tab.type("Week", week)
    expect times(tab).starts_with("15:00")
  }

  tab.click("Undo")
  expect score(tab) == "27 of 52 weeks" and tab.is_disabled("Undo")
  choose_weeks(tab, 1, 52)
  expect tab.is_visible("No quarter hour on Tuesday fits everyone in all 52 weeks.")
  expect tab.count(css(".change .advice button")) == 0
}

test "cancelled weeks leave every total, and can be put back" {
  set_time_limit(2m)
  tab = open_tab("/")
  cancel_the_holidays(tab)
  expect score(tab) == "25 of 50 weeks" and tab.texts(css("#year .score"))[1] == "50 of 50"
  expect band(tab, ".picker") == "5 fits, 25 misses, 12 fits, 2 cancelled, 8 fits"
  expect tab.attribute("Week", "aria-valuetext") == "Week 43, 21 Dec, cancelled"
  expect times(tab) == "" and tab.texts(css(".fit")) == List.filled(4, "Cancelled")
  expect tab.is_visible("This week is cancelled, so there’s nothing to convert.")
  expect tab.is_visible("At 16:00, the call would fit everyone in 34 of 50 weeks.")

  open_example(tab, "Four continents")
  tab.click("Keep mine")
  choose_weeks(tab, 43, 43)
  tab.click("Put back as usual")
  expect score(tab) == "26 of 51 weeks" and tab.is_disabled("Put back as usual")

  choose_weeks(tab, 1, 52)
  tab.click("Cancel 52 calls")
  expect tab.texts(css(".summary h2")) == ["There are no calls: every week is cancelled"]
  expect tab.is_visible("There are no calls to anchor.")
    and tab.is_visible("There are no calls to move.")
}

test "every second week can be moved to another day" {
  tab = open_tab("/")
  choose_weeks(tab, 2, 52)
  tab.click("Every second week")
  expect tab.is_visible("Move 26 calls")
  move_to(tab, "Wednesday", "09:00")
  expect score(tab) == "14 of 52 weeks"
  expect tab.texts(css(".trouble")) == ["Outside Tama’s hours in 38 weeks"]
  expect tab.is_visible("Wednesday 10 March 2027")
    and tab.is_visible("The arithmetic of the moved call")
  expect times(tab).ends_with("03:00–04:00") and tab.texts(css(".reading .date"))[3] == "Thu 11 Mar"
  tab.click("Next week")
  expect tab.is_visible("Tuesday 16 March 2027") and times(tab).starts_with("15:00")
}

test "a run isn't carried over to another week, and a new change replaces the old" {
  tab = open_tab("/")
  move_the_summer(tab)
  tab.click("Next week")
  tab.click("Cancel the call")
  expect score(tab) == "all 51 weeks"
  tab.click("Undo")
  expect score(tab) == "all 52 weeks" and times(tab).starts_with("16:00")
}

test "moving a run also moves a cancelled week inside it" {
  tab = open_tab("/")
  choose_weeks(tab, 10, 10)
  tab.click("Cancel the call")
  move_the_summer(tab)
  expect score(tab) == "all 52 weeks"
}

test "a move to something that isn't a time is refused" {
  tab = open_tab("/")
  for typed in ["25:00", "24:00", ""] {
    tab.type("New time in New York", typed)
    tab.click("Move the call")
    expect tab.is_disabled("Undo")
  }

  expect tab.is_visible("“25:00” isn’t a time. Try 09:30 or 3pm.")
}

test "the form follows the usual call until it's touched" {
  tab = open_tab("/")
  enter(tab, "At", "11:00")
  tab.type("Every", "Friday")
  expect tab.value("New day") == "friday" and tab.value("New time in New York") == "11:00"
}

test "a move to a skipped time is flagged, and the offer avoids it" {
  tab = open_tab("/")
  open_example(tab, "A time that’s skipped, then repeated")
  expect score(tab) == "48 of 52 weeks" and tab.is_visible("Week 4 of 52")
  move_to(tab, "Sunday", "01:15")
  expect tab.texts(css(".flag b")) == ["01:15 never happens in London on this day."]
  expect tab.is_visible("01:15 is skipped on 28 Mar") and score(tab) == "48 of 52 weeks"
  tab.click("Take 02:00")
  expect tab.count(css(".flag")) == 0 and score(tab) == "49 of 52 weeks"
}

fn advice(tab: BrowserTab) -> Text { tab.texts(css(".change .advice")).join("") }

test "a time that fits in only one of its readings is named, whether or not that's picked" {
  set_time_limit(2m)
  tab = open_tab("/")
  open_example(tab, "A time that’s skipped, then repeated")
  for _ in ["before the pick", "after it"] {
    choose_weeks(tab, 34, 35)
    expect advice(tab)
      == "Sunday at 01:30 fits everyone in all 2 weeks, with its first reading picked."
    choose_weeks(tab, 35, 35)
    expect advice(tab) == "Sunday at 01:30 fits everyone this week, with its first reading picked."
    tab.click("Pick the first reading")
  }

  tab.type("New day", "Wednesday")
  expect advice(tab) == "No quarter hour on Wednesday fits everyone this week."
}

test "a time that needs a reading picked gives way to a farther one that doesn't" {
  tab = open_tab("/")
  open_example(tab, "A time that’s skipped, then repeated")
  enter(tab, "Wes until", "21:30")
  enter(tab, "Anil from", "07:15")
  tab.type("Week", "35")
  expect advice(tab) == "Sunday at 01:30 fits everyone this week, with its second reading picked."
  enter(tab, "Wes until", "22:00")
  expect advice(tab) == "Sunday at 02:00 fits everyone this week. Take 02:00"
}

// Tries each quarter hour of the usual day, nearest first. Any week's reading may be picked.
fn plain_advice(plan: Reference, weeks: [Week]) -> Text {
  (weekday, usual) = (plan.call.weekday().label, plan.call.time())
  when: Text = if weeks.size == 1 { "this week" } else { "in all {weeks.size} weeks" }
  var with_pick: Text? = none
  for time in List.filled_by(96, quarter => Int(quarter) * 15).sorted_by(it => (it - usual).abs()) {
    fits = weeks.map(week => {
      plan.instants_of(plan.call.anchor, plan.usual(week) - usual + time)
        .map(start => plan.people.all(person => plan.suits(person, start)))
    })

    if not fits.all(readings => readings.has(true)) { continue }

    at = written("%H:%M", time)
    sentence = "{weekday} at {at} fits everyone {when}"
    mixed = fits.first_where(readings => readings.has(false)) else return "{sentence}. Take {at}"
    reading = if mixed[0] { "first" } else { "second" }
    if with_pick is none { with_pick = "{sentence}, with its {reading} reading picked." }
  }

  with_pick else "No quarter hour on {weekday} fits everyone {when}."
}

// Finds a plan whose last held week has a repeated time, and which should get this kind of advice.
fn plan_advised(words: Str, count: Int) -> (Plan, List<Week>) {
  var seed = u64(count * 100_000)
  loop {
    seed += 1
    made = make_up(seed)
    (last, plain) = (made.week, reference_for(made.plan))
    if last < count - 1 or plain.call.length > 180 or plain.starts(last).size != 2 { continue }
    weeks = Weeks { first: last - count + 1, last }.list()
    if not plain_advice(plain, weeks).contains(words) { continue }

    var plan = made.plan
    for week in all_weeks().filter(it => not weeks.has(it)) { plan.set_change(week, :cancelled) }
    return (plan, weeks)
  }
}

test "near a repeated time, the page says that nothing fits only when nothing does" {
  set_time_limit(5m)
  words = each("Take", "first reading", "second reading", "No quarter hour")
  (plan, weeks) = plan_advised(words, each(1, 2))
  tab = open_plan(plan)
  choose_weeks(tab, weeks[0] + 1, weeks[weeks.size - 1] + 1)
  plain = reference_for(plan)
  expect advice(tab) == plain_advice(plain, weeks)
  expect tab.has_text(css("#times .advice"), "ever fits")
    == weeks.all(week => plain_advice(plain, [week]).starts_with("No quarter hour"))
}
