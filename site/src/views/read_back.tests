// Reads the whole page back, and expects every view to show what the plain version works out.
import test_tabs { BoundingBox, BrowserTab, css }
import ../rules/ical_reader { events_in }
import ../rules/misses { Miss }
import ../rules/plan { Call }
import ../rules/reference { Reference, duration, is_free, local_on, written }
import ./helpers { stored }

pub fn expect_page(tab: BrowserTab, plan: Reference) {
  week = chosen_week(tab)
  expect_summary(tab, plan)
  expect_readings(tab, plan, week)
  expect_repeats(tab, plan, week)
  expect_strips(tab, plan, week)
  expect_arithmetic(tab, plan, week)
  expect_people_bands(tab, plan)
  expect_gaps(tab, plan)
  expect_anchors(tab, plan)
  expect_chart(tab, plan)
}

pub fn expect_download(tab: BrowserTab, plan: Reference) {
  calls = List
    .filled_by(52, week => Int(week))
    .filter(week => not plan.is_cancelled(week))
    .map(week => plan.counted(week))
  unsettled = calls.count(starts => starts.size != 1)
  tab.click("Download calendar")
  expect tab.count(css("#no-calendar .row button")) == unsettled
  expect tab.downloads().size == Int(unsettled == 0 and not calls.is_empty())
  file = tab.downloads().first() else return
  expect events_in(file.body).map(event => event["DTSTART"])
    == calls.map(starts => written("%Y%m%dT%H%M%SZ", starts[0]))
}

pub fn expect_message(tab: BrowserTab, plan: Reference) {
  (week, saved) = (chosen_week(tab), stored(tab))
  tab.click("Copy times")
  expect tab.copied() == plan.message(week)
  expect chosen_week(tab) == week and stored(tab) == saved
}

fn chosen_week(tab: BrowserTab) -> Int {
  (tab.value(css(".picker input")).to_int() else panic("the week isn't a number")) - 1
}

fn expect_summary(tab: BrowserTab, plan: Reference) {
  when = written("%As at %H:%M", plan.call.first)
  expect tab.texts(css(".summary .call"))[0].starts_with("{when} in {plan.call.anchor},")
  score: Text = match (plan.score(), plan.total()) {
    (_, 0) => "every week is cancelled"
    (1, 1) => "its only week"
    (fitting, total) if fitting == total => "all {total} weeks"
    (fitting, total) => "{fitting} of {total.with_noun("week", "weeks")}"
  }

  expect tab.texts(css(".summary em")) == [score]
  moved = List.filled_by(
    52,
    week => ":nth-child({week + 1}){if plan.move_in(week) is none { ":not(.moved)" } else { ".moved" }}",
  )
  expect tab.count(css(".picker i:is({moved.join(",")})")) == 52
  expect_cells(tab, ".picker", plan)

  var flags = List<Text>()
  for week in 0..52 {
    if plan.is_cancelled(week) { continue }
    planned = plan.planned(week)
    if plan.starts(week).size == 0 { flags.push(written("%H:%M is skipped on %-d %b", planned)) }
    if plan.starts(week).size == 2 {
      pick = plan.move_in(week)?.reading.map(reading => ", and the {reading.name} is picked")
      flags.push(written("%H:%M happens twice on %-d %b", planned) + (pick else ""))
    }

    [start] = plan.starts(week) else continue
    for city in Set.of(plan.people.map(person => person.city)) {
      local = plan.local_in(city, start)
      if plan.instants_of(city, local).size == 2 {
        flags.push(
          "{written("%H:%M", local)} happens twice in {city} on {written("%-d %b", local)}"
        )
      }
    }
  }

  misses = plan.people.filter_map(person => {
    count = Reference { ..plan, people: [person] }.verdicts().count(verdict => verdict == "misses")
    if count == 0 { none } else { some("hours in {count.with_noun("week", "weeks")}") }
  })

  troubles = tab.texts(css(".trouble"))
  expect troubles.map(text => text.split_text("’s ").list().last() else "").join("; ")
    == (misses + flags).join("; ")
}

fn expect_readings(tab: BrowserTab, plan: Reference, week: Int) {
  starts = plan.starts(week)
  expect tab.texts(css("#day-title")) == [written("%A %-d %B %Y", plan.planned(week))]
  expect tab.count(css(".flag")) == Int(starts.size != 1 and not plan.is_cancelled(week))
  expect tab.texts(css("#day header .badge")).join("") == match plan.changes.get(week) {
    none => ""
    some(:cancelled) => "Cancelled"
    some(:moved(_)) => "Moved"
  }

  var times = List<Text>(), dates = List<Text>(), changes = List<Text>()
  for city in strip_cities(plan, week) {
    for start in starts {
      (begins, ends) = (plan.local_in(city, start), plan.local_in(city, start + plan.call.length))
      times.push("{written("%H:%M", begins)}–{written("%H:%M", ends)}")
      (from, to) = (written("%a %-d %b", begins), written("%a %-d %b", ends))
      ends_with_its_day = ends == (begins / 1440 + 1) * 1440
      dates.push(if from == to or ends_with_its_day { from } else { "{from} to {to}" })
      if ends != plan.local_in(city, start + plan.call.length - 1) + 1 {
        changes.push("Clocks change as it ends")
      } else if ends != begins + plan.call.length {
        changes.push("Clocks change mid-call")
      }
    }
  }

  expect tab.texts(css(".reading .time")) == times
  expect tab.texts(css(".reading .date")) == dates
  expect tab.texts(css(".midway")) == changes
  expect tab.texts(css(".reading:not(.passed-over) .time")).map(text => "{text.first_bytes(5)}")
    == strip_cities(plan, week).flat_map(
      city => plan.counted(week).map(start => written("%H:%M", plan.local_in(city, start)))
    )
  expect tab.texts(css(".fit")).filter(text => text is not "No call" | "Cancelled")
    == plan.people.flat_map(person => starts.map(start => fit_label(plan.miss(person, start))))
}

fn fit_label(miss: Miss?) -> Text {
  reason = miss else return "Fits"
  match reason {
    :day_off => "Day off"
    :starts_early(minutes) => "Starts {duration(minutes)} too early"
    :ends_late(minutes) => "Ends {duration(minutes)} too late"
    :clock_change => "Partly outside, as the clocks change"
  }
}

// Every time that's shown and could mean two instants says which. It needs no note only if those
// are the call's own two readings, which are labeled.
fn expect_repeats(tab: BrowserTab, plan: Reference, week: Int) {
  starts = plan.starts(week)
  var notes = List<Text>()
  for city in strip_cities(plan, week) {
    for start in starts {
      for (verb, minutes) in [("is", 0), ("ends", Int(plan.call.length))] {
        local = plan.local_in(city, start + minutes)
        [first, second] = plan.instants_of(city, local) else continue
        if starts == [first - minutes, second - minutes] { continue }
        both = "{written("%H:%M", first)} and {written("%H:%M", second)} UTC"
        which = if start + minutes == first { "first" } else { "second" }
        notes.push(
          written("%H:%M happens twice here, at {both}. The call {verb} at the {which}.", local)
        )
      }
    }
  }

  expect tab.texts(css(".repeated")) == notes
}

// The strips' scale is taken from the call that's drawn. Every box on every strip is then turned
// back into instants, and has to be where that city's clock puts it.
fn expect_strips(tab: BrowserTab, plan: Reference, week: Int) {
  (starts, cities) = (plan.starts(week), strip_cities(plan, week))
  calls = boxes(tab, ".strip .call")
  expect calls.size == starts.size * cities.size
  if starts.is_empty() { return }

  frame = tab.bounding_box(css(".strips"))
  minutes = rounded(F64(plan.call.length) * 100.0 / percent_width(tab, ".beam:first-child"))
  ruler = Ruler { x: calls[0].x, value: starts[0], units_per_pixel: F64(minutes) / frame.width }
  (from, until) = (ruler.value_at(frame.x), ruler.value_at(frame.x + frame.width))
  expect starts.all(start => from <= start and start + plan.call.length <= until)
  expect calls.map(box => ruler.value_at(box.x)) == cities.flat_map(_ => starts)

  // A very short call is drawn two pixels wide.
  drawn_length = max(plan.call.length, rounded(2.0 * ruler.units_per_pixel))
  expect calls.all(box => rounded(box.width * ruler.units_per_pixel) == drawn_length)

  var cells = List<(Int, Int)>(), labels = List<Text>(), jumps = List<Text>()
  for city in cities {
    zone = plan.zone_in(city)
    for cell in pieces(
      from,
      until,
      at => local_on(zone, at) % 60 == 0 or local_on(zone, at) != local_on(zone, at - 1) + 1,
    ) {
      cells.push(cell)
      (local, due) = (local_on(zone, cell.0), local_on(zone, cell.0 - 1) + 1)
      if local != due and cell.0 > from {
        jumps.push(written("%H:%M → ", due) + written("%H:%M", local))
      }

      if cell.1 - cell.0 >= 45 {
        labels.push(written(if local % 1440 < 60 { "%a" } else { "%-H" }, local))
      }
    }
  }

  expect ruler.measure(tab, ".hour") == cells
  expect tab.texts(css(".hour span")) == labels
  expect tab.texts(css(".jump span")) == jumps

  marked = plan.people.flat_map(person => {
    zone = plan.zone_in(person.city)
    free =
      List.filled_by(until - from, minute => is_free(person.hours, local_on(zone, from + minute)))
    pieces(from, until, at => free[at - from] != free[at - from - 1])
      .filter(piece => free[piece.0 - from])
  })

  expect ruler.measure(tab, ".acceptable") == marked
  expect tab.count(css(".strip .miss"))
    == plan.people.sum(person => starts.count(start => not plan.suits(person, start)))
}

fn expect_arithmetic(tab: BrowserTab, plan: Reference, week: Int) {
  var rows = List<Text>(), sums = List<Text>()
  for start in plan.starts(week) {
    planned = plan.planned(week)
    sums.push("{in_full(planned)} {term(start - planned)} = {in_full(start)} UTC")
    for city in plan.cities_in_use() {
      (local, standard) = (plan.local_in(city, start), plan.cities[city].standard)
      rows.push(
        "{city} {in_full(start)} {term(standard)} {term(local - start - standard)} = {in_full(local)}"
      )
    }
  }

  shown = tab.texts(css(".to-utc"))
  for index, sum in sums { expect shown[index].ends_with(sum) }
  expect tab.texts(css(".arithmetic tr:has(td.total)")) == rows
}

fn expect_people_bands(tab: BrowserTab, plan: Reference) {
  var labels = List<Text>()
  var spans = List<(Int, Int)>()
  var fitting = List<(Int, Int)>()
  var moved = List<(Int, Int)>()
  var scores = List<Text>()
  for index, person in plan.people {
    alone = Reference { ..plan, people: [person] }
    verdicts = alone.verdicts()
    times = List.filled_by(
      52,
      week => plan.counted(week).map(start => written("%H:%M", plan.local_in(person.city, start))),
    )
    for place, span in pieces(
      0,
      52,
      week => times[week] != times[week - 1]
        or verdicts[week] != verdicts[week - 1]
        or (plan.move_in(week) is none) != (plan.move_in(week - 1) is none),
    ) {
      spans.push(span)
      if verdicts[span.0] == "fits" { fitting.push(span) }
      if plan.move_in(span.0) is not none { moved.push(span) }
      if times[span.0] is [time] { labels.push(time) }
      if times[span.0].size == 2 { labels.push("×2") }
      stretch = css("#year .band:nth-child({index + 3}) .stretch:nth-child({place + 1})")
      expect tab.attribute(stretch, "data-tip")?.cut(',').0 == stretch_tip(plan, person.city, span)
    }

    scores.push("{alone.score()} of {plan.total()}")
  }

  expect tab.texts(css(".stretch > span")).map(text => text.replace(" ", "")) == labels
  expect week_ruler(tab).measure(tab, ".stretch") == spans
  expect week_ruler(tab).measure(tab, ".stretch[data-verdict=fits]") == fitting
  expect week_ruler(tab).measure(tab, ".stretch.moved") == moved
  expect tab.texts(css("#year .score"))[1..] == scores
}

fn stretch_tip(plan: Reference, city: Str, weeks: (Int, Int)) -> Text {
  match plan.counted(weeks.0).map(start => plan.local_in(city, start)) {
    [only] if weeks.1 - weeks.0 > 1 => {
      last = plan.local_in(city, plan.counted(weeks.1 - 1)[0])
      written("%-d %b to ", only) + written("%-d %b: %H:%M", last)
    }
    [only] => written("%-d %b: %H:%M", only)
    [first, second] => {
      pattern = if first / 1440 == second / 1440 { "%H:%M" } else { "%-d %b: %H:%M" }
      written("%-d %b: %H:%M or ", first) + written(pattern, second)
    }
    else => {
      from = if weeks.1 - weeks.0 > 1 { written("%-d %b to ", plan.planned(weeks.0)) } else { "" }
      why = if plan.is_cancelled(weeks.0) { "cancelled" } else { "skipped" }
      from + written("%-d %b: {why}", plan.planned(weeks.1 - 1))
    }
  }
}

fn expect_gaps(tab: BrowserTab, plan: Reference) {
  var weeks = List<Int>(), lines = List<Text>()
  for week in 1..52 {
    changes = plan.gap_changes(week)
    if changes.is_empty() { continue }
    weeks.push(week)
    lines.push(written("From %a %-d %b", plan.usual(week)))
    for (one, other, was, now) in changes {
      before = gap_words(was, "ahead of", "level with")
      lines.push("{other} was {before} {one}, now {gap_words(now, "ahead", "level")}")
    }
  }

  expect tab.texts(css(".upsets button, .upsets .gap")) == lines
  ruler = week_ruler(tab)
  half_a_week = 0.5 / ruler.units_per_pixel
  expect boxes(tab, ".mark").map(box => ruler.value_at(box.x + box.width / 2.0 - half_a_week))
    == weeks
}

fn expect_anchors(tab: BrowserTab, plan: Reference) {
  rows = plan.alternatives()
  expect tab.texts(css("#anchors .title"))
    == rows.map(row => "{row.call.anchor} {written("%a %H:%M", row.call.first)}")
  expect tab.texts(css("#anchors .score")) == rows.map(row => "{row.score()} of {plan.total()}")
  for index, row in rows {
    expect_cells(tab, "#anchors .band:nth-child({index + 2})", row)
  }
}

// The plain version is too slow for all 96 bars, so this reads the one that's marked.
fn expect_chart(tab: BrowserTab, plan: Reference) {
  if plan.total() == 0 { return }
  moved = plan.with_call(Call { ..plan.call, first: plan.call.first / 15 * 15 })
  expect tab.attribute(css(".bars .present"), "aria-label")
    == "{written("%H:%M", moved.call.first)} fits in {moved.score().with_noun("week", "weeks")}"
}

// One question to the browser counts the cells that have the right verdict.
fn expect_cells(tab: BrowserTab, band: Str, plan: Reference) {
  verdicts = plan.verdicts()
  right = List.filled_by(52, week => ":nth-child({week + 1})[data-verdict={verdicts[week]}]")
  expect (band, tab.count(css("{band} .cells i:is({right.join(",")})"))) == (band, 52)
}

fn strip_cities(plan: Reference, week: Int) -> List<Text> {
  homes = plan.people.map(person => person.city)
  if homes.has(plan.city_of(week)) { homes } else { [plan.city_of(week)] + homes }
}

// Turns places on the screen into minutes or weeks. It reads `value` at `x`.
data Ruler { x: F64, value: Int, units_per_pixel: F64 }

fn Ruler.value_at(self, x: F64) -> Int { @value + rounded((x - @x) * @units_per_pixel) }

fn Ruler.measure(self, tab: BrowserTab, selector: Str) -> List<(Int, Int)> {
  boxes(tab, selector).map(box => (@value_at(box.x), @value_at(box.x + box.width)))
}

fn week_ruler(tab: BrowserTab) -> Ruler {
  track = tab.bounding_box(css("#year .band:nth-child(2) .track"))
  Ruler { x: track.x, value: 0, units_per_pixel: 52.0 / track.width }
}

fn pieces(from: Int, until: Int, begins_at: fn(Int) -> Bool) -> List<(Int, Int)> {
  var found = List<(Int, Int)>(), began = from
  for at in from + 1..=until {
    if at == until or begins_at(at) {
      found.push((began, at))
      began = at
    }
  }

  found
}

fn boxes(tab: BrowserTab, selector: Str) -> List<BoundingBox> {
  if tab.count(css(selector)) == 0 { [] } else { tab.bounding_boxes(css(selector)) }
}

// A box's own width is rounded, and too coarse to take a scale from.
fn percent_width(tab: BrowserTab, selector: Str) -> F64 {
  style = tab.attribute(css(selector), "style") else panic("it has no style")
  (_, some(rest)) = style.cut_text("width:") else panic("it has no width")
  rest.cut('%').0.trim().to_float() else panic("its width isn't a percentage")
}

fn rounded(number: F64) -> Int { number.round().to_int() else panic("that isn't a number") }

fn in_full(local: Int) -> Text { written("%a %-d %b %H:%M", local) }

fn term(minutes: Int) -> Text {
  written(if minutes < 0 { "− %H:%M" } else { "+ %H:%M" }, minutes.abs())
}

fn gap_words(gap: Int, ahead: Str, level: Str) -> Text {
  if gap > 0 { return "{duration(gap)} {ahead}" }
  if gap < 0 { return "{duration(-gap)} behind" }
  level
}
