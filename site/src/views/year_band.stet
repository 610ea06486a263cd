// The whole year: when the gaps between the cities change, and what that does to each local time.
import browser
import ../rules/attendees { Attendee }
import ../rules/calendar { Week, day_of, hour, week_count }
import ../rules/gaps { Upset }
import ../rules/runs { Run }
import ../rules/stretches { Slot, local_starts, stretches_of }
import ../rules/verdicts { Verdict, verdicts_of, weeks_that_fit }
import ../rules/wall_clock { ClockChange, WallClock }
import ../wording { date_text, day_and_month, length_text, time_text }
import ../year
import ./bands { Band, Legend, ScaleBand }

pub view YearBand() {
  <section id="year" class="panel" aria-labelledby="year-title">
    <header>
      <hgroup>
        <h2 id="year-title">"Through the year"</h2>
        <p>"When the call starts on each person’s clock."</p>
      </hgroup>
      <Legend/>
    </header>
    <Bands/>
    if year.upsets.is_empty() {
      <p class="muted">"The gaps between these cities are the same at every call."</p>
    } else {
      <ol class="upsets" aria-label="Weeks when gaps change">
        for upset in year.upsets key year.calendar_week(upset.week) { <UpsetCard upset={upset}/> }
      </ol>
    }
  </section>
}

// A week is never too narrow for its time to be read, so on a small screen the bands scroll
// sideways.
view Bands() {
  task follow_week {
    restart on year.week

    frame = browser.document.get_element_by_id("bands") else return
    middle = (F64(year.week) + 0.5) * F64(frame.scroll_width) / F64(week_count)
    if not (frame.scroll_left <= middle <= frame.scroll_left + F64(frame.client_width)) {
      frame.scroll_left = middle - F64(frame.client_width) / 2.0
    }
  }

  <div class="frame">
    <div id="bands" role="group" aria-label="Each person’s year" tabindex="0">
      <ScaleBand/>
      <Band title="Gaps change" score={year.upsets.size.with_noun("time", "times")}>
        <div class="weeks">
          for upset in year.upsets {
            <span
              class="mark"
              style.grid-column="{upset.week + 1}"
              data-tip={date_text(year.usual.planned(upset.week))}
            ></span>
          }
        </div>
      </Band>
      for index, attendee in year.attendees key index { <PersonBand attendee={attendee}/> }
    </div>
    <small class="muted sideways">"Scroll sideways for the rest of the year."</small>
  </div>
}

view PersonBand(attendee: Attendee) {
  live verdicts = verdicts_of(year.schedule, [attendee])
  live stretches = stretches_of(year.schedule, attendee)

  <Band
    title={attendee.name}
    detail={attendee.city}
    score="{weeks_that_fit(@verdicts)} of {year.total}"
  >
    <div class="weeks">
      for stretch in @stretches key stretch.from {
        <span
          class="stretch"
          style.grid-column="span {stretch.until - stretch.from}"
          class.moved={stretch.value.is_moved}
          data-verdict={stretch.value.verdict}
          data-tip={
            stretch_text(stretch, attendee.clock)
              + verdict_text(stretch.value.verdict)
              + change_text(stretch, attendee.clock)
          }
        >
          if stretch.value.times.size == 2 { <span>"×2"</span> }
          if stretch.value.times is [time] {
            <span>
              {(time / hour).zero_pad(2)}<span class="colon">":"</span>{(time % hour).zero_pad(2)}
            </span>
          }
        </span>
      }
    </div>
  </Band>
}

view UpsetCard(upset: Upset) {
  <li class.current={upset.week == year.week}>
    <button class="link" on.click={year.go_to_week(upset.week)}>
      "From {date_text(year.usual.planned(upset.week))}"
    </button>
    for index, cause in upset.causes key index {
      <p class="cause">{cause_text(cause.0, cause.1)}</p>
    }
    for index, gap in upset.gaps key index {
      <p class="gap">
        <b>{gap.other}</b>" was {standing_against(gap.one, gap.was)}, "
        <span class="now">"now {standing(gap.now)}"</span>
      </p>
    }
  </li>
}

// The dates are the person's own, as the times are. A week with no call has only the planned one.
fn stretch_text(stretch: Run<Slot>, clock: WallClock) -> Text {
  starts = local_starts(year.schedule, clock, stretch.from)
  var text = date_in(stretch.from, clock)
  if stretch.until - stretch.from > 1 { text += " to {date_in(stretch.until - 1, clock)}" }

  first = starts.first() else return "{text}: "
  text += ": {time_text(first)}"
  if starts is [_, second] {
    text += " or "
    if day_of(second) != day_of(first) { text += "{day_and_month(second)}: " }
    text += time_text(second)
  }

  text
}

fn date_in(week: Week, clock: WallClock) -> Text {
  day_and_month(local_starts(year.schedule, clock, week).first() else year.schedule.planned(week))
}

// The band draws only the reading that counts, so this gives the other.
fn change_text(stretch: Run<Slot>, clock: WallClock) -> Text {
  if not stretch.value.is_moved { return "" }
  if stretch.until - stretch.from > 1 { return ", moved" }
  picked = year.schedule.picked(stretch.from) else return ", moved"
  other = year.schedule.shown_starts(stretch.from)[1 - Int(picked)]
  ", picked over {time_text(clock.local_at(other))}"
}

table verdict_text(verdict: Verdict) -> Str {
  :fits      => ", fits"
  :misses    => ", doesn’t fit"
  :depends   => ", and only one fits"
  :skipped   => "skipped"
  :cancelled => "cancelled"
}

fn cause_text(city: Str, change: ClockChange) -> Text {
  direction = if change.to > change.from { "forward" } else { "back" }
  "{city} goes {direction} {length_text((change.to - change.from).abs())} on {day_and_month(change.from)}."
}

fn standing(gap: Int) -> Text {
  if gap == 0 { return "level" }
  "{length_text(gap.abs())} {if gap > 0 { "ahead" } else { "behind" }}"
}

fn standing_against(city: Str, gap: Int) -> Text {
  link = if gap == 0 { " with" } else if gap > 0 { " of" } else { "" }
  "{standing(gap)}{link} {city}"
}
