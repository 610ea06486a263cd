// One week's call, as each person's clock shows it.
import icons { Icon }
import ../planner
import ../rules/attendees { Attendee }
import ../rules/calendar { Instant, day_of, week_count }
import ../rules/changes { Reading }
import ../rules/local_calls { local_call, repeated_time }
import ../rules/misses { Miss, miss_of }
import ../rules/wall_clock { WallClock }
import ../wording {
  both_instants_text, date_and_time, date_text, length_text, long_date_text, reading_name,
  time_text,
}
import ../year
import ./arithmetic { Arithmetic }
import ./change_form { ChangeForm }
import ./copy_times { CopyTimesButton }
import ./strip { Piece, Strip }

pub view Day() {
  <section id="day" class="panel" aria-labelledby="day-title">
    <header>
      <div class="heading">
        <h2 id="day-title">{long_date_text(year.planned)}</h2>
        <CopyTimesButton/>
      </div>
      <div class="row">
        if year.is_cancelled { <span class="badge">"Cancelled"</span> }
        if year.move is not none { <span class="badge primary">"Moved"</span> }
        <button
          class="icon small"
          aria-label="Previous week"
          disabled={year.week == 0}
          on.click={year.show_week(year.week - 1)}
        >
          <Icon name={icons.chevron_left}/>
        </button>
        <span class="week-number muted">"Week {year.week + 1} of {week_count}"</span>
        <button
          class="icon small"
          aria-label="Next week"
          disabled={year.week == week_count - 1}
          on.click={year.show_week(year.week + 1)}
        >
          <Icon name={icons.chevron_right}/>
        </button>
      </div>
    </header>
    <Strips/>
    <Flag/>
    <Origin/>
    <ChangeForm key={year.week} first={year.week}/>
    <Arithmetic/>
  </section>
}

view Strips() {
  <div class="strips">
    for index, start in year.shown_starts key index {
      from = start - year.span.from
      <Piece
        from={from}
        until={from + year.usual.length}
        class="beam"
        class.passed-over={year.is_passed_over(index)}
      />
    }
    if not year.attendees.any(attendee => attendee.city == year.city) {
      <div class="place">
        <p class="who"><b>{year.city}</b><AnchorMark/></p>
        <div class="readings">
          for index, start in year.shown_starts key index {
            <p class="reading" class.passed-over={year.is_passed_over(index)}>
              <Times clock={year.clock} start={start} index={index}/>
            </p>
          }
        </div>
      </div>
      <Strip clock={year.clock}/>
    }
    for index, attendee in year.attendees key index {
      <Place attendee={attendee}/>
      <Strip clock={attendee.clock} hours={attendee.hours}/>
    }
  </div>
  <small class="muted">
    <i class="key"></i>
    "Acceptable hours. A vertical line through the strips is one instant."
    if year.move is not none {
      " Drag the call to move just this one."
    } else if not year.is_cancelled {
      " Drag the call to move it."
    }
  </small>
}

view Place(attendee: Attendee) {
  <div class="place">
    <p class="who">
      <b>{attendee.name}</b>
      <span class="muted">{attendee.city}</span>
      if attendee.city == year.city { <AnchorMark/> }
    </p>
    <div class="readings">
      if year.is_cancelled {
        <p class="reading"><span class="fit" data-verdict="cancelled">"Cancelled"</span></p>
      } else if year.shown_starts.is_empty() {
        <p class="reading"><span class="fit" data-verdict="skipped">"No call"</span></p>
      }
      for index, start in year.shown_starts key index {
        <p class="reading" class.passed-over={year.is_passed_over(index)}>
          if miss_of(attendee, start, year.usual.length) is some(miss) {
            <span class="fit" data-verdict="misses">
              <Icon name={icons.triangle_alert}/>{miss_text(miss)}
            </span>
          } else {
            <span class="fit" data-verdict="fits"><Icon name={icons.check}/>"Fits"</span>
          }
          <Times clock={attendee.clock} start={start} index={index}/>
        </p>
      }
    </div>
  </div>
}

view Times(clock: WallClock, start: Instant, index: Int) {
  live call = local_call(clock, start, year.usual.length)

  if @call.change_timing() is some(timing) {
    <span class="midway">"Clocks change {timing.label}"</span>
  }
  <Repeat clock={clock} start={start} minutes_in={0} verb="is"/>
  <Repeat clock={clock} start={start} minutes_in={year.usual.length} verb="ends"/>
  if year.shown_starts.size > 1 {
    <span class="which">{reading_name(index, year.picked)}</span>
  }
  <span class="date" class.other-day={day_of(@call.start) != day_of(year.planned)}>
    {date_text(@call.start)}
    if not @call.has_one_date() { " to {date_text(@call.end)}" }
  </span>
  <b class="time">"{time_text(@call.start)}–{time_text(@call.end)}"</b>
}

// If this clock shows a moment of the call twice, this says which is meant. The call's own two
// readings are labeled already.
view Repeat(clock: WallClock, start: Instant, minutes_in: Int, verb: Str) {
  repeated = repeated_time(clock, start + minutes_in) else return

  if year.shown_starts == [repeated.first - minutes_in, repeated.second - minutes_in] { return }

  <span class="repeated">
    "{time_text(repeated.local)} happens twice here, at {both_instants_text(repeated)}. "
    "The call {verb} at the {repeated.meant.name}."
  </span>
}

// A moved call stays on the clock that it was set by, which may no longer be the anchor's.
view AnchorMark() {
  <span class="anchor">
    <Icon name={icons.anchor}/>
    if year.city == planner.plan.call.anchor { "anchor" } else { "this week’s clock" }
  </span>
}

view Origin() {
  if year.move is none { return }

  (usual, anchor) = (year.usual.planned(year.week), planner.plan.call.anchor)

  <p class="origin">
    "This call is fixed at {date_and_time(year.planned)} in {year.city}."
    if usual != year.planned or anchor != year.city {
      " The usual one would be at {date_and_time(usual)} in {anchor}."
    }
  </p>
}

view Flag() {
  live time = time_text(year.planned)
  live shift = length_text(year.clock.shift)

  readings = year.schedule.shown_readings(year.week) else return

  match readings {
    :once(_) => {}
    :skipped => <p class="flag" role="status">
      <b>"{@time} never happens in {year.city} on this day. "</b>
      "The clocks jump {@shift} forward, right over it, so there’s no call to convert. Agree on another time for this week."
    </p>
    :twice(_, _) => <p class="flag" role="status">
      <b>"{@time} happens twice in {year.city} on this day. "</b>
      "The clocks go back, so it comes round again {@shift} later. "
      if year.picked is some(reading) {
        "Both readings are shown, but only the {reading.name} counts."
      } else {
        "Both readings are shown, and the week counts as fitting only if both do."
      }
      <span class="row">
        for reading in Reading.all {
          <button
            class="small"
            aria-pressed={year.picked == reading}
            on.click={planner.pick_reading(year.week, reading)}
          >
            "Pick the {reading.name} reading"
          </button>
        }
      </span>
    </p>
  }
}

fn miss_text(miss: Miss) -> Text {
  match miss {
    :day_off => "Day off"
    :starts_early(minutes) => "Starts {length_text(minutes)} too early"
    :ends_late(minutes) => "Ends {length_text(minutes)} too late"
    :clock_change => "Partly outside, as the clocks change"
  }
}
