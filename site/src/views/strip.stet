// One city's hours, colored like its sky, with the call laid over them.
import ../drag
import ../rules/calendar { Instant, LocalTime, day_of, hour, minute_of, weekday_of }
import ../rules/hours { Hours }
import ../rules/wall_clock { WallClock }
import ../wording { time_text }
import ../year

// A part of an hour that's shorter than this has no room for its label.
const least_labeled_minutes = 45

pub view Strip(clock: WallClock, hours: Hours? = none) {
  live local_hours = year.span.hours_on(clock)
  live acceptable = if hours is some(given) { year.span.acceptable(clock, given) } else { [] }

  <div
    class="strip"
    aria-hidden="true"
    on.pointerdown={drag.press(event)}
    on.pointermove={drag.move(event)}
    on.pointerup={drag.release(event)}
    on.pointercancel={drag.cancel()}
  >
    <div class="sky">
      for cell in @local_hours key cell.from {
        number = minute_of(cell.value.start) / hour
        <Piece
          from={cell.from}
          until={cell.until}
          class="hour {sky_at(number)}"
          class.minor={number % 3 != 0}
          class.midnight={number == 0}
        >
          if cell.until - cell.from >= least_labeled_minutes {
            <span>{hour_label(cell.value.start)}</span>
          }
        </Piece>
      }
    </div>
    for stretch in @acceptable key stretch.from {
      <Piece from={stretch.from} until={stretch.until} class="acceptable"/>
    }
    for change in year.span.changes_on(clock) key change.at {
      minute = change.at - year.span.from
      <Piece from={minute} until={minute} class="jump">
        <span>"{time_text(change.from)} → {time_text(change.to)}"</span>
      </Piece>
    }
    for index, start in year.shown_starts key index {
      from = start - year.span.from
      is_miss = hours is some(given) and not given.fits(clock, start, year.usual.length)
      <Piece
        from={from}
        until={from + year.usual.length}
        class="call"
        class.miss={is_miss}
        class.passed-over={year.is_passed_over(index)}
      />
    }
  </div>
}

// A box that's placed by minutes from the left edge of the strips.
pub view Piece(from: Int, until: Int, children: view() = view() {}, ...div) {
  <div style.left="{year.span.percent(from)}%" style.width="{year.span.percent(until - from)}%" ...>
    children()
  </div>
}

fn hour_label(start: LocalTime) -> Text {
  if minute_of(start) == 0 { weekday_of(day_of(start)).short } else { "{minute_of(start) / hour}" }
}

table sky_at(hour_of_day: Int) -> Literal {
  5 or 20 => "twilight"
  6 or 19 => "glow"
  7 or 18 => "low-sun"
  8..=17  => "daylight"
  else    => "night"
}
