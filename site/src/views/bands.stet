// The parts from which a band of the year's weeks is drawn.
import ../rules/calendar { date_of, week_count }
import ../rules/changes { all_weeks }
import ../rules/runs { runs_of }
import ../rules/verdicts { Verdict }
import ../wording { month_text }
import ../year

pub view VerdictCells(verdicts: [Verdict], marks_moves: Bool = false) {
  <div class="cells">
    for week, verdict in verdicts key week {
      is_moved = marks_moves and year.schedule.moved(week) is not none
      <i data-verdict={verdict} class.moved={is_moved}></i>
    }
  </div>
}

pub view MonthScale() {
  live months = runs_of(List.filled_by(week_count, week => date_of(year.usual.planned(week)).month))

  <div class="months" aria-hidden="true">
    for month in @months key month.from {
      weeks = month.until - month.from
      <span style.grid-column="span {weeks}">
        if weeks > 2 { {month_text(month.value)} }
      </span>
    }
  </div>
}

// A labeled row. A click on it picks a week, which is then marked on every band.
pub view Band(
  title: Str,
  detail: Str = "",
  score: Str,
  children: view(),
  button: view() = view() {},
) {
  <div class="band">
    <p class="title"><b>{title}</b><small class="muted">{detail}</small></p>
    <div
      class="track"
      role="presentation"
      on.click={year.show_week(
        (event.x / event.width * F64(week_count)).floor().to_int_clamped(0, week_count)
      )}
    >
      children()
      <div class="cursor" style.left="{F64(year.week) * 100.0 / F64(week_count)}%"></div>
    </div>
    <p class="ending"><span class="score">{score}</span>button()</p>
  </div>
}

pub view ScaleBand() {
  <div class="band"><div class="scale"><MonthScale/></div></div>
}

pub view Legend() {
  <p class="legend">
    <span class="key" data-verdict="fits">"Fits"</span>
    <span class="key" data-verdict="misses">"Outside hours"</span>
    <span class="key" data-verdict="skipped">"Skipped, or only one reading fits"</span>
    <ChangeKeys/>
  </p>
}

// Each of these marks is explained once it's in use.
pub view ChangeKeys() {
  if all_weeks().any(week => year.schedule.moved(week) is not none) {
    <span class="key moved">"Moved"</span>
  }
  if year.total < week_count {
    <span class="key" data-verdict="cancelled">"Cancelled"</span>
  }
}
