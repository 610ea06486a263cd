// The parts from which a band of the year's weeks is drawn.
import ../rules/calendar { date_of }
import ../rules/runs { runs_of }
import ../rules/schedule { Verdict, week_count }
import ../wording { month_text }
import ../year

pub view VerdictCells(verdicts: [Verdict]) {
  <div class="cells">
    for week, verdict in verdicts key week { <i data-verdict={verdict}></i> }
  </div>
}

pub view MonthScale() {
  live months =
    runs_of(List.filled_by(week_count, week => date_of(year.series.planned(week)).month))

  <div class="months" aria-hidden="true">
    for month in @months key month.from {
      weeks = month.until - month.from
      <span style.grid-column="span {weeks}">
        if weeks > 2 { {month_text(month.value)} }
      </span>
    }
  </div>
}
