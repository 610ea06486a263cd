// All of the moved and cancelled weeks, with a line for each batch that was changed alike.
import ../rules/batches { Batch, batches_of }
import ../rules/calendar { day_of, weekday_of }
import ../rules/changes { Weeks }
import ../wording { day_and_month, time_text }
import ../year

pub view ChangeList() {
  if year.previewed.changes.is_empty() { return }

  <section id="changes" class="panel" aria-labelledby="changes-title">
    <h2 id="changes-title">"Your changes"</h2>
    <ul>
      for batch in batches_of(year.previewed.changes) key batch.weeks.first {
        <li>
          <button class="link" on.click={year.go_to_week(batch.weeks.first)}>
            {weeks_text(batch.weeks)}
          </button>
          <span>{change_text(batch)}</span>
          <small class="muted">{dates_text(batch.weeks)}</small>
        </li>
      }
    </ul>
  </section>
}

fn weeks_text(weeks: Weeks) -> Text {
  (first, last) = (weeks.first + 1, weeks.last + 1)
  match weeks.list().size {
    1 => "Week {first}"
    2 => "Weeks {first} and {last}"
    else => "{if weeks.is_alternate { "Every second week," } else { "Weeks" }} {first} to {last}"
  }
}

fn change_text(batch: Batch) -> Text {
  :moved(move) = batch.change else return "Cancelled"
  when = "{weekday_of(day_of(move.at)).label} at {time_text(move.at)} in {move.city}"
  reading = year.schedule.picked(batch.weeks.first) else return "Moved to {when}"
  "Fixed at the {reading.name} reading of {when}"
}

fn dates_text(weeks: Weeks) -> Text {
  dates = weeks.list().map(week => day_and_month(year.schedule.planned(week)))
  if dates.size > 2 { "{dates[0]} to {dates[dates.size - 1]}" } else { dates.join(" and ") }
}
