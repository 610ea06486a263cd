// The button that downloads the calendar, and the notice that says why there's no file.
import browser
import icons { Icon }
import ../planner
import ../rules/calendar { Week }
import ../rules/events { calendar_of, events_of, unsettled_weeks }
import ../rules/schedule { schedule_of }
import ../wording { day_and_long_month, time_text }
import ../year

var is_refused = false

// This doesn't follow a drag, since the strips would jump under the pointer as the notice changed.
live schedule = schedule_of(planner.plan)

task forget_refusal {
  run while @is_refused and events_of(@schedule) is not none

  @is_refused = false
}

fn download() {
  if calendar_of(planner.plan, Clock.now().ms() / 60_000) is some(calendar) {
    Files.download(File([calendar], "weekly-call.ics", type: "text/calendar"))
  } else {
    @is_refused = true
    Window.focus("no-calendar")
  }
}

pub view DownloadButton() {
  <button class="ghost" on.click={download()}>
    <Icon name={icons.calendar_arrow_down}/>"Download calendar"
  </button>
}

pub view DownloadNotice() {
  live unsettled = unsettled_weeks(@schedule)

  if not @is_refused { return }

  <div id="no-calendar" class="alert warning" role="alert" tabindex="-1">
    <div>
      if @unsettled.is_empty() {
        <p>"There’s no calendar to download, since every week is cancelled."</p>
      } else {
        <p>
          "There’s no calendar yet, since it would have to guess. Move or cancel each call below, or pick a reading."
        </p>
        <div class="row">
          for week in @unsettled key year.calendar_week(week) {
            <button class="small" on.click={year.go_to_week(week)}>{obstacle_text(week)}</button>
          }
        </div>
      }
    </div>
    <button class="ghost icon small" aria-label="Close this notice" on.click={@is_refused = false}>
      <Icon name={icons.x}/>
    </button>
  </div>
}

fn obstacle_text(week: Week) -> Text {
  planned = @schedule.planned(week)
  what = if @schedule.counted_starts(week).is_empty() { "is skipped" } else { "happens twice" }
  "{day_and_long_month(planned)}: {time_text(planned)} {what}"
}
