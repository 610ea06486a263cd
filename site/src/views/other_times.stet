// A chart of how many weeks would fit at each time of day.
import icons { Icon }
import ../planner
import ../rules/calendar { hour, minute_of }
import ../rules/offers { could_any_week_fit }
import ../rules/start_times { Trial, better_than, step, trials }
import ../rules/verdicts { weeks_that_fit }
import ../wording { time_text }
import ../year

// The trials don't depend on the call's time, so they aren't run again when only that changes.
live at_midnight = year.schedule.at(0)
live tried = trials(@at_midnight, year.attendees)
live present = Trial { time: minute_of(year.usual.first), weeks: weeks_that_fit(year.verdicts) }

// The bars can all be empty though a time would fit, if it needs a reading picked or its week is
// moved.
live could_fit = could_any_week_fit(@at_midnight, year.attendees, planner.plan.call.weekday())

pub view OtherTimes() {
  <section id="times" class="panel" aria-labelledby="times-title" tabindex="-1">
    <hgroup>
      <h2 id="times-title">"Or try another time"</h2>
      call = planner.plan.call
      <p>
        "The weeks that would fit everyone, for each quarter hour of {call.weekday().label} in {call.anchor}."
        if not planner.plan.changes.is_empty() { " Your changes are kept." }
      </p>
    </hgroup>
    if year.total > 0 { <Chart/> }
    <Advice/>
  </section>
}

view Chart() {
  <div class="chart">
    <div class="levels" aria-hidden="true">
      <span>{year.total}</span>
      if year.total % 2 == 0 { <span>{year.total / 2}</span> }
      <span>"0"</span>
    </div>
    <div class="bars">
      for trial in @tried { <Bar trial={trial}/> }
    </div>
    <div class="hours" aria-hidden="true">
      for number in 0..24 by 3 { <span>{time_text(number * hour)}</span> }
    </div>
  </div>
}

// The bars are left out of the tab order, since the call's own field does the same job.
view Bar(trial: Trial) {
  live label = "{time_text(trial.time)} fits in {trial.weeks.with_noun("week", "weeks")}"

  <button
    class="plain"
    class.present={trial.time == @present.time / step * step}
    tabindex="-1"
    aria-label={@label}
    data-tip={@label}
    on.click={planner.set_time(trial.time)}
  >
    <i
      class.full={trial.weeks == year.total}
      style.height="{F64(trial.weeks) * 100.0 / F64(year.total)}%"
    ></i>
  </button>
}

view Advice() {
  <p class="advice">
    <Icon name={icons.lightbulb}/>
    if better_than(@present, @tried) is some(best) {
      <span>
        "At {time_text(best.time)}, the call would fit everyone in {best.weeks} of {year.total.with_noun("week", "weeks")}."
      </span>
      // With its key, a press on one offer can't take the next, if some text is taken meanwhile.
      <button key={best.time} class="primary small end" on.click={planner.set_time(best.time)}>
        "Move to {time_text(best.time)}"
      </button>
    } else if year.total == 0 {
      "There are no calls to move."
    } else if @present.weeks == 0 and not @could_fit {
      "None of these times ever fits everyone. Try wider hours, a shorter call or another day."
    } else {
      "None of these times does better than {time_text(@present.time)}."
    }
  </p>
}
