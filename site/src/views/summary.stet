// The answer in a sentence, above a band of the year's weeks from which to pick one.
import browser
import ../drag
import ../planner
import ../presses
import ../rules/calendar { week_count }
import ../rules/repeats { repeated_starts }
import ../rules/verdicts { Verdict, verdicts_of, weeks_that_fit }
import ../wording { day_and_month, length_text, time_text, whose_hours }
import ../year
import ./bands { ChangeKeys, MonthScale, VerdictCells }
import ./other_anchors { AnchorHint }

pub view Summary() {
  live fitting = weeks_that_fit(year.verdicts)

  <section class="panel summary" aria-label="Summary">
    <hgroup>
      call = planner.plan.call
      <p class="call">
        "{call.weekday().label}s at {time_text(year.usual.first)} in {call.anchor}, for {length_text(call.length)}"
      </p>
      <h2>
        if year.total == 0 {
          "There are no calls: " <em data-verdict="cancelled">"every week is cancelled"</em>
        } else if @fitting == year.total {
          "The call fits everyone in "
          <em data-verdict="fits">
            if year.total == 1 { "its only week" } else { "all {year.total} weeks" }
          </em>
        } else {
          "The call fits everyone in "
          <em data-verdict="misses">"{@fitting} of {year.total.with_noun("week", "weeks")}"</em>
        }
      </h2>
    </hgroup>
    <WeekPicker/>
    <Troubles/>
  </section>
}

// An invisible slider lies over the weeks, which lets a pointer, a finger or the arrow keys pick
// one.
view WeekPicker() {
  live mark = if year.is_cancelled {
    ", cancelled"
  } else if year.move is none {
    ""
  } else {
    ", moved"
  }

  <div>
    <div class="picker">
      <VerdictCells verdicts={year.verdicts} marks_moves={true}/>
      <div class="thumb" style.left="{F64(year.week) * 100.0 / F64(week_count)}%"></div>
      <input
        type="range"
        aria-label="Week"
        aria-valuetext="Week {year.week + 1}, {day_and_month(year.planned)}{@mark}"
        min="1"
        max={week_count}
        value={Int(year.week) + 1}
        on.input={year.show_week(value - 1)}
        on.mount={presses.listen_to_slider(element)}
      />
    </div>
    <MonthScale/>
  </div>
}

// Each trouble is a button that goes to the first week that has it.
view Troubles() {
  live homes =
    year.cities.filter(city => year.attendees.any(attendee => attendee.city == city.name))

  <div class="troubles" class.held={drag.time is not none}>
    for index, attendee in year.attendees key index {
      verdicts = verdicts_of(year.schedule, [attendee])
      first = verdicts.find(:misses) else continue
      count = verdicts.count(verdict => verdict == :misses)
      <Trouble week={first} verdict={:misses}>
        "Outside {whose_hours([attendee.name])} in {count.with_noun("week", "weeks")}"
      </Trouble>
    }
    for week in 0..week_count key year.calendar_week(week) {
      planned = year.schedule.planned(week)
      readings = year.schedule.shown_readings(week) else continue
      match readings {
        :skipped => <Trouble week={week} verdict={:skipped}>
          "{time_text(planned)} is skipped on {day_and_month(planned)}"
        </Trouble>
        :twice(_, _) => <Trouble week={week} verdict={:depends}>
          "{time_text(planned)} happens twice on {day_and_month(planned)}"
          if year.schedule.picked(week) is some(reading) { ", and the {reading.name} is picked" }
        </Trouble>
        :once(_) => {}
      }
      for repeat in repeated_starts(year.schedule, @homes, week) {
        <Trouble week={week} verdict={:depends}>
          "{time_text(repeat.local)} happens twice in {repeat.city} on {day_and_month(repeat.local)}"
        </Trouble>
      }
    }
    <ChangeKeys/>
    <small class="muted">"Pick any week to see it below."</small>
    <AnchorHint/>
  </div>
}

view Trouble(week: Int, verdict: Verdict, children: view()) {
  <button class="small trouble" data-verdict={verdict} on.click={year.show_week(week)}>
    children()
  </button>
}
