// What follows from the plan, and which of its weeks is being looked at.
import ./drag
import ./planner
import ./rules/attendees { attendees_of }
import ./rules/calendar { Week, day_of, monday_of, week_count }
import ./rules/gaps
import ./rules/plan { Plan }
import ./rules/schedule { schedule_of }
import ./rules/strips { span_of }
import ./rules/verdicts { verdicts_of, weeks_held }

pub var week: Week = 0

// During a drag, this is the plan that releasing the call would give.
pub live previewed = dragged_plan()

pub live attendees = attendees_of(planner.plan)
pub live schedule = schedule_of(@previewed)
pub live usual = @schedule.usual
pub live verdicts = verdicts_of(@schedule, @attendees)
pub live total = weeks_held(@verdicts)
pub live cities = gaps.cities_of(planner.plan)
pub live upsets = gaps.upsets(@usual, @cities)

// The week that's showing has no start if it's cancelled or its time is skipped, and two if its
// time is repeated, even once one is picked.
pub live is_cancelled = @schedule.is_cancelled(@week)
pub live picked = @schedule.picked(@week)
pub live move = @schedule.moved(@week)?.move
pub live city = @schedule.city(@week, planner.plan.call.anchor)
pub live clock = @schedule.clock(@week)
pub live planned = @schedule.planned(@week)
pub live shown_starts = @schedule.shown_starts(@week)
pub live span = span_of(@schedule, @week)

pub fn show_week(wanted: Int) { @week = wanted.clamp(0, week_count - 1) }

// This is for controls from which the strips may be out of sight.
pub fn go_to_week(wanted: Week) {
  show_week(wanted)
  Window.scroll_to("day")
}

// This is the key of a button that names a date, since a new first call renumbers the weeks.
pub fn calendar_week(number: Week) -> Int { monday_of(day_of(@usual.planned(number))) }

// Tells whether the week's other reading was picked, so that this one of its starts doesn't count.
pub fn is_passed_over(index: Int) -> Bool { @picked is some(reading) and Int(reading) != index }

fn dragged_plan() -> Plan {
  var dragged = copy planner.plan
  if drag.time is some(time) { dragged.drag(@week, time) }
  dragged
}
