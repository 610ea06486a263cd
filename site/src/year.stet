// What follows from the plan, and which of its weeks is being looked at.
import ./drag
import ./planner
import ./rules/calendar { Week, week_count }
import ./rules/gaps
import ./rules/schedule { attendees_of, series_of }
import ./rules/strips { span_of }

pub var week: Week = 0

pub live attendees = attendees_of(planner.plan)
pub live series = series_of(planner.plan).at(drag.time else planner.plan.call.time())
pub live verdicts = @series.verdicts(@attendees)
pub live cities = gaps.cities_of(planner.plan)
pub live upsets = gaps.upsets(@series, @cities)

// The week that's showing has no start if its time is skipped, and two if it's repeated.
pub live planned = @series.planned(@week)
pub live starts = @series.readings(@week).instants()
pub live span = span_of(@series, @week)

pub fn show_week(wanted: Int) { @week = wanted.clamp(0, week_count - 1) }
