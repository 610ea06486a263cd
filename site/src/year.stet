// What follows from the plan, and which of its weeks is being looked at.
import ./planner
import ./rules/schedule { Week, attendees_of, series_of, week_count }

pub var week: Week = 0

pub live attendees = attendees_of(planner.plan)
pub live series = series_of(planner.plan)
pub live verdicts = @series.verdicts(@attendees)

pub fn show_week(wanted: Int) { @week = wanted.clamp(0, week_count - 1) }
