// The step that ends every edit of the plan.
import ./calendar { Week, week_count }
import ./meaning { change_in }
import ./plan { Plan }
import ./schedule { move_is_true, schedule_of }

// Drops each move that an edit has left over seven days from its usual call.
pub fn drop_far_moves(edit plan: Plan) {
  claim plan.differs_only_in_changes(old plan)
  claim every week: Week {
    plan.changes.get(week) == change_in(old plan, plan.call, week)
  }

  schedule = schedule_of(plan)
  for week in 0..week_count {
    invariant plan.differs_only_in_changes(old plan) and every each: Week {
      plan.changes.get(each)
        == if each < week {
          change_in(old plan, plan.call, each)
        } else {
          (old plan).changes.get(each)
        }
    }

    proof move_is_true(old plan, plan.call, schedule, week)
    if plan.move_in(week) is not none and schedule.moved(week) is none {
      plan.set_change(week, none)
    }
  }
}
