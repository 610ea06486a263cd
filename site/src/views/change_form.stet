// Where the chosen week's call is moved, cancelled or put back, alone or with later ones.
import icons { Icon }
import ../planner
import ../rules/calendar { MinuteOfDay, Week, Weekday, day_of, week_count, weekday_of }
import ../rules/changes { Weeks }
import ../rules/offers { advice_for }
import ../typing
import ../wording { day_and_month, time_text }
import ../year
import ./fields { accept_start, accept_time }

// Its key is the week, so a run that was picked for one week is never used for another.
pub view ChangeForm(first: Week) {
  var last = first
  var is_alternate = false
  live weeks = Weeks { first, last: @last, is_alternate: @is_alternate }
  live count = @weeks.list().size
  live calls: Text = if @count == 1 { "the call" } else { "{@count} calls" }

  // Until they're touched, the day and the time follow the call, if it's on the anchor's clock.
  var picked_day: Weekday? = none
  var typed: Text? = none
  live present = if year.city == planner.plan.call.anchor { year.planned } else { year.usual.first }
  live weekday = @picked_day else weekday_of(day_of(@present))
  live time = @typed else time_text(@present)

  live advice = advice_for(year.usual, year.attendees, @weeks.list(), @weekday)

  // A day and a time that were meant for one anchor's clock would be another moment on the next.
  task forget_entries {
    restart on planner.plan.call.anchor

    (@picked_day, @typed) = (none, none)
  }

  fn move_to(start: MinuteOfDay) {
    planner.change_weeks(@weeks, :move(@weekday, start))
    @typed = none
  }

  fn move_as_typed() {
    move_to(accept_start(accept_time(@time) else return) else return)
  }

  <form class="change" aria-labelledby="change-title" on.submit={move_as_typed()}>
    <h3 id="change-title">"Move or cancel"</h3>
    <div class="line">
      <label>
        "From week {first + 1} through"
        <select id="through" value={edit @last}>
          <option value={first}>"This week only"</option>
          for week in first + 1..week_count {
            <option value={week}>
              "Week {week + 1}, {day_and_month(year.usual.planned(week))}"
            </option>
          }
        </select>
      </label>
      <label class="turns">
        <input type="checkbox" disabled={@last == first} checked={edit @is_alternate}/>
        "Every second week"
      </label>
    </div>
    <div class="line">
      <label>
        "New day"
        <select value={@weekday} on.change={@picked_day = value}>
          for each in Weekday.all { <option value={each.name}>{each.label}</option> }
        </select>
      </label>
      <label>
        "New time in {planner.plan.call.anchor}"
        <input
          id="new-time"
          autocomplete="off"
          value={@time}
          on.input={@typed = value}
          on.keydown={typing.undo(event, @typed is not none, () => @typed = none)}
        />
      </label>
      <button>"Move {@calls}"</button>
      <button type="button" on.click={planner.change_weeks(@weeks, :cancel)}>
        "Cancel {@calls}"
      </button>
      <button
        type="button"
        disabled={not @weeks.list().any(week => planner.plan.changes.has(week))}
        on.click={planner.change_weeks(@weeks, :put_back)}
      >
        "Put back as usual"
      </button>
    </div>
    <p class="advice">
      <Icon name={icons.lightbulb}/>
      when: Text = if @count == 1 { "this week" } else { "in all {@count} weeks" }
      match @advice {
        :offer(start) => {
          <span>"{@weekday.label} at {time_text(start)} fits everyone {when}."</span>
          // With its key, a press on one offer can't take the next, if text is taken meanwhile.
          <button key={start} type="button" class="primary small end" on.click={move_to(start)}>
            "Take {time_text(start)}"
          </button>
        }
        :needs_pick(start, reading) => {
          "{@weekday.label} at {time_text(start)} fits everyone {when}, with its {reading.name} reading picked."
        }
        :nothing => "No quarter hour on {@weekday.label} fits everyone {when}."
      }
    </p>
  </form>
}
