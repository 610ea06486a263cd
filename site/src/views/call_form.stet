// Where the call's time, length and anchor are entered.
import icons { Icon }
import time
import widgets/toasts
import ../planner
import ../rules/calendar { Weekday, date_of, day, day_of, minute_of }
import ../rules/plan { Call, FirstCall }
import ./fields { CityField, TimeField }

const out_of_range = "The first call needs a date in the years 2000 to 2999."

live call = planner.plan.call

pub view CallForm() {
  <section id="call" class="panel" aria-labelledby="call-title">
    <header>
      <h2 id="call-title">"The call"</h2>
      <button class="ghost small" on.click={Window.scroll_to("cities")}>
        <Icon name={icons.globe}/>"Edit cities"
      </button>
    </header>
    <div class="fields">
      <label>
        "Every"
        <select value={@call.weekday()} on.change={move_to_weekday(value)}>
          for weekday in Weekday.all { <option value={weekday.name}>{weekday.label}</option> }
        </select>
      </label>
      <label>
        "At"
        <TimeField minutes={@call.time()} on.set={planner.set_time(minute_of(value))}/>
      </label>
      <label class="whole">
        "Anchored to"
        <CityField
          label="Anchored to"
          city={@call.anchor}
          on.pick={planner.set_call(Call { ..@call, anchor: value })}
        />
        <small>"The call keeps its time on this city’s clock."</small>
      </label>
      <FirstDate/>
      <label>
        "Minutes"
        <input
          inputmode="numeric"
          value={@call.length}
          on.change={planner.set_call(Call { ..@call, length: value })}
        />
      </label>
    </div>
  </section>
}

// The field has a var of its own, since a year passes through 0002 and 0020 as it's typed.
view FirstDate() {
  var typed: time.Date? = date_of(@call.first)

  task follow_call {
    restart on @call

    @typed = date_of(@call.first)
  }

  fn put_back_if_unused() {
    if @typed == date_of(@call.first) { return }
    @typed = date_of(@call.first)
    toasts.show(out_of_range, kind: :error)
  }

  <label>
    "First call"
    <input
      type="date"
      min="2000-01-01"
      max="2999-12-31"
      value={edit @typed}
      on.change={if @typed is some(date) { _ = move_to_day(date.day_number()) }}
      on.blur={put_back_if_unused()}
    />
  </label>
}

// The first call stays in its week, which runs from Monday to Sunday.
fn move_to_weekday(weekday: Weekday) {
  wanted = day_of(@call.first) + Int(weekday) - Int(@call.weekday())
  if not move_to_day(wanted) { toasts.show(out_of_range, kind: :error) }
}

fn move_to_day(day_number: Int) -> Bool {
  first = FirstCall.of(day_number * day + @call.time()) else return false
  planner.set_call(Call { ..@call, first })
  true
}
