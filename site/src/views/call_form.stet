// Where the call's time, length and anchor are entered.
import icons { Icon }
import time
import widgets/toasts
import ../planner
import ../rules/calendar { Weekday, date_of, day, day_of }
import ../rules/hours { Length }
import ../rules/plan { Call, FirstCall }
import ../typing
import ./fields { CityField, StartField }

const out_of_range = "The first call needs a date in the years 2000 to 2999."

live call = planner.plan.call

pub view CallForm() {
  <section id="call" class="panel" aria-labelledby="call-title">
    <header>
      <h2 id="call-title">"The call"</h2>
      <button class="ghost small" on.click={Window.scroll_to("cities")}>
        <Icon name={icons.globe}/>"Edit cities"
      </button>
    </header>
    <div class="fields">
      <label>
        "Every"
        <select value={@call.weekday()} on.change={move_to_weekday(value)}>
          for weekday in Weekday.all { <option value={weekday.name}>{weekday.label}</option> }
        </select>
      </label>
      <label>
        "At"
        <StartField minutes={@call.time()} on.set={planner.set_time(value)}/>
      </label>
      <label class="whole">
        "Anchored to"
        <CityField
          label="Anchored to"
          city={@call.anchor}
          on.pick={planner.set_call(Call { ..@call, anchor: value })}
        />
        <small>"The call keeps its time on this city’s clock."</small>
      </label>
      <FirstDate/>
      <Minutes/>
    </div>
  </section>
}

// A date passes through other dates as it's typed, and the browser reports each as a change. So a
// typed date waits for Enter or for the focus to leave, while one from the calendar is taken at
// once.
view FirstDate() {
  var typed: time.Date? = date_of(@call.first)
  var is_key_down = false

  task follow_call {
    restart on @call

    @typed = date_of(@call.first)
  }

  fn enter() {
    if @typed is some(date) and move_to_day(date.day_number()) { return }
    @typed = date_of(@call.first)
    toasts.show(out_of_range, kind: :error)
  }

  <label>
    "First call"
    <input
      type="date"
      min="2000-01-01"
      max="2999-12-31"
      value={edit @typed}
      on.keydown={
        // Space and Enter can open the calendar, which then keeps the key's release to itself.
        @is_key_down = event.key is not " " | "Enter"
        if event.key == "Enter" { enter() }
        typing.undo(event, @typed != date_of(@call.first), () => @typed = date_of(@call.first))
      }
      on.keyup={@is_key_down = false}
      on.pointerdown={@is_key_down = false}
      on.change={if not @is_key_down { enter() }}
      on.blur={enter()}
    />
  </label>
}

// The field is tied to a number so that it takes one in anyone's digits. `text` is what's been
// typed and not yet entered, since the field may have been cleared by the time that it's refused.
view Minutes() {
  var typed: Length? = @call.length
  var text: Text? = none

  task follow_call {
    restart on @call.length

    @typed = @call.length
  }

  // A length that was entered may still be written another way, such as 1,440.
  fn is_half_typed() -> Bool { @text is not none and typing.differs_from("{@call.length}") }

  fn enter() {
    entered = @text.take() else ""
    if @typed is some(length) { return planner.set_call(Call { ..@call, length }) }
    toasts.show(
      "“{entered}” isn’t a call’s length. Try a whole number of minutes from 1 to 1440.",
      kind: :error,
    )
    @typed = @call.length
  }

  <label>
    "Minutes"
    <input
      inputmode="numeric"
      value={edit @typed}
      on.input={@text = typing.text()}
      on.change={enter()}
      on.keydown={typing.undo(event, is_half_typed(), () => typing.retype("{@call.length}"))}
    />
  </label>
}

// The first call stays in its week, which runs from Monday to Sunday.
fn move_to_weekday(weekday: Weekday) {
  wanted = day_of(@call.first) + Int(weekday) - Int(@call.weekday())
  if not move_to_day(wanted) { toasts.show(out_of_range, kind: :error) }
}

fn move_to_day(day_number: Int) -> Bool {
  first = FirstCall.of(day_number * day + @call.time()) else return false
  planner.start_on(first)
  true
}
