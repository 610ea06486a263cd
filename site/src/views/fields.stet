// Fields that several forms share. Each reports a value only once it's whole and valid.
import text_search
import widgets/combobox
import widgets/toasts
import ../planner
import ../rules/calendar { MinuteOfDay, MinuteOrMidnight }
import ../rules/typed { read_time }
import ../typing
import ../wording { hours_and_minutes, offset_text }

// This shows a part of the plan, so whatever else it holds is half typed.
pub view TextField(text: Str, on.enter: Text, ...input) {
  <input
    autocomplete="off"
    value={text}
    on.change={on.enter(value)}
    on.keydown={typing.undo(event, typing.differs_from(text), () => typing.retype(text))}
    ...
  />
}

pub view TimeField(minutes: MinuteOrMidnight, on.set: MinuteOrMidnight, ...TextField) {
  <TextField
    text={hours_and_minutes(minutes)}
    on.enter={if accept_time(value) is some(time) { on.set(time) }}
    ...
  />
}

pub view StartField(minutes: MinuteOfDay, on.set: MinuteOfDay, ...TimeField) {
  <TimeField
    minutes={minutes}
    on.set={if accept_start(value) is some(start) { on.set(start) }}
    ...
  />
}

// When either of these returns none, it has told the person why.
pub fn accept_time(typed: Str) -> MinuteOrMidnight? {
  time = read_time(typed)
  if time is none {
    toasts.show("“{typed}” isn’t a time. Try 09:30 or 3pm.", kind: :error)
  }

  time
}

pub fn accept_start(time: MinuteOrMidnight) -> MinuteOfDay? {
  start = MinuteOfDay.of(time)
  if start is none {
    toasts.show(
      "24:00 is the end of a day. To start then, use 00:00 and the next day.",
      kind: :error,
    )
  }

  start
}

pub view CityField(city: Str, label: Str, on.pick: Text) {
  // This is none unless someone is partway through a search.
  var search: Text? = none
  live matches = cities_matching(@search?.trim() else "")

  fn leave() {
    text = @search.take() else return
    typed = text.trim()
    if typed.is_empty() { return }

    if cities_matching(typed).first_where(name => is_whole_name(name, typed)) is some(name) {
      on.pick(name)
    } else {
      toasts.show(
        "“{typed}” isn’t in the city table, so {city} was kept. You can add a city there.",
        kind: :error,
      )
    }
  }

  // Leaving the field for a moment closes its list.
  fn abandon_search() {
    @search = none
    typing.refocus()
  }

  <combobox.Combobox
    aria-label={label}
    placeholder="Search the city table"
    text={@search else city}
    options={@matches}
    mode={if @search is none { :suggest } else { :auto_highlight }}
    no_options="Not in the city table. You can add it there."
    on.focus={
      // With the old name selected, typing starts a new search.
      typing.select_all()
    }
    on.input={@search = value}
    on.pick={
      on.pick(value)
      @search = none
    }
    on.keydown.escape={@search = none}
    on.keydown={typing.undo(event, @search is not none, () => abandon_search())}
    on.blur={leave()}
  >
    view row(name) {
      {name}
      if planner.plan.cities.get(name) is some(zone) {
        <small class="muted end">{offset_text(zone.standard)}</small>
      }
    }
  </combobox.Combobox>
}

// Enter picks the first. That's the city with this very name, or else one whose name begins so.
fn cities_matching(typed: Str) -> List<Text> {
  named = planner.plan.city_named(typed)
  names =
    planner.plan.cities.keys().filter(name => named == name or text_search.contains(name, typed))
  names.sorted_by(name => {
    folded = text_search.fold(name)
    (named != name, not folded.starts_with(text_search.fold(typed)), folded)
  })
}

fn is_whole_name(name: Str, typed: Str) -> Bool {
  text_search.fold(name) == text_search.fold(typed) or planner.plan.city_named(typed) == name
}
