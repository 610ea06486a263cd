// The plan that the page is showing. Every change to it is saved, and can be undone.
import locale
import storage
import extra/undo { History }
import widgets/toasts
import ./rules/calendar { MinuteOfDay, Week }
import ./rules/changes { Reading, Weeks, Wish }
import ./rules/examples { Example, replaces_work }
import ./rules/far_moves { drop_far_moves }
import ./rules/plan { Call, FirstCall, Person, Plan, utc }
import ./rules/sample_cities { sample_cities }
import ./rules/zones { Zone }

var first_example = Example.four_continents.plan(today())
var history = History<Plan>.new(max_steps: 200)

// Undoing a step from before another tab's change would erase that tab's work.
live saved = storage.slot("plan", @first_example, on.outside_change: @history.clear())

pub live plan = @saved.value
pub live has_saved = @saved.found is not none
pub live is_unreadable = @saved.is_unreadable
pub live can_undo = @history.can_undo()
pub live can_redo = @history.can_redo()

// A tab that's frozen, or left for another page, doesn't hear what other tabs save meanwhile.
task catch_up {
  loop {
    await Window.wait_for(["visibilitychange", "pageshow"])
    @saved.read_again()
  }
}

pub fn set_call(call: Call) { change_usual(it => it.set_call(call)) }

pub fn start_on(first: FirstCall) { change_usual(it => it.start_on(first)) }

pub fn set_time(time: MinuteOfDay) { set_call(@plan.call.at(time)) }

pub fn drag_call(week: Week, time: MinuteOfDay) { change_usual(it => it.drag(week, time)) }

pub fn change_weeks(weeks: Weeks, wish: Wish) { change(it => it.change_weeks(weeks, wish)) }

pub fn pick_reading(week: Week, reading: Reading) { change(it => it.pick_reading(week, reading)) }

pub fn set_person(index: Int, person: Person) { change(it => it.set_person(index, person)) }

pub fn add_person() { change(it => it.add_person()) }

pub fn remove_person(index: Int) { change(it => it.remove_person(index)) }

pub fn save_city(name: Str, zone: Zone, replaces: Str? = none) {
  change_usual(it => {
    it.set_city(name, zone)
    if replaces is some(former) and former != name {
      it.relocate(former, name)
      it.remove_city(former)
    }
  })
}

pub fn remove_city(name: Str) { change(it => it.remove_city(name)) }

pub fn edited_cities() -> List<Text> { @plan.cities_unlike(sample_cities()) }

// Cities that someone has added are left as they are.
pub fn restore_sample_cities() {
  change_usual(it => {
    for name, zone in sample_cities() {
      if name != utc { it.set_city(name, zone) }
    }
  })
}

pub fn adopt(other: Plan) { change(it => it.adopt(other)) }

pub fn would_lose_work(example: Example) -> Bool { replaces_work(example.plan(today()), @plan) }

pub fn load_example(example: Example) { adopt(example.plan(today())) }

pub fn step_back() {
  var edited = copy @plan
  if @history.undo(edit edited) { @saved.set(edited) }
}

pub fn step_forward() {
  var edited = copy @plan
  if @history.redo(edit edited) { @saved.set(edited) }
}

// This is for an edit that can shift the usual calls, and so may cost some weeks their changes.
fn change_usual(make_change: fn(edit Plan)) {
  had = @plan.changes.size
  change(make_change)
  dropped = had - @plan.changes.size
  if dropped == 0 { return }

  toasts.show(
    "{dropped.with_noun("change was", "changes were")} dropped, for being outside the year or over "
      + "seven days from the usual call. Undo brings {if dropped == 1 { "it" } else { "them" }} back.",
    kind: :warning,
    duration: 15s,
  )
}

fn change(make_change: fn(edit Plan)) {
  var edited = copy @plan
  make_change(edit edited)
  drop_far_moves(edit edited)
  if edited == @plan { return }
  @history.record(@plan)
  @saved.set(edited)
}

fn today() -> Int {
  date = locale.local_date(Clock.now()) else panic("the device's clock is out of range")
  date.day_number()
}
