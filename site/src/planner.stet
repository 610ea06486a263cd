// The plan that the page is showing. Every change to it is saved, and can be undone.
import locale
import storage
import extra/undo { History }
import ./rules/calendar { MinuteOfDay, Week }
import ./rules/changes { Reading, Weeks, Wish }
import ./rules/examples { Example, replaces_work }
import ./rules/plan { Call, Person, Plan, utc }
import ./rules/sample_cities { sample_cities }
import ./rules/zones { Zone }

var first_example = Example.four_continents.plan(today())
var history = History<Plan>.new(max_steps: 200)

// Undoing a step from before another tab's change would erase that tab's work.
live saved = storage.slot("plan", @first_example, on.outside_change: @history.clear())

pub live plan = @saved.value
pub live has_saved = @saved.found is not none
pub live is_unreadable = @saved.is_unreadable
pub live can_undo = @history.can_undo()
pub live can_redo = @history.can_redo()

// A tab that's frozen, or left for another page, doesn't hear what other tabs save meanwhile.
task catch_up {
  loop {
    await Window.wait_for(["visibilitychange", "pageshow"])
    @saved.read_again()
  }
}

pub fn set_call(call: Call) { change(it => it.set_call(call)) }

pub fn set_time(time: MinuteOfDay) { set_call(@plan.call.at(time)) }

pub fn change_weeks(weeks: Weeks, wish: Wish) { change(it => it.change_weeks(weeks, wish)) }

pub fn pick_reading(week: Week, reading: Reading) { change(it => it.pick_reading(week, reading)) }

pub fn set_person(index: Int, person: Person) { change(it => it.set_person(index, person)) }

pub fn add_person() { change(it => it.add_person()) }

pub fn remove_person(index: Int) { change(it => it.remove_person(index)) }

pub fn save_city(name: Str, zone: Zone, replaces: Str? = none) {
  change(it => {
    it.set_city(name, zone)
    if replaces is some(former) and former != name {
      it.relocate(former, name)
      it.remove_city(former)
    }
  })
}

pub fn remove_city(name: Str) { change(it => it.remove_city(name)) }

pub fn edited_cities() -> List<Text> { @plan.cities_unlike(sample_cities()) }

// Cities that someone has added are left as they are.
pub fn restore_sample_cities() {
  change(it => {
    for name, zone in sample_cities() {
      if name != utc { it.set_city(name, zone) }
    }
  })
}

pub fn adopt(other: Plan) { change(it => it.adopt(other)) }

pub fn would_lose_work(example: Example) -> Bool { replaces_work(example.plan(today()), @plan) }

pub fn load_example(example: Example) { adopt(example.plan(today())) }

pub fn step_back() {
  var edited = copy @plan
  if @history.undo(edit edited) { @saved.set(edited) }
}

pub fn step_forward() {
  var edited = copy @plan
  if @history.redo(edit edited) { @saved.set(edited) }
}

fn change(make_change: fn(edit Plan)) {
  var edited = copy @plan
  make_change(edit edited)
  if edited == @plan { return }
  @history.record(@plan)
  @saved.set(edited)
}

fn today() -> Int {
  date = locale.local_date(Clock.now()) else panic("the device's clock is out of range")
  date.day_number()
}
