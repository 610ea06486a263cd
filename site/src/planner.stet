// The plan that the page is showing.
import locale
import ./rules/calendar { MinuteOfDay }
import ./rules/examples { Example }
import ./rules/plan { Call, Person }

pub var plan = Example.four_continents.plan(today())

pub fn set_call(call: Call) { @plan.set_call(call) }

pub fn set_time(time: MinuteOfDay) { set_call(@plan.call.at(time)) }

pub fn set_person(index: Int, person: Person) { @plan.set_person(index, person) }

pub fn add_person() { @plan.add_person() }

pub fn remove_person(index: Int) { @plan.remove_person(index) }

pub fn open_example(example: Example) { @plan.adopt(example.plan(today())) }

fn today() -> Int {
  date = locale.local_date(Clock.now()) else panic("the device's clock is out of range")
  date.day_number()
}
