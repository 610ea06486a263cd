// The plan that the page is showing.
import locale
import ./rules/examples { Example }

pub var plan = Example.four_continents.plan(today())

fn today() -> Int {
  date = locale.local_date(Clock.now()) else panic("the device's clock is out of range")
  date.day_number()
}
