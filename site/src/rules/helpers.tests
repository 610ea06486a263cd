import time
import ./calendar { day_of }
import ./examples { Example }
import ./plan { Call, Person, Plan }
import ./sample_cities { sample_cities }
import ./wall_clock { WallClock }

// Reads a date and time such as "2027-03-14 02:30", as an instant in UTC or as a local time.
pub fn at(text: Str) -> Int {
  moment = time.parse("{text}:00Z") else panic("the test has a mistyped time")
  moment.ms() / 60_000
}

pub fn clock_of(city: Str, year: Int = 2027) -> WallClock {
  WallClock(sample_cities().get(city) else panic("there's no such city"), year)
}

pub fn plan_of(example: Example) -> Plan { example.plan(day_of(at("2027-01-08 00:00"))) }

pub fn plan_for(people: [Person], call: Call) -> Plan {
  Plan.of(sample_cities(), people, call) else panic("the plan was refused")
}
