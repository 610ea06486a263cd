// Ready-made plans, each of which shows something that clock changes do.
import ./calendar { Weekday, day, day_of, hour, monday_to_friday, on_or_after }
import ./hours { Hours }
import ./plan { Call, Person, Plan, earliest_day, latest_day }
import ./sample_cities { sample_cities }

pub table Example | title: Str                             | anchor: Str | weekday: Weekday | time: Int {
  four_continents | "Four continents"                      | "New York"  | :tuesday         | 15 * hour
  out_of_step     | "A few weeks out of step"              | "Berlin"    | :wednesday       | 16 * hour
  night_handover  | "A time that’s skipped, then repeated" | "London"    | :sunday          | hour + 30
}

// The first call is the next one that's due, counting from the day with this number.
pub fn Example.plan(self, today: Int) -> Plan {
  // A device's clock can say anything.
  from = today.clamp(earliest_day, latest_day - 6)
  call = Call { anchor: @anchor, first: on_or_after(from, @weekday) * day + @time, length: hour }
  Plan.of(sample_cities(), @people(), call) else panic("the example names an unknown city")
}

// Tells whether adopting an example's plan would replace anything that someone has entered.
pub fn replaces_work(opened: Plan, plan: Plan) -> Bool {
  claim result
    == not (is_an_example(plan) and every city, zone in plan.cities {
      if opened.uses(city) { opened.cities.get(city) == zone }
    })

  // Nobody loses a moved or cancelled week to an example without being asked.
  claim plan.changes.is_empty() or result

  in_use = opened.cities_in_use()
  not is_an_example(plan) or plan.cities_unlike(opened.cities).any(city => in_use.has(city))
}

// The call and the people are an example's, whichever week it starts in, and no week is changed.
fn is_an_example(plan: Plan) -> Bool {
  plan.changes.is_empty() and Example.all.any(example => {
    fresh = example.plan(day_of(plan.call.first))
    fresh.call == plan.call and fresh.people == plan.people
  })
}

fn Example.people(self) -> List<Person> {
  match self {
    :four_continents => [
      person("Maya", "New York", 9, 17),
      person("Rafael", "São Paulo", 9, 18),
      person("Imogen", "London", 13, 22),
      person("Tama", "Auckland", 8, 16),
    ]
    :out_of_step => [
      person("Dana", "San Francisco", 7, 15),
      person("Luc", "Toronto", 6, 11),
      person("Greta", "Berlin", 9, 17),
      person("Priya", "Mumbai", 14, 22),
    ]
    :night_handover => [
      person("Wes", "Chicago", 13, 21, days: [:friday, :saturday]),
      person("Nia", "London", 22, 6, days: [:friday, :saturday]),
      person("Anil", "Kathmandu", 6, 14, days: [:saturday, :sunday]),
      person("Jo", "Adelaide", 9, 17, days: [:saturday, :sunday]),
    ]
  }
}

fn person(
  name: Str,
  city: Str,
  from: Int,
  until: Int,
  days: [Weekday] = monday_to_friday,
) -> Person {
  Person { name, city, hours: Hours { from: from * hour, until: until * hour, days } }
}
