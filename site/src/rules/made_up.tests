// Makes up plans for tests. A plan that's wholly random hardly ever has a call during a clock
// change, or a week that fits, so these are aimed at both.
import random
import time
import ./calendar { Weekday, day, hour }
import ./changes { Move, Reading, Weeks }
import ./hours { Hours }
import ./plan { Call, FirstCall, Person, Plan }
import ./reference { Reference, library_zone, local_on, minutes_of }
import ./sample_cities { sample_cities }
import ./zones { Daylight, Ordinal, Rule, Zone }

// Page tests are slow, so they try just the seeds below these.
pub const page_seeds = 24
pub const changed_page_seeds = 12

// In `week`, the call is close to a clock change, if its cities have any.
pub data MadeUp { plan: Plan, week: Int }

pub fn reference_for(plan: Plan) -> Reference {
  Reference { cities: plan.cities, people: plan.people, call: plan.call, changes: plan.changes }
}

pub fn make_up(seed: u64) -> MadeUp {
  var dice = random.new(seed), cities = sample_cities(), names = List<Text>()
  for number in 1..=4 {
    name = if dice.below(2) == 0 { cities.keys()[dice.below(cities.size)] } else { "Île {number}" }
    if not cities.has(name) { cities[name] = any_zone(edit dice) }
    names.push(name)
  }

  year = [2000, 2027, 2999, 2000 + dice.below(1000)][dice.below(4)]
  month = time.Date { year, month: 1 + dice.below(12), day: 1 }.start_of_day()
  zones = names.map(name => library_zone(cities[name], month))
  change = zones[dice.below(3) / 2].next_change(month) else month
  start = minutes_of(change) + [-1, 0, dice.below(120) - 60, dice.below(400) - 200][dice.below(4)]
  length = [1, hour, 1 + dice.below(3 * hour), 1 + dice.below(day), day][dice.below(5)]

  // The first city is the anchor, and nobody need live there.
  var people = List<Person>()
  for index in dice.below(2)..2 + dice.below(3) {
    hours = hours_around(local_on(zones[index], start), length, edit dice)
    people.push(Person { name: "Guest {index}", city: names[index], hours })
  }

  // Going by the day before's offset lets the call's time be one that's skipped.
  planned = local_on(zones[0], start - day) + day
  week = [0, 51, dice.below(52)][dice.below(3)]
  first = FirstCall.of(planned - week * 7 * day) else return make_up(seed +% 1000)
  plan = Plan.of(cities, people, Call { anchor: names[0], first, length })
  MadeUp { plan: plan else panic("the plan was refused"), week }
}

// The same kind of plan, with changes. The call that's close to a clock change becomes a moved one,
// since the usual call goes to another time, and often to another day and anchor.
pub fn make_up_changed(seed: u64) -> MadeUp {
  made = make_up(seed)

  // Skipped and repeated times are rare by chance, so a quarter of the seeds look for each.
  readings = reference_for(made.plan).starts(made.week).size
  if seed % 2 == 0 and readings != Int(seed % 4) { return make_up_changed(seed +% 4000) }

  var dice = random.new(seed +% 1), plan = made.plan
  call = copy plan.call
  for _ in 0..dice.below(4) {
    first = dice.below(52)
    weeks = Weeks { first, last: first + dice.below(52 - first), is_alternate: dice.below(2) == 0 }
    time = [call.time(), dice.below(day)][dice.below(2)]
    plan.change_weeks(
      weeks,
      if dice.below(3) == 0 { :cancel } else { :move(Weekday.all[dice.below(7)], time) },
    )
  }

  reading: Reading? = if dice.below(3) == 0 { none } else { Reading.all[dice.below(2)] }
  plan.set_change(made.week, :moved(Move {
    city: call.anchor,
    at: call.first + made.week * 7 * day,
    reading,
  }))

  anchor = [call.anchor, plan.people[0].city, "Tokyo"][dice.below(3)]
  first = FirstCall.of(call.first + dice.below(4 * day) - 2 * day) else call.first
  plan.set_call(Call { ..call, anchor, first })
  kept = reference_for(plan).with_call(plan.call).changes
  for week in 0..52 { plan.set_change(week, kept.get(week)) }
  MadeUp { plan, week: made.week }
}

fn any_zone(edit dice: random.Rng) -> Zone {
  month = 1 + dice.below(12)
  starts = any_rule(month, edit dice)
  ends = any_rule((month + dice.below(11)) % 12 + 1, edit dice)
  shift = [hour, 3 * hour, 1 + dice.below(3 * hour)][dice.below(3)]
  standard = [-12 * hour, 14 * hour, dice.below(26 * hour) - 12 * hour][dice.below(3)]
  Zone { standard, daylight: Daylight { shift, starts, ends } }
}

fn any_rule(month: time.Month, edit dice: random.Rng) -> Rule {
  at = [0, day, dice.below(day)][dice.below(3)]
  Rule { ordinal: Ordinal.all[dice.below(5)], weekday: Weekday.all[dice.below(7)], month, at }
}

// Each end of the hours is just short of the call, right on it, or some way clear.
fn hours_around(local: Int, length: Int, edit dice: random.Rng) -> Hours {
  margins = [-1, 0, 0, 30, hour, hour, 2 * hour, 4 * hour]
  from = (local - margins[dice.below(8)]) % day
  until = if dice.below(5) == 0 { from } else { (local + length + margins[dice.below(8)]) % day }
  day_off = dice.below(21)
  Hours { from, until, days: Weekday.all.filter(weekday => Int(weekday) != day_off) }
}

test "the page tests' plans reach every verdict, in the week that they aim at" {
  verdicts = List.filled_by(page_seeds, seed => {
    made = make_up(u64(seed))
    reference_for(made.plan).verdicts()[made.week]
  })

  for verdict in ["fits", "misses", "depends", "skipped"] { expect verdicts.has(verdict) }
}

test "the page tests' changed plans reach every kind of change" {
  made = List.filled_by(changed_page_seeds, seed => make_up_changed(u64(seed)))
  aimed = made.map(each => (reference_for(each.plan), each.week))
  expect aimed.any(((plan, week)) => plan.starts(week).is_empty())
  expect aimed.any(((plan, week)) => plan.starts(week) != plan.counted(week))
  expect aimed.any(((plan, week)) => plan.city_of(week) != plan.call.anchor)
  expect aimed.any(((plan, _)) => plan.total() < 52)
}
