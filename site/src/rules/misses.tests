import random
import ./calendar { Weekday, hour, monday_to_friday }
import ./city_clocks { clock_in }
import ./helpers { at, clock_of }
import ./made_up { make_up, reference_for }
import ./plan { Person }

fn miss_at(start: Str, from: Int = 9, until: Int = 17) -> Miss? {
  hours = Hours { from: from * hour, until: until * hour, days: monday_to_friday }
  miss_of(Attendee { name: "Ann", city: "UTC", hours, clock: clock_of("UTC") }, at(start), 60)
}

// 8 January 2027 is a Friday.
expect miss_at("2027-01-08 09:00") is none
expect miss_at("2027-01-08 08:40") == :starts_early(20)
expect miss_at("2027-01-08 16:10") == :ends_late(10)
expect miss_at("2027-01-08 19:00") == :ends_late(180)
expect miss_at("2027-01-09 10:00") == :day_off
expect miss_at("2027-01-08 23:00", from: 4, until: 10) == :ends_late(14 * hour)
expect miss_at("2027-01-11 05:00", from: 22, until: 6) == :starts_early(17 * hour)
expect miss_at("2027-01-09 05:30", from: 22, until: 6) == :ends_late(30)

test "a call in the night is measured against the nearer hours, and a tie goes to the earlier" {
  expect miss_at("2027-01-08 00:30") == :ends_late(8 * hour + 30)
  expect miss_at("2027-01-08 00:31") == :starts_early(8 * hour + 29)
}

test "a call whose middle falls outside the hours is put down to the clock change" {
  hours = Hours { from: 90, until: 5 * hour, days: [:sunday] }
  ann = Attendee { name: "Ann", city: "New York", hours, clock: clock_of("New York") }
  expect miss_of(ann, at("2027-11-07 05:45"), 60) == :clock_change
}

// New York goes from 02:00 to 03:00 on Sunday 14 March, so a day's call ends 25 hours on.
test "a call that passes unbroken into the next day's hours is late by their end" {
  all_day = Hours { from: 0, until: 0, days: [:saturday, :sunday] }
  ann = Attendee { name: "Ann", city: "New York", hours: all_day, clock: clock_of("New York") }
  expect miss_of(ann, at("2027-03-14 04:30"), day) == :ends_late(30)

  // Bo's only break is the hour that's skipped.
  bo = Attendee { ..ann, name: "Bo", hours: Hours { ..all_day, from: 3 * hour, until: 2 * hour } }
  expect miss_of(bo, at("2027-03-14 06:30"), day) == :ends_late(30)
}

test "any call near a clock change misses by just what the plain version says" (seed: u64) {
  made = make_up(seed)
  (plan, city) = (reference_for(made.plan), made.plan.call.anchor)
  clock = clock_in(made.plan, city)
  var dice = random.new(seed)
  for start in plan.starts(made.week) {
    for reach in [2, 30, hour, 3 * hour, 12 * hour] {
      earliest = plan.local_in(city, start) - reach
      hours = Hours {
        from: (earliest + dice.below(2 * reach)) % day,
        until: (earliest + dice.below(2 * reach)) % day,
        days: Weekday.all.filter(_ => dice.below(4) > 0),
      }

      expect miss_of(Attendee { name: "Ann", city, hours, clock }, start, plan.call.length)
        == plan.miss(Person { name: "Ann", city, hours }, start)
    }
  }
}
