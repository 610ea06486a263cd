// Follows a call through its year: when each week's call happens, and whom it suits.
import ./calendar {
  Instant, LocalTime, MinuteOfDay, Start, Week, date_of, day, day_of, minute_of, same_day_at,
  week_count,
}
import ./hours { Hours, Length }
import ./meaning {
  counts, fitting_weeks, is_start, may_fit, may_miss, suits, suits_everyone, time_in,
}
import ./plan { Call, FirstCall, Person, Plan }
import ./wall_clock { Readings, WallClock }

part proofs/schedule

pub data Attendee { name: Text, city: Text, hours: Hours, clock: WallClock }

// A weekly call, with the clock that it's anchored to.
pub data Series { clock: WallClock, first: FirstCall, length: Length }

// `depends` is for a time that happens twice, when only one of its readings fits.
pub type Verdict = fits | misses | depends | skipped

// One call as someone's own clock shows it. The offsets differ if that changes during the call.
// The last minute `runs_to` the end, unless the clock jumps at the very instant that the call ends.
pub data LocalCall {
  start: LocalTime,
  runs_to: LocalTime,
  end: LocalTime,
  start_offset: Int,
  end_offset: Int,
}

// The clock agrees with the city's row of the table, from four weeks before the first call until
// more than four after the last.
pub spec fn keeps_time(clock: WallClock, plan: Plan, city: Str) -> Bool {
  plan.cities.get(city) is some(zone)
    and clock.follows(zone, plan.call.first - 28 * day, plan.call.first + 392 * day)
}

pub fn clock_in(plan: Plan, city: Str) -> WallClock {
  require plan.cities.has(city)
  claim keeps_time(result, plan, city)
  claim never panics

  WallClock(plan.zone_of(city), date_of(plan.call.first).year)
}

// The series is that of this call, which is the plan's own or one within a week of it.
pub spec fn Series.is_for(self, plan: Plan, call: Call) -> Bool {
  @first == call.first
    and @length == call.length
    and keeps_time(@clock, plan, call.anchor)
    and -7 * day <= call.first - plan.call.first <= 7 * day
}

// The series is that of the plan's own call, though it may have been dragged to another time of
// day.
pub spec fn Series.shows(self, plan: Plan) -> Bool {
  @is_for(plan, plan.call.at(minute_of(@first)))
}

pub fn series_of(plan: Plan) -> Series {
  claim result.is_for(plan, plan.call)
  claim never panics

  Series {
    clock: clock_in(plan, plan.call.anchor),
    first: plan.call.first,
    length: plan.call.length,
  }
}

// These are the plan's people, in order, each with their own hours and their own city's clock.
pub spec fn are_attendees(attendees: [Attendee], plan: Plan) -> Bool {
  attendees.size == plan.people.size and every index, person in plan.people {
    attendees[index].city == person.city
      and attendees[index].hours == person.hours
      and keeps_time(attendees[index].clock, plan, person.city)
  }
}

// Someone who has no name yet goes by their place in the list.
pub fn attendees_of(plan: Plan) -> List<Attendee> {
  claim never panics
  claim are_attendees(result, plan)
  claim every index, person in plan.people {
    person.name.is_blank() or result[index].name == person.name
  }

  List.filled_by(plan.people.size, index => {
    person = plan.people[index]
    name: Text = if person.name.is_blank() { "Person {index + 1}" } else { person.name }
    Attendee { name, city: person.city, hours: person.hours, clock: clock_in(plan, person.city) }
  })
}

pub fn local_call(clock: WallClock, instant: Start, length: Length) -> LocalCall {
  // Whichever clock shows it, the call begins at the same instant and ends at the same instant.
  claim result.start - result.start_offset == instant
  claim result.end - result.end_offset == instant + length

  // Someone who watches that clock sees these times on it, just as the call begins and ends.
  claim result.start == clock.local_at(instant)
  claim result.end == clock.local_at(instant + length)
  claim result.runs_to == clock.local_at(instant + length - 1) + 1

  start_offset = clock.offset_at(instant)
  end_offset = clock.offset_at(instant + length)
  LocalCall {
    start: instant + start_offset,
    runs_to: instant + length + clock.offset_at(instant + length - 1),
    end: instant + length + end_offset,
    start_offset,
    end_offset,
  }
}

pub fn Series.at(self, time: MinuteOfDay) -> Series {
  claim day_of(result.first) == day_of(@first) and minute_of(result.first) == time
  claim result.clock == @clock and result.length == @length

  Series { ..self, first: same_day_at(@first, time) }
}

pub fn Series.planned(self, week: Week) -> LocalTime {
  // On the anchor's clock, the calls are all at the same time of day, and seven days apart.
  claim minute_of(result) == minute_of(@first) and day_of(result) == day_of(@first) + 7 * week

  @first + week * 7 * day
}

pub fn Series.readings(self, week: Week) -> Readings { @clock.readings_of(@planned(week)) }

pub fn Series.verdict(self, week: Week, attendees: [Attendee]) -> Verdict {
  spec starts = @readings(week).instants()
  spec suits_some = starts.any(start => suits_all(attendees, start, @length))
  spec fails_some = starts.any(start => not suits_all(attendees, start, @length))
  claim (result is :fits | :depends) == suits_some
  claim (result is :misses | :depends) == fails_some

  // In a week that's said to fit, nobody is kept a minute outside their hours, whenever it is that
  // the anchor's clock shows the call's time.
  claim every start: Instant {
    if result == :fits and @clock.local_at(start) == @planned(week) {
      every attendee in attendees {
        every instant in start..start + @length {
          attendee.hours.accepts(attendee.clock.local_at(instant))
        }
      }
    }
  }

  match @readings(week) {
    :skipped => :skipped
    :once(start) => if suits_all(attendees, start, @length) { :fits } else { :misses }
    :twice(first, second) =>
      both_readings(suits_all(attendees, first, @length), suits_all(attendees, second, @length))
  }
}

pub fn Series.verdicts(self, attendees: [Attendee]) -> List<Verdict> {
  claim result.size == week_count
  claim every week in 0..week_count { result[week] == @verdict(week, attendees) }
  claim never panics

  List.filled_by(week_count, week => @verdict(week, attendees))
}

pub fn weeks_that_fit(verdicts: [Verdict]) -> Int { verdicts.count(verdict => verdict == :fits) }

fn suits_all(attendees: [Attendee], start: Start, length: Length) -> Bool {
  attendees.all(attendee => attendee.hours.fits(attendee.clock, start, length))
}

table both_readings(first_fits: Bool, second_fits: Bool) -> Verdict {
  true  | true  => :fits
  false | false => :misses
  _     | _     => :depends
}

pub spec fn is_true_verdict(verdict: Verdict, plan: Plan, call: Call, week: Int) -> Bool {
  (verdict is :fits | :depends) == may_fit(plan, call, week)
    and (verdict is :misses | :depends) == may_miss(plan, call, week)
}

// These are the call's 52 weeks, each rightly judged, and the count that's shown for them is right.
pub spec fn is_true_year(verdicts: [Verdict], plan: Plan, call: Call) -> Bool {
  verdicts.size == 52
    and (every week, verdict in verdicts { is_true_verdict(verdict, plan, call, week) })
    and weeks_that_fit(verdicts) == fitting_weeks(plan, call)
}

// The headline and the band beneath it are true of the plan that was entered.
pub proof fn headline_is_true(plan: Plan) {
  claim is_true_year(series_of(plan).verdicts(attendees_of(plan)), plan, plan.call)

  year_is_true(
    plan,
    plan.call,
    series_of(plan),
    attendees_of(plan),
    series_of(plan).verdicts(attendees_of(plan)),
  )
}

// That's so while the call is being dragged, too, of the call that dropping it there would give.
pub proof fn dragged_year_is_true(plan: Plan, time: MinuteOfDay) {
  spec dragged = series_of(plan).at(time)
  claim dragged.shows(plan)
  claim is_true_year(dragged.verdicts(attendees_of(plan)), plan, plan.call.at(time))

  year_is_true(
    plan,
    plan.call.at(time),
    dragged,
    attendees_of(plan),
    dragged.verdicts(attendees_of(plan)),
  )
}

// A week has no reading if the anchor's rules skip its time, and both if they repeat it.
pub proof fn readings_are_true(plan: Plan, call: Call, series: Series, week: Week) {
  require series.is_for(plan, call)
  claim every instant: Instant {
    series.readings(week).has(instant) == is_start(plan, call, week, instant)
  }
}
