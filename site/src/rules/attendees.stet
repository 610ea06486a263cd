// The plan's people, each with the clock of the city where they live.
import ./calendar { Start }
import ./city_clocks { clock_in, keeps_time }
import ./hours { Hours, Length }
import ./plan { Plan }
import ./wall_clock { WallClock }

pub data Attendee { name: Text, city: Text, hours: Hours, clock: WallClock }

// These are the plan's people, in order, each with their own hours and their own city's clock.
pub spec fn are_attendees(attendees: [Attendee], plan: Plan) -> Bool {
  attendees.size == plan.people.size and every index, person in plan.people {
    attendees[index].city == person.city
      and attendees[index].hours == person.hours
      and keeps_time(attendees[index].clock, plan, person.city)
  }
}

// Someone who has no name yet goes by their place in the list.
pub fn attendees_of(plan: Plan) -> List<Attendee> {
  claim never panics
  claim are_attendees(result, plan)
  claim every index, person in plan.people {
    person.name.is_blank() or result[index].name == person.name
  }

  List.filled_by(plan.people.size, index => {
    person = plan.people[index]
    name: Text = if person.name.is_blank() { "Person {index + 1}" } else { person.name }
    Attendee { name, city: person.city, hours: person.hours, clock: clock_in(plan, person.city) }
  })
}

// Names those whose hours a call is outside.
pub fn names_missed(attendees: [Attendee], start: Start, length: Length) -> List<Text> {
  attendees
    .filter(attendee => not attendee.hours.fits(attendee.clock, start, length))
    .map(attendee => attendee.name)
}
