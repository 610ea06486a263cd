// Where each person's city and acceptable hours are entered.
import icons { Icon }
import ../planner
import ../rules/calendar { Weekday, day }
import ../rules/hours { Hours }
import ../rules/plan { Person }
import ../year
import ./fields { CityField, StartField, TimeField }

pub view People() {
  <section id="people" class="panel" aria-labelledby="people-title">
    <header>
      <h2 id="people-title">"Acceptable hours"</h2>
      <button
        class="small"
        aria-label="Add a person"
        on.click={
          planner.add_person()
          Window.focus("name-{planner.plan.people.size - 1}")
        }
      >
        <Icon name={icons.plus}/>"Add"
      </button>
    </header>
    <ul tabindex="-1">
      for index, person in planner.plan.people key index {
        <PersonForm index={index} person={person} name={year.attendees[index].name}/>
      }
    </ul>
  </section>
}

view PersonForm(index: Int, person: Person, name: Str) {
  <li>
    <div class="identity">
      <input
        id="name-{index}"
        class="name"
        aria-label="Name of person {index + 1}"
        placeholder="Name"
        autocomplete="off"
        value={person.name}
        on.change={planner.set_person(index, Person { ..person, name: value.trim() })}
      />
      <div>
        <CityField
          label="{name}’s city"
          city={person.city}
          on.pick={planner.set_person(index, Person { ..person, city: value })}
        />
      </div>
      <button
        class="ghost icon small"
        aria-label="Remove {name}"
        disabled={planner.plan.people.size == 1}
        on.click={
          // The second half of a double click lands on the row that has moved up.
          if event.click_count <= 1 { planner.remove_person(index) }
        }
      >
        <Icon name={icons.x}/>
      </button>
    </div>
    <HoursFields
      name={name}
      hours={person.hours}
      on.set={planner.set_person(index, Person { ..person, hours: value })}
    />
  </li>
}

view HoursFields(name: Str, hours: Hours, on.set: Hours) {
  <div class="hours">
    <StartField
      aria-label="{name} from"
      minutes={hours.from}
      on.set={on.set(Hours { ..hours, from: value })}
    />
    "–"
    <TimeField
      aria-label="{name} until"
      minutes={hours.until}
      on.set={on.set(Hours { ..hours, until: value })}
    />
    <div class="days">
      for weekday in Weekday.all {
        <button
          class="plain"
          aria-label="{name} on {weekday.label}"
          aria-pressed={hours.days.has(weekday)}
          on.click={on.set(hours.toggling(weekday))}
        >
          {weekday.short.first_bytes(2)}
        </button>
      }
    </div>
  </div>
  if hours.days.is_empty() {
    <small class="warning">"No day is picked, so no call can fit."</small>
  } else if hours.from + hours.length() > day {
    <small class="muted">"These hours run into the next day."</small>
  }
}
