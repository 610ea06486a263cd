// Where each person's city and acceptable hours are entered.
import icons { Icon }
import ../planner
import ../rules/calendar { Weekday, day }
import ../rules/hours { Hours }
import ../rules/plan { Person, are_same_people }
import ../year
import ./fields { CityField, StartField, TextField, TimeField }

// A row is known only by its place in the list. `lineup` changes whenever one may have come to hold
// someone else, and each field has it as its key, which forgets what was half typed there.
var lineup = 0
var known_people = planner.plan.people

task follow_people {
  restart on planner.plan.people

  if not are_same_people(@known_people, planner.plan.people) { @lineup += 1 }
  @known_people = planner.plan.people
}

// These two edits are known to leave everyone in their row, so the fields stay, and keep the focus.
fn set_person(index: Int, person: Person) {
  planner.set_person(index, person)
  @known_people = planner.plan.people
}

fn add_person() {
  planner.add_person()
  @known_people = planner.plan.people
  Window.focus("name-{planner.plan.people.size - 1}")
}

pub view People() {
  <section id="people" class="panel" aria-labelledby="people-title">
    <header>
      <h2 id="people-title">"Acceptable hours"</h2>
      <button class="small" aria-label="Add a person" on.click={add_person()}>
        <Icon name={icons.plus}/>"Add"
      </button>
    </header>
    <ul tabindex="-1">
      for index, person in planner.plan.people key index {
        <PersonForm index={index} person={person} name={year.attendees[index].name}/>
      }
    </ul>
  </section>
}

view PersonForm(index: Int, person: Person, name: Str) {
  <li>
    <div class="identity">
      <TextField
        key={@lineup}
        id="name-{index}"
        class="name"
        aria-label="Name of person {index + 1}"
        placeholder="Name"
        text={person.name}
        on.enter={set_person(index, Person { ..person, name: value.trim() })}
      />
      <div>
        <CityField
          key={@lineup}
          label="{name}’s city"
          city={person.city}
          on.pick={set_person(index, Person { ..person, city: value })}
        />
      </div>
      <button
        class="ghost icon small"
        aria-label="Remove {name}"
        disabled={planner.plan.people.size == 1}
        on.click={
          // Rows are kept by their place, so this same button then removes the next person.
          // double_clicks.stet lets a second press on one control through, as Next week needs.
          if event.click_count <= 1 { planner.remove_person(index) }
        }
      >
        <Icon name={icons.x}/>
      </button>
    </div>
    <HoursFields
      name={name}
      hours={person.hours}
      on.set={set_person(index, Person { ..person, hours: value })}
    />
  </li>
}

view HoursFields(name: Str, hours: Hours, on.set: Hours) {
  <div class="hours">
    <StartField
      key={@lineup}
      aria-label="{name} from"
      minutes={hours.from}
      on.set={on.set(Hours { ..hours, from: value })}
    />
    "–"
    <TimeField
      key={@lineup}
      aria-label="{name} until"
      minutes={hours.until}
      on.set={on.set(Hours { ..hours, until: value })}
    />
    <div class="days">
      for weekday in Weekday.all {
        <button
          class="plain"
          aria-label="{name} on {weekday.label}"
          aria-pressed={hours.days.has(weekday)}
          on.click={on.set(hours.toggling(weekday))}
        >
          {weekday.short.first_bytes(2)}
        </button>
      }
    </div>
  </div>
  if hours.days.is_empty() {
    <small class="warning">"No day is picked, so no call can fit."</small>
  } else if hours.from + hours.length() > day {
    <small class="muted">"These hours run into the next day."</small>
  }
}
