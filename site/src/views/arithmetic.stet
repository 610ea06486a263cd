// The sums behind the local times: from the call's own clock to UTC, and from there to each city.
import fields
import extra/data_table
import ../planner
import ../rules/calendar { Instant }
import ../rules/city_clocks { clock_in }
import ../rules/local_calls { local_call }
import ../wording { date_and_time, offset_text, reading_name, term_text, time_text }
import ../year

data Sum { city: Text, utc: Text, standard: Text, daylight: Text, local: Text }
pub Sum is fields.Fields

pub view Arithmetic() {
  <section class="arithmetic" aria-labelledby="arithmetic-title">
    <h3 id="arithmetic-title">
      "The arithmetic" if year.move is not none { " of the moved call" }
    </h3>
    if year.is_cancelled {
      <p class="muted">"This week is cancelled, so there’s nothing to convert."</p>
    } else if year.shown_starts.is_empty() {
      <NoAnswer/>
    }
    for index, start in year.shown_starts key index {
      offset = year.clock.offset_at(start)
      <p class="to-utc">
        if year.shown_starts.size > 1 { "{reading_name(index, year.picked)}: " }
        "{year.city} is at UTC{offset_text(offset)}, so "
        <span>"{date_and_time(year.planned)} {term_text(-offset)} = "</span>
        <b>"{date_and_time(start)} UTC"</b>
      </p>
      <Sums start={start}/>
    }
  </section>
}

view Sums(start: Instant) {
  live columns = [
    data_table.column("city", "City", sortable: false),
    data_table.column("utc", "UTC", sortable: false),
    data_table.column("standard", "Standard offset", sortable: false),
    data_table.column("daylight", "Daylight saving", sortable: false),
    data_table.column("local", "Local time", sortable: false, cell_class: "total"),
  ]
  live sums = planner.plan.cities_in_use().map(city => sum_for(city, start))
  live table = data_table.table(@sums, sum => sum.city, @columns, is_paged: false)

  <data_table.Table table={@table} label="From UTC to each city" cards={false}/>
}

// Shows that neither of its clock's offsets leads back to a skipped time.
view NoAnswer() {
  clock = year.clock

  for offset in [Int(clock.standard), clock.standard + clock.shift] {
    instant = year.planned - offset
    <p class="to-utc">
      <span>
        "{date_and_time(year.planned)} {term_text(-offset)} = {date_and_time(instant)} UTC, "
      </span>
      "but then the clocks in {year.city} read "
      <b>{time_text(clock.local_at(instant))}</b>
    </p>
  }
}

fn sum_for(city: Str, start: Instant) -> Sum {
  clock = clock_in(planner.plan, city)
  call = local_call(clock, start, year.usual.length)
  Sum {
    city,
    utc: date_and_time(start),
    standard: term_text(clock.standard),
    daylight: term_text(call.start_offset - clock.standard),
    local: "= {date_and_time(call.start)}",
  }
}
