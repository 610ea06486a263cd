import tzdata
import ./helpers { at, clock_of }

table iana_city(city: Str) -> Str {
  "San Francisco"    => "Los Angeles"
  "Bogotá"           => "Bogota"
  "St. John's"       => "St Johns"
  "São Paulo"        => "Sao Paulo"
  "Mumbai"           => "Kolkata"
  "Lord Howe Island" => "Lord Howe"
  else               => city
}

// Over these years, each month begins on every day of the week.
test "every sample city keeps the time that IANA's database gives it, from 2026 to 2040" {
  names = tzdata.names()
  for city, _ in sample_cities() {
    ending = "/{iana_city(city).replace(" ", "_")}"
    name = names.first_where(each => each.ends_with(ending)) else panic("IANA has no such city")
    real = tzdata.load(name) else panic("IANA has no such zone")

    for year in 2027..=2038 {
      clock = clock_of(city, year: year)
      (first, last) = (at("{year - 1}-01-01 00:00"), at("{year + 2}-12-31 23:59"))
      var moment = Moment.from_ms(first * 60_000), changes = List<Int>()
      loop {
        expect (city, clock.offset_at(moment.ms() / 60_000) * 60)
          == (city, real.offset_at(moment).seconds)
        moment = real.next_change(moment) else break
        if moment.ms() > last * 60_000 { break }
        changes.push(moment.ms() / 60_000)
      }

      expect (city, clock.changes(first, last).map(change => change.at)) == (city, changes)
    }
  }
}
