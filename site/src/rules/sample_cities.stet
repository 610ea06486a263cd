// The city table that the page starts with. Its tests compare it with IANA's time zone database.
import time
import ./calendar { MinuteOrMidnight, hour }
import ./zones { Daylight, Offset, Ordinal, Rule, Shift, Zone }

pub fn sample_cities() -> Map<Text, Zone> {
  cities: List<(Text, Zone)> = [
    ("Honolulu", fixed(-10 * hour)),
    ("San Francisco", north_american(-8 * hour)),
    ("Denver", north_american(-7 * hour)),
    ("Phoenix", fixed(-7 * hour)),
    ("Chicago", north_american(-6 * hour)),
    ("Mexico City", fixed(-6 * hour)),
    ("Bogotá", fixed(-5 * hour)),
    ("New York", north_american(-5 * hour)),
    ("Toronto", north_american(-5 * hour)),
    ("Santiago", santiago),
    ("St. John's", north_american(-3 * hour - 30)),
    ("Buenos Aires", fixed(-3 * hour)),
    ("São Paulo", fixed(-3 * hour)),
    ("UTC", fixed(0)),
    ("Lisbon", european(0)),
    ("London", european(0)),
    ("Berlin", european(hour)),
    ("Lagos", fixed(hour)),
    ("Paris", european(hour)),
    ("Athens", european(2 * hour)),
    ("Cairo", cairo),
    ("Johannesburg", fixed(2 * hour)),
    ("Istanbul", fixed(3 * hour)),
    ("Nairobi", fixed(3 * hour)),
    ("Dubai", fixed(4 * hour)),
    ("Mumbai", fixed(5 * hour + 30)),
    ("Kathmandu", fixed(5 * hour + 45)),
    ("Jakarta", fixed(7 * hour)),
    ("Shanghai", fixed(8 * hour)),
    ("Singapore", fixed(8 * hour)),
    ("Tokyo", fixed(9 * hour)),
    ("Adelaide", australian(9 * hour + 30)),
    ("Brisbane", fixed(10 * hour)),
    ("Sydney", australian(10 * hour)),
    ("Lord Howe Island", lord_howe_island),
    ("Auckland", auckland),
  ]

  Map.of(cities, city => city)
}

const santiago = changing(
  -4 * hour,
  Rule { ordinal: :first, weekday: :saturday, month: 9, at: 24 * hour },
  Rule { ordinal: :first, weekday: :saturday, month: 4, at: 24 * hour },
)

const cairo = changing(
  2 * hour,
  Rule { ordinal: :last, weekday: :friday, month: 4, at: 0 },
  Rule { ordinal: :last, weekday: :thursday, month: 10, at: 24 * hour },
)

const lord_howe_island =
  changing(10 * hour + 30, sunday(:first, 10, 2 * hour), sunday(:first, 4, 2 * hour), shift: 30)

const auckland = changing(12 * hour, sunday(:last, 9, 2 * hour), sunday(:first, 4, 3 * hour))

fn north_american(standard: Offset) -> Zone {
  changing(standard, sunday(:second, 3, 2 * hour), sunday(:first, 11, 2 * hour))
}

// All of Europe changes at the same instant, which is 01:00 UTC.
fn european(standard: Offset) -> Zone {
  changing(standard, sunday(:last, 3, standard + hour), sunday(:last, 10, standard + 2 * hour))
}

fn australian(standard: Offset) -> Zone {
  changing(standard, sunday(:first, 10, 2 * hour), sunday(:first, 4, 3 * hour))
}

fn fixed(standard: Offset) -> Zone { Zone { standard } }

fn changing(standard: Offset, starts: Rule, ends: Rule, shift: Shift = hour) -> Zone {
  Zone { standard, daylight: Daylight { shift, starts, ends } }
}

fn sunday(ordinal: Ordinal, month: time.Month, at: MinuteOrMidnight) -> Rule {
  Rule { ordinal, weekday: :sunday, month, at }
}
