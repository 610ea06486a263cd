// A row of the city table while it's being edited, when it may not make sense yet.
import time
import unicode
import ../wording { hours_and_minutes, offset_text }
import ./calendar { Weekday }
import ./plan { Plan }
import ./typed { read_offset, read_time }
import ./zones { Daylight, Ordinal, Rule, Shift, Zone }

pub data RuleDraft {
  ordinal: Ordinal = :last,
  weekday: Weekday = :sunday,
  month: time.Month,
  at: Text,
}

// `replaces` is the name that the city had, or none if it's new.
pub data CityDraft {
  replaces: Text? = none,
  name: Text = "",
  offset: Text = "+00:00",
  has_daylight: Bool = false,
  shift: Text = "60",
  starts: RuleDraft = RuleDraft { month: 3, at: "02:00" },
  ends: RuleDraft = RuleDraft { month: 10, at: "03:00" },
}

pub table Mistake | message: Str {
  no_name         | "Give the city a name."
  name_taken      | "The table already has a city with that name."
  bad_offset      | "Write the offset like +05:30, between −12:00 and +14:00."
  bad_shift       | "Clocks can move by 1 to 180 minutes."
  bad_time        | "Write the time of each change like 02:00."
  same_month      | "Clocks have to go forward and back in different months."
}

pub fn CityDraft.of(name: Str, zone: Zone) -> CityDraft {
  plain = CityDraft { replaces: name, name, offset: offset_text(zone.standard) }
  daylight = zone.daylight else return plain
  CityDraft {
    ..plain,
    has_daylight: true,
    shift: "{daylight.shift}",
    starts: draft_of(daylight.starts),
    ends: draft_of(daylight.ends),
  }
}

pub fn CityDraft.name_in(self, plan: Plan) -> Text {
  name = unicode.trim(@name)
  if name.is_empty() { fail Mistake.no_name }
  if plan.city_named(name) is some(other) and @replaces != other { fail Mistake.name_taken }
  name
}

pub fn CityDraft.zone(self) -> Zone {
  standard = read_offset(@offset) else fail Mistake.bad_offset
  if not @has_daylight { return Zone { standard } }

  shift = Shift.of(@shift.trim().to_int() else fail Mistake.bad_shift) else fail Mistake.bad_shift
  if @starts.month == @ends.month { fail Mistake.same_month }
  Zone { standard, daylight: Daylight { shift, starts: @starts.rule(), ends: @ends.rule() } }
}

fn draft_of(rule: Rule) -> RuleDraft {
  RuleDraft {
    ordinal: rule.ordinal,
    weekday: rule.weekday,
    month: rule.month,
    at: hours_and_minutes(rule.at),
  }
}

fn RuleDraft.rule(self) -> Rule {
  at = read_time(@at) else fail Mistake.bad_time
  Rule { ordinal: @ordinal, weekday: @weekday, month: @month, at }
}

test "a city that's opened and saved is unchanged" (zone: Zone) {
  expect CityDraft.of("Anywhere", zone).zone() == zone
}
