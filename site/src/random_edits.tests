// Edits a plan at random through the page's controls, and makes the same edits to the plain
// version.
import random { Rng }
import test_tabs { BrowserTab, css, open_tab }
import ./rules/calendar { Week, Weekday }
import ./rules/changes { Move, WeekChange }
import ./rules/hours { Hours }
import ./rules/made_up { make_up, make_up_changed, reference_for }
import ./rules/plan { Person }
import ./rules/reference { Reference, written }
import ./views/helpers { choose_weeks, copied_link, enter, move_to, open_plan }
import ./views/read_back { expect_download, expect_message, expect_page }

with test_tabs

type Edit =
  | time
  | date
  | length
  | anchor
  | other_anchor
  | other_time
  | city
  | hours
  | day
  | add
  | remove
  | offset
  | rename
  | nearby_date
  | move
  | cancel
  | put_back

test "after each of a run of random edits, every view agrees with the plain version" {
  set_time_limit(10m)
  seed = u64(each(0..6))
  made = if seed < 4 { make_up(seed) } else { make_up_changed(seed) }
  var dice = random.new(seed), plan = reference_for(made.plan), edits: List<Edit> = Edit.all
  dice.shuffle(edit edits)
  tab = open_plan(made.plan)
  tab.type("Week", "{made.week + 1}")

  for kind in edits {
    before = copy plan
    make_edit(kind, tab, edit plan, edit dice)
    plan = plan.with_call(plan.call)
    expect_page(tab, plan)
    if plan != before and dice.below(4) == 0 {
      tab.click("Undo")

      // Naming a newcomer is a step of its own, and so is each end of someone's hours.
      if kind is :add | :hours { tab.click("Undo") }
      plan = before
      expect_page(tab, plan)
    }
  }

  expect_message(tab, plan)
  link = copied_link(tab)
  tab.reload()
  expect_page(tab, plan)
  expect_download(tab, plan)
  expect_page(open_tab(link, browser: "colleague"), plan)
}

fn make_edit(kind: Edit, tab: BrowserTab, edit plan: Reference, edit dice: Rng) {
  index = dice.below(plan.people.size)
  person = copy plan.people[index]
  city = plan.cities.keys()[dice.below(plan.cities.size)]
  (midnight, minute) = (plan.call.first / 1440 * 1440, dice.below(1440))

  match kind {
    :time => {
      enter(tab, "At", written("%H:%M", minute))
      plan.call.first = midnight + minute
    }
    :date => start_on(11_000 + dice.below(365_000), tab, edit plan)
    :nearby_date =>
      start_on((midnight / 1440 + dice.below(120) - 60).clamp(11_000, 376_000), tab, edit plan)
    :move | :cancel | :put_back => change_some_weeks(kind, tab, edit plan, edit dice)
    :length => {
      plan.call.length = 1 + dice.below(120)
      enter(tab, "Minutes", "{plan.call.length}")
    }
    :anchor => {
      enter(tab, "Anchored to", city)
      plan.call.anchor = city
    }
    :other_anchor => {
      others = plan.alternatives().filter(row => row.call.anchor != plan.call.anchor)
      plan = dice.choice(others) else return
      tab.click("Anchor here: {plan.call.anchor}")
    }
    :other_time => {
      tab.click(css(".bars button:nth-child({minute / 15 + 1})"))
      plan.call.first = midnight + minute / 15 * 15
    }
    :city => {
      enter(tab, "{person.name}’s city", city)
      plan.people[index].city = city
    }
    :hours => {
      until = (minute + 1440 - dice.below(480)) % 1440
      enter(tab, "{person.name} from", written("%H:%M", minute))
      enter(tab, "{person.name} until", written("%H:%M", until))
      plan.people[index].hours = Hours { from: minute, until, days: person.hours.days }
    }
    :day => {
      weekday = Weekday.all[(plan.call.first / 1440 + 3) % 7]
      tab.click("{person.name} on {weekday.label}")
      edit days = plan.people[index].hours.days
      if days.has(weekday) { days.retain(other => other != weekday) } else { days.push(weekday) }
    }
    :add => {
      hours = Hours { from: 540, until: 1020, days: Weekday.all[..5] }
      plan.people.push(Person { name: "Zoë", city: plan.call.anchor, hours })
      tab.click("Add a person")
      enter(tab, "Name of person {plan.people.size}", "Zoë")
    }
    :remove => if plan.people.size > 1 {
      tab.click("Remove {person.name}")
      _ = plan.people.remove(index)
    }
    :offset => if person.city != "UTC" {
      offset = minute - 720
      tab.click("Edit {person.city}")
      enter(
        tab,
        "Offset from UTC",
        written(if offset < 0 { "-%H:%M" } else { "%H:%M" }, offset.abs()),
      )
      plan.cities[person.city].standard = offset
    }
    :rename => if person.city != "UTC" {
      tab.click("Edit {person.city}")
      enter(tab, "City name", "Elsewhere")
      plan.cities["Elsewhere"] = plan.cities.swap_remove(person.city) else panic("it has no row")
      if plan.call.anchor == person.city { plan.call.anchor = "Elsewhere" }
      for edit other in plan.people {
        if other.city == person.city { other.city = "Elsewhere" }
      }

      for _, edit change in plan.changes {
        if edit change is :moved(move) and move.city == person.city { move.city = "Elsewhere" }
      }
    }
  }
}

// Each change goes to whichever usual call is now in its ISO week.
fn start_on(day_number: Int, tab: BrowserTab, edit plan: Reference) {
  before = copy plan
  plan.call.first = day_number * 1440 + plan.call.first % 1440
  enter(tab, "First call", written("%Y-%m-%d", plan.call.first))
  plan.changes = Map<Week, WeekChange>()
  for former, change in before.changes {
    for week in 0..52 {
      if written("%G-%V", plan.usual(week)) == written("%G-%V", before.usual(former)) {
        plan.changes[week] = change
      }
    }
  }
}

fn change_some_weeks(kind: Edit, tab: BrowserTab, edit plan: Reference, edit dice: Rng) {
  first = dice.below(51)
  (last, stride) = (first + 1 + dice.below(51 - first), 1 + dice.below(2))
  (weekday, minute) = (dice.below(7), dice.below(1440))
  before = copy plan.changes
  for week in first..=last by stride {
    monday = plan.usual(week) / 1440 - (plan.usual(week) / 1440 + 3) % 7
    match kind {
      :move => plan.changes[week] =
        :moved(Move { city: plan.call.anchor, at: (monday + weekday) * 1440 + minute })
      :cancel => plan.changes[week] = :cancelled
      else => _ = plan.changes.swap_remove(week)
    }
  }

  choose_weeks(tab, first + 1, last + 1)
  if tab.is_checked("Every second week") != (stride == 2) { tab.click("Every second week") }
  match kind {
    :move => move_to(tab, Weekday.all[weekday].label, written("%H:%M", minute))
    :cancel => tab.click(
      css(
        ".change button",
        text: if last - first < stride {
          "Cancel the call"
        } else {
          "Cancel {(last - first) / stride + 1} calls"
        },
      )
    )
    else => if plan.changes != before { tab.click("Put back as usual") }
  }
}
