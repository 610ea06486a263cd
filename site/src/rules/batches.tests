import ./helpers { plan_of }
import ./made_up { make_up_changed }

test "two times that take turns are two batches, and a run is never mistaken for turns" {
  var plan = plan_of(:four_continents)
  plan.change_weeks(Weeks { first: 0, last: 9 }, :move(:monday, 0))
  plan.change_weeks(Weeks { first: 1, last: 9, is_alternate: true }, :move(:friday, 0))
  plan.change_weeks(Weeks { first: 20, last: 30 }, :cancel)
  plan.change_weeks(Weeks { first: 21, last: 29 }, :put_back)
  plan.change_weeks(Weeks { first: 22, last: 28 }, :cancel)
  expect batches_of(plan.changes).map(batch => batch.weeks) == [
    Weeks { first: 0, last: 8, is_alternate: true },
    Weeks { first: 1, last: 9, is_alternate: true },
    Weeks.only(20),
    Weeks { first: 22, last: 28 },
    Weeks.only(30),
  ]
}

test "the batches spell out each change once" (seed: u64) {
  changes = make_up_changed(seed).plan.changes
  var spelled = Map<Week, WeekChange>()
  for batch in batches_of(changes) {
    for week in batch.weeks.list() {
      expect not spelled.has(week)
      var change = copy batch.change
      if edit change is :moved(move) { move.at += (week - batch.weeks.first) * 10_080 }
      spelled[week] = change
    }
  }

  expect spelled == changes
}
