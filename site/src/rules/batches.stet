// Gathers the weeks that were changed alike, so that the list of changes stays short.
import ./calendar { Week, day }
import ./changes { Move, WeekChange, Weeks, all_weeks }
import ./runs { runs_of }

// `change` is the first week's. The others have the same on their own dates.
pub data Batch { weeks: Weeks, change: WeekChange }

pub fn batches_of(changes: Map<Week, WeekChange>) -> List<Batch> {
  as_if_first = all_weeks().map(week => changes.get(week).map(change => weeks_on(change, -week)))
  var batches = List<Batch>()
  for run in runs_of(as_if_first) {
    change = changes.get(run.from) else continue
    weeks = Weeks { first: run.from, last: run.until - 1 }
    if batches.find_where(batch => takes_turn(batch, weeks, change)) is some(index) {
      batches[index].weeks = Weeks { ..batches[index].weeks, last: weeks.last, is_alternate: true }
    } else {
      batches.push(Batch { weeks, change })
    }
  }

  batches
}

// A week that stands alone can carry on a batch of every second week, or make one.
fn takes_turn(batch: Batch, weeks: Weeks, change: WeekChange) -> Bool {
  (batch.weeks.is_alternate or batch.weeks.first == batch.weeks.last)
    and weeks.first == weeks.last
    and weeks.first == batch.weeks.last + 2
    and change == weeks_on(batch.change, weeks.first - batch.weeks.first)
}

fn weeks_on(change: WeekChange, count: Int) -> WeekChange {
  match change {
    :moved(move) => :moved(Move { ..move, at: move.at + count * 7 * day })
    :cancelled => :cancelled
  }
}
