// Groups a sequence into stretches of equal values, which is how strips and bands are drawn.

pub data Run<T> { from: Int, until: Int, value: T }

pub fn runs_of<T: Equal + Copy>(values: [T]) -> List<Run<T>> {
  var runs = List<Run<T>>()
  for index, value in values {
    if edit runs.last() is some(run) and run.value == value {
      run.until = index + 1
    } else {
      runs.push(Run { from: index, until: index + 1, value })
    }
  }

  runs
}

test "the runs spell out the sequence, and no two neighbors are alike" (values: List<Bool>) {
  var spelled = List<Bool>()
  for run in runs_of(values) {
    expect run.from == spelled.size and run.until > run.from and spelled.last() != run.value
    spelled.grow_by(run.until - run.from, run.value)
  }

  expect spelled == values
}
