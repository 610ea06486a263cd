// Groups a sequence into stretches of equal values, which is how strips and bands are drawn.

pub data Run<T> { from: Int, until: Int, value: T }

// The runs cover every position up to `size`, in order, with no gap and no overlap.
pub spec fn tiles<T>(runs: [Run<T>], size: Int) -> Bool {
  (if runs.is_empty() {
    size == 0
  } else {
    runs[0].from == 0 and runs[runs.size - 1].until == size
  })
    and (every run in runs { 0 <= run.from < run.until <= size })
    and every index in 1..runs.size { runs[index].from == runs[index - 1].until }
}

pub fn runs_of<T: Equal + Copy>(values: [T]) -> List<Run<T>> {
  claim tiles(result, values.size)
  claim every at, value in values {
    any run in result { run.from <= at < run.until and value == run.value }
  }

  claim every run in result {
    every at in run.from..run.until { values.get(at) == run.value }
  }

  var runs = List<Run<T>>()
  for index, value in values {
    if edit runs.last() is some(run) and run.value == value {
      run.until = index + 1
    } else {
      runs.push(Run { from: index, until: index + 1, value })
    }
  }

  runs
}

test "the runs spell out the sequence, and no two neighbors are alike" (values: List<Bool>) {
  var spelled = List<Bool>()
  for run in runs_of(values) {
    expect run.from == spelled.size and run.until > run.from and spelled.last() != run.value
    spelled.grow_by(run.until - run.from, run.value)
  }

  expect spelled == values
}
