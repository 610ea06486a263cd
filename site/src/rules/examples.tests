import ./calendar { day_of }
import ./helpers { at }

test "on any date, an example begins at its next call, or the nearest that's allowed" (
  example: Example,
  any_day: Int,
) {
  (earliest, latest) = (day_of(at("2000-01-01 00:00")), day_of(at("2999-12-31 00:00")))
  for today in [
    any_day,
    earliest - 1,
    earliest,
    20_826,
    latest - 7,
    latest - 6,
    latest - 5,
    latest,
  ] {
    call = example.plan(today).call
    begins = day_of(call.first)
    expect call.weekday() == example.weekday and call.time() == example.time
    expect begins >= today or begins + 7 > latest
    expect begins - 7 < today or begins - 7 < earliest
  }
}
