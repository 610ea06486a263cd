import ./helpers { at, plan_of }
import ./schedule { schedule_of }

test "a dragged call snaps to the nearest quarter hour on the anchor's clock" {
  schedule = schedule_of(plan_of(:four_continents))
  expect nearest_time(schedule, 0, at("2027-01-12 14:07")) == 9 * hour
  expect nearest_time(schedule, 0, at("2027-01-12 14:08")) == 9 * hour + 15
  expect nearest_time(schedule, 9, at("2027-03-16 14:00")) == 10 * hour
}
