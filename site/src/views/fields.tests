import test_tabs { open_tab }
import ./helpers { enter }

with test_tabs

test "a time field holds just the time that was typed, or keeps the one that it had" {
  set_time_limit(2m)
  (field, latest) = each(("At", 1439), ("Tama from", 1439), ("Tama until", 1440))
  tab = open_tab("/")
  for minutes in [0, 1, 719, 720, 1439, 1440, 1441, 1500] {
    (before, typed) = (tab.value(field), hours_and_minutes(minutes))
    enter(tab, field, typed)
    expect tab.value(field) == if minutes <= latest { typed } else { before }
  }
}
