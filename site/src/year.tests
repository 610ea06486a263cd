import test_tabs
import ./rules/changes { Weeks }
import ./rules/helpers as rule_helpers { at, plan_of }
import ./rules/made_up { changed_page_seeds, make_up, make_up_changed, page_seeds, reference_for }
import ./rules/plan { Call, Person }
import ./views/helpers { open_plan }
import ./views/read_back { expect_download, expect_message, expect_page }

with test_tabs

test "every view of a made-up plan, opened from its link, agrees with the plain version" {
  set_time_limit(5m)
  made = make_up(u64(each(0..page_seeds)))
  tab = open_plan(made.plan)
  tab.type("Week", "{made.week + 1}")
  expect_page(tab, reference_for(made.plan))
}

test "every view of a plan with made-up changes agrees with the plain version" {
  set_time_limit(5m)
  made = make_up_changed(u64(each(0..changed_page_seeds)))
  tab = open_plan(made.plan)
  tab.type("Week", "{made.week + 1}")
  expect_page(tab, reference_for(made.plan))
  expect_download(tab, reference_for(made.plan))
  expect_message(tab, reference_for(made.plan))
}

test "every view agrees with the plain version when one week is left, or none" {
  set_time_limit(2m)
  var plan = plan_of(:four_continents)
  plan.change_weeks(Weeks { first: 0, last: each(50, 51) }, :cancel)
  expect_page(open_plan(plan), reference_for(plan))
}

// Made-up cities seldom change within hours of each other, as real neighbors do.
test "every view agrees with the plain version all through a night when neighbors go back in turn" {
  set_time_limit(5m)
  var plan = plan_of(:four_continents)
  for index, city in ["St. John's", "Toronto", "Chicago", "Denver"] {
    plan.set_person(index, Person { ..plan.people[index], city })
  }

  plan.set_call(Call { ..plan.call, first: at("2027-11-07 00:00") + 40 * each(0..5), length: 20 })
  expect_page(open_plan(plan), reference_for(plan))
}
