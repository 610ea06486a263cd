import test_tabs { open_tab }
import ./rules/links { fragment_of }
import ./rules/made_up { make_up, page_seeds, reference_for }
import ./views/read_back { expect_page }

with test_tabs

test "every view of a made-up plan, opened from its link, agrees with the plain version" {
  set_time_limit(5m)
  made = make_up(u64(each(0..page_seeds)))
  tab = open_tab("/#{fragment_of(made.plan)}")
  tab.type("Week", "{made.week + 1}")
  expect_page(tab, reference_for(made.plan))
}
