import test_tabs { css, wait }
import ../helpers { click_at, open_muted }

with test_tabs

test "only the parts that have sounded get a band, in their own colors" {
  tab = open_muted()
  click_at(tab, 130.0, 440.0)
  wait(200ms)
  expect tab.attribute(css(".stream path"), "fill") == "#84e896ff"
  click_at(tab, 180.0, 140.0)
  wait(200ms)
  expect tab.count(css(".stream path")) == 3
}
