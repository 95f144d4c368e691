import test_tabs { css, open_tab }

with test_tabs

test "the page opens with a gong on the end of a string, and a loose tube" {
  tab = open_tab("/")
  expect ["string", "gong", "plate", "tube"].map(kind => tab.count(css(".figure.{kind}")))
    == [1, 1, 0, 1]

  // The string runs from 60 to 500, and the joint is 85% of the way along.
  expect tab.attribute(css(".joint .pin:first-of-type"), "cx") == "434"
}
