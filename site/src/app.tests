import test_tabs { css, open_tab }

test "the page draws a history" with test_tabs {
  tab = open_tab("/")
  expect tab.count(css(".event")) == 12 and tab.count(css(".message")) == 5
}
