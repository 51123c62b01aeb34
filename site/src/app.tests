import test_tabs { css, open_tab }

with test_tabs

test "every creature is drawn with its hips and 16 more bones" {
  tab = open_tab("/")
  expect tab.count(css(".portrait")) == 6 and tab.count(css(".portrait [data-bone]")) == 6 * 17
}
