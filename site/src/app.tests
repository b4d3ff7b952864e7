import test_tabs { css, open_tab }

test "a first visit shows the example village" with test_tabs {
  tab = open_tab("/")
  expect tab.count(css(".place")) == 9 and tab.count(css(".route")) == 11
}
