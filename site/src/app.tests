import test_tabs { css, open_tab }

test "the dragon is drawn with a head and two wings" with test_tabs {
  tab = open_tab("/")
  expect tab.count(css(".head")) == 1 and tab.count(css(".membrane")) == 2
}
