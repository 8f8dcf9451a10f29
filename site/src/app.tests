import test_tabs { css, open_tab }

with test_tabs

test "a first visit shows the sample region" {
  tab = open_tab("/")
  expect (tab.count(css("#map .home")), tab.count(css("#map .site"))) == (6, 59)
}
