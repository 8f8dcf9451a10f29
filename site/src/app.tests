import test_tabs { css, open_tab }

with test_tabs

test "a first visit shows the sample region" {
  tab = open_tab("/")
  expect (tab.count(css("#map .home")), tab.count(css("#map .site"))) == (6, 59)
}

test "the help explains the driving, and lists the keys" {
  tab = open_tab("/")
  tab.click("How it works")
  expect tab.has_text(css("dialog"), "up to 6 hours on site")
    and tab.has_text(css("dialog"), "Redo")
  tab.click("Close")
  expect tab.count(css("dialog")) == 0
}
