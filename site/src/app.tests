import test_tabs { css, open_tab }
import ./pages { open_small }

with test_tabs

test "a first visit shows the sample region" {
  tab = open_tab("/")
  expect (tab.count(css("#map .home")), tab.count(css("#map .site"))) == (6, 59)
}

test "the help explains the driving, and lists the keys" {
  tab = open_tab("/")
  tab.click("How it works")
  expect tab.has_text(css("dialog"), "up to 6 hours on site")
    and tab.has_text(css("dialog"), "Redo")
  tab.click("Close")
  expect tab.count(css("dialog")) == 0
}

test "damaged saved data is reported, and isn't quietly replaced by the sample" {
  tab = open_tab("/")
  expect not tab.is_visible(css(".unreadable"))
  tab.store(:local, each("region", "plans"), "[broken")
  tab.reload()
  expect tab.is_visible(css(".unreadable"))
}

test "random clicking and typing never breaks the page" {
  set_time_limit(120s)
  open_small().run_random_steps(80)
}
