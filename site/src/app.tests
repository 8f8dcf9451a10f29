import test_tabs { css, open_tab, role }
import ./pages { open_small }

with test_tabs

test "a first visit shows the sample region" {
  tab = open_tab("/")
  expect (tab.count(css("#map .home")), tab.count(css("#map .site"))) == (6, 59)
}

test "the help explains the driving, and lists the keys" {
  tab = open_tab("/")
  tab.click("How it works")
  expect tab.has_text(css("dialog"), "up to 6 hours on site")
    and tab.has_text(css("dialog"), "Redo")
  tab.click("Close")
  expect tab.count(css("dialog")) == 0
}

test "damaged saved data is reported, and isn't quietly replaced by the sample" {
  tab = open_tab("/")
  expect not tab.is_visible(css(".unreadable"))
  tab.store(:local, each("region", "plans"), "[broken")
  tab.reload()
  expect tab.is_visible(css(".unreadable"))
}

test "random clicking and typing never breaks the page" {
  set_time_limit(240s)
  open_small().run_random_steps(80)
}

test "every screen fits a phone, where the map stays in view above the sliders" {
  set_time_limit(120s)
  tab = open_tab("/")
  tab.resize(390, 800)
  tab.click("About Dieter Hofmann")
  tab.click("Weight of familiarity")
  expect tab.bounding_box(css("#map")).y >= 0.0
  tab.click("Save plan")
  tab.click("Save")
  for screen in Screen.all {
    tab.click(role(:tab, screen.title))
    expect not tab.overflows_horizontally(css("html"))
  }
}
