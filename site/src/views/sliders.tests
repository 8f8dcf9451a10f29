import test_tabs { BrowserTab, css, open_tab }
import ../pages { edit_engineer, open_with, pick_site }
import ../rules/fixtures { anna, bernd, small_region }
import ../rules/region { Engineer }

with test_tabs

// Whether every row's hours and load are inside the panel, with no need to scroll sideways.
fn are_loads_in_view(tab: BrowserTab) -> Bool {
  panel = tab.bounding_box(css("aside"))
  tab.bounding_boxes(css(".pull-row :is(small, .load)"))
      .all(it => panel.x <= it.x and it.x + it.width <= panel.x + panel.width)
    and not tab.overflows_horizontally(css("html, aside"))
}

test "a long name leaves the hours and the load in view" {
  set_time_limit(120s)
  (width, height) = each((1440, 900), (390, 664))
  tab = open_tab("/")
  tab.resize(width, height)
  edit_engineer(tab, "Dieter Hofmann")
  for name in ["Dr.-Ing. Dieter Hofmann-Schwarzenberger", "W".repeat(60)] {
    tab.type("Name", name)
    tab.press("enter")
    expect tab.texts(css(".pull-row:last-child :is(small, .load)")) == ["8 sites · 786 h", "72%"]
    expect are_loads_in_view(tab)
    tab.click("Edit")
  }
}

test "no name that the form accepts pushes a load out of the panel or a card, at any width" {
  set_time_limit(240s)
  name =
    each("W".repeat(60), "Wm ".repeat(19) + "Wm", "Wm\u{a0}".repeat(19) + "Wm", "機".repeat(60))

  // With all the sites and one hour a year, his figures are at their widest too.
  var area = small_region().with_pull(anna.id, -100)
  area.put_engineer(Engineer { ..bernd, name, capacity: 1, pull: 100 })
  tab = open_with(area)
  for width in [320, 390, 768, 960, 1440] {
    tab.resize(width, 664)
    tab.press_in(css(".pull-row:last-child .name"), "enter")
    expect are_loads_in_view(tab)
      and not tab.overflows_horizontally(css(".inspector, .pull-row .name"))
    pick_site(tab, "Border")
    expect are_loads_in_view(tab) and not tab.overflows_horizontally(css(".inspector"))
  }
}
