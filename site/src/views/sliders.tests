import test_tabs { BrowserTab, css, open_tab }
import ../pages { edit_engineer }

with test_tabs

// Whether every row's hours and load are inside the panel, with no need to scroll sideways.
fn are_loads_in_view(tab: BrowserTab) -> Bool {
  panel = tab.bounding_box(css("aside"))
  tab.bounding_boxes(css(".pull-row :is(small, .load)"))
      .all(it => panel.x <= it.x and it.x + it.width <= panel.x + panel.width)
    and not tab.overflows_horizontally(css("html, aside"))
}

test "a long name leaves the hours and the load in view" {
  set_time_limit(120s)
  (width, height) = each((1440, 900), (390, 664))
  tab = open_tab("/")
  tab.resize(width, height)
  edit_engineer(tab, "Dieter Hofmann")
  for name in ["Dr.-Ing. Dieter Hofmann-Schwarzenberger", "W".repeat(60)] {
    tab.type("Name", name)
    tab.press("enter")
    expect tab.texts(css(".pull-row:last-child :is(small, .load)")) == ["8 sites · 786 h", "72%"]
    expect are_loads_in_view(tab)
    tab.click("Edit")
  }
}
