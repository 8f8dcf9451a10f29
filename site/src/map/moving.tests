import test_tabs { BrowserTab, css, open_tab, wait }
import ../pages { open_small }

with test_tabs

fn hold_and_move(tab: BrowserTab, from: (F64, F64), to: (F64, F64)) {
  tab.point_at(css("#map"), from.0, from.1)
  tab.pointer_down()
  tab.point_at(css("#map"), to.0, to.1)
}

fn place_of(tab: BrowserTab, label: Str) -> Text? {
  tab.attribute(css("#map [aria-label^='{label}'] > g"), "transform")
}

test "a dragged site changes hands as it goes, and the drag is one step to undo" {
  tab = open_small()
  hold_and_move(tab, (85.0, 80.0), (120.0, 60.0))
  expect tab.is_visible("Border: Bernd Busch")
  tab.point_at(css("#map"), 130.0, 50.0)
  tab.pointer_up()
  expect place_of(tab, "Border") == "translate(130 50)"
  tab.click("Undo")
  expect place_of(tab, "Border") == "translate(85 80)" and tab.is_disabled("Undo")
}

test "Escape or Undo calls a drag off" {
  tab = open_small()
  hold_and_move(tab, (85.0, 80.0), (120.0, 60.0))
  tab.press(each("escape", "ctrl+z"))
  tab.point_at(css("#map"), 130.0, 50.0)
  tab.pointer_up()
  expect place_of(tab, "Border") == "translate(85 80)" and tab.is_disabled("Undo")
}

test "a shaky click picks a site without moving it, and a click on the ground lets it go" {
  tab = open_small()
  hold_and_move(tab, (87.0, 81.0), (87.5, 81.0))
  tab.pointer_up()
  expect tab.is_visible(css(".inspector")) and tab.is_disabled("Undo")
  hold_and_move(tab, (20.0, 20.0), (20.0, 20.0))
  tab.pointer_up()
  expect not tab.is_visible(css(".inspector"))
}

test "a home stops at the edge of the grid, whether it's dragged or moved by keys" {
  tab = open_small()
  hold_and_move(tab, (40.0, 80.0), (-6.0, 70.0))
  tab.pointer_up()
  tab.press_in("Home of Anna Adler", "left")
  tab.press("up")
  tab.reload()
  expect place_of(tab, "Home of Anna") == "translate(0 69)"
}

test "a piece follows the pointer on a map that's zoomed in" {
  tab = open_small()
  tab.click("Zoom in")
  wait(1s)
  hold_and_move(tab, (100.0, 80.0), (110.0, 60.0))
  tab.pointer_up()
  expect place_of(tab, "Loyal") == "translate(110 60)"
}

test "a finger moves a piece only once it's picked, and an interrupted touch puts it back" {
  tab = open_small()
  tab.finger_down(css("#map"), 85.0, 80.0)
  tab.finger_move(css("#map"), 60.0, 80.0)
  tab.finger_up()
  expect tab.is_disabled("Undo")
  tab.tap("Border: Anna Adler")
  tab.finger_down(css("#map"), 85.0, 80.0)
  tab.finger_move(css("#map"), 80.0, 40.0)
  expect place_of(tab, "Border") == "translate(80 40)"
  tab.cancel_touch()
  expect place_of(tab, "Border") == "translate(85 80)" and tab.is_disabled("Undo")
}

test "a right click on the ground adds something at that spot" {
  tab = open_small()
  tab.point_at(css("#map"), 30.0, 20.0)
  tab.right_click(css("#map"))
  tab.click("Add a site here")
  expect (tab.value("East, km"), tab.value("North, km")) == ("30", "140")
}

test "a site that another tab removes in mid-drag doesn't stick to the pointer when it comes back" {
  tab = open_small()
  other = open_tab("/")
  other.click("Border: Anna Adler")
  other.click("Edit")
  hold_and_move(tab, (85.0, 80.0), (70.0, 60.0))
  other.click("Remove")
  tab.pointer_up()
  other.click("Undo")
  tab.point_at(css("#map"), 20.0, 20.0)
  expect place_of(tab, "Border") == "translate(85 80)"
}

test "holding an arrow key doesn't put a removal beyond the reach of Undo" {
  set_time_limit(240s)
  tab = open_small()
  for target in ["Loyal: Anna Adler", "Edit", "Remove"] { tab.click(target) }
  tab.focus("Home of Anna Adler")
  tab.key_down("right")
  for _ in 0..200 { tab.key_repeat("right") }
  tab.key_up("right")
  while tab.is_enabled("Undo") { tab.press("ctrl+z") }
  expect tab.is_visible("Loyal: Anna Adler")
}

test "the browser's own arrow shortcuts, such as Alt+Right for Forward, move nothing" {
  tab = open_small()
  tab.press_in("Border: Anna Adler", "{each("alt", "meta", "ctrl")}+right")
  expect place_of(tab, "Border") == "translate(85 80)"
}
