import test_tabs { BrowserTab, css, open_tab, wait }
import ../pages { open_small }
import ../rules/fixtures { at }
import ../rules/grid { Spot }
import ./pointer { begin_drag, drag_between, finger_down_at, hold_at, move_finger_to, point_at }

with test_tabs

// Where a piece is drawn, which in mid-drag isn't where it's saved.
fn drawn_spot(tab: BrowserTab, label: Str) -> Spot? {
  transform = try tab.attribute(css("#map [aria-label^='{label}'] > g"), "transform")
  (x, y) = (try transform.strip_prefix("translate(")?.strip_suffix(")")).cut(' ')
  at(try x.to_int(), grid.height - try y?.to_int())
}

test "a dragged site changes hands as it goes, and the drag is one step to undo" {
  tab = open_small()
  begin_drag(tab, at(85, 80), at(120, 100))
  expect tab.is_visible("Border: Bernd Busch")
  point_at(tab, at(130, 110))
  tab.pointer_up()
  expect drawn_spot(tab, "Border") == at(130, 110)
  tab.click("Undo")
  expect drawn_spot(tab, "Border") == at(85, 80) and tab.is_disabled("Undo")
}

test "Escape or Undo calls a drag off" {
  tab = open_small()
  begin_drag(tab, at(85, 80), at(120, 100))
  tab.press(each("escape", "ctrl+z"))
  point_at(tab, at(130, 110))
  tab.pointer_up()
  expect drawn_spot(tab, "Border") == at(85, 80) and tab.is_disabled("Undo")
}

test "a shaky click picks a site without moving it, and a click on the ground lets it go" {
  tab = open_small()
  hold_at(tab, at(87, 79))
  point_at(tab, at(87, 79), further_east: 0.5)
  tab.pointer_up()
  expect tab.is_visible(css(".inspector")) and tab.is_disabled("Undo")
  drag_between(tab, at(20, 140), at(20, 140))
  expect not tab.is_visible(css(".inspector"))
}

test "a home stops at the edge of the grid, whether it's dragged or moved by keys" {
  tab = open_small()
  hold_at(tab, at(40, 80))
  point_at(tab, at(0, 90), further_east: -6.0)
  tab.pointer_up()
  tab.press_in("Home of Anna Adler", "left")
  tab.press("up")
  tab.reload()
  expect drawn_spot(tab, "Home of Anna") == at(0, 91)
}

test "a piece follows the pointer on a map that's zoomed in" {
  tab = open_small()
  tab.click("Zoom in")
  wait(1s)
  drag_between(tab, at(100, 80), at(110, 100))
  expect drawn_spot(tab, "Loyal") == at(110, 100)
}

test "a finger moves a piece only once it's picked, and an interrupted touch puts it back" {
  tab = open_small()
  finger_down_at(tab, at(85, 80))
  move_finger_to(tab, at(60, 80))
  tab.finger_up()
  expect tab.is_disabled("Undo")
  tab.tap("Border: Anna Adler")
  finger_down_at(tab, at(85, 80))
  move_finger_to(tab, at(80, 120))
  expect drawn_spot(tab, "Border") == at(80, 120)
  tab.cancel_touch()
  expect drawn_spot(tab, "Border") == at(85, 80) and tab.is_disabled("Undo")
}

test "a right click on the ground adds something at that spot" {
  tab = open_small()
  point_at(tab, at(30, 140))
  tab.right_click(css("#map"))
  tab.click("Add a site here")
  expect (tab.value("East, km"), tab.value("North, km")) == ("30", "140")
}

test "a site that another tab removes in mid-drag doesn't stick to the pointer when it comes back" {
  tab = open_small()
  other = open_tab("/")
  other.click("Border: Anna Adler")
  other.click("Edit")
  begin_drag(tab, at(85, 80), at(70, 100))
  other.click("Remove")
  tab.pointer_up()
  other.click("Undo")
  point_at(tab, at(20, 140))
  expect drawn_spot(tab, "Border") == at(85, 80)
}

test "holding an arrow key doesn't put a removal beyond the reach of Undo" {
  set_time_limit(240s)
  tab = open_small()
  for target in ["Loyal: Anna Adler", "Edit", "Remove"] { tab.click(target) }
  tab.focus("Home of Anna Adler")
  tab.key_down("right")
  for _ in 0..200 { tab.key_repeat("right") }
  tab.key_up("right")
  while tab.is_enabled("Undo") { tab.press("ctrl+z") }
  expect tab.is_visible("Loyal: Anna Adler")
}

test "the browser's own arrow shortcuts, such as Alt+Right for Forward, move nothing" {
  tab = open_small()
  tab.press_in("Border: Anna Adler", "{each("alt", "meta", "ctrl")}+right")
  expect drawn_spot(tab, "Border") == at(85, 80)
}
