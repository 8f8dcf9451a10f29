// Working the map by mouse or finger. Spots are the grid's own, so north is up.
import test_tabs { BrowserTab, css }
import ../rules/grid { Spot }

fn from_top(spot: Spot) -> F64 { F64(grid.height - spot.north) }

// `further_east` reaches between two kilometers, or beyond the grid.
pub fn point_at(tab: BrowserTab, spot: Spot, further_east: F64 = 0.0) {
  tab.point_at(css("#map"), F64(spot.east) + further_east, from_top(spot))
}

pub fn hold_at(tab: BrowserTab, spot: Spot) {
  point_at(tab, spot)
  tab.pointer_down()
}

pub fn click_at(tab: BrowserTab, spot: Spot) {
  hold_at(tab, spot)
  tab.pointer_up()
}

// The button is still held afterward.
pub fn begin_drag(tab: BrowserTab, from: Spot, to: Spot) {
  hold_at(tab, from)
  point_at(tab, to)
}

pub fn drag_between(tab: BrowserTab, from: Spot, to: Spot) {
  begin_drag(tab, from, to)
  tab.pointer_up()
}

pub fn finger_down_at(tab: BrowserTab, spot: Spot) {
  tab.finger_down(css("#map"), F64(spot.east), from_top(spot))
}

pub fn move_finger_to(tab: BrowserTab, spot: Spot) {
  tab.finger_move(css("#map"), F64(spot.east), from_top(spot))
}
