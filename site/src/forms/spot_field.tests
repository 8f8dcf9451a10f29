import test_tabs { BrowserTab, css, open_blank_tab, wait }
import ../pages { edit_site, stored_region }
import ./either_form { Form, open_form }

with test_tabs

fn open_phone() -> BrowserTab {
  tab = open_blank_tab()
  tab.add_touch_screen()
  tab.resize(390, 664)
  tab.visit("/")
  tab
}

const picker = "#spot-picker"

fn shown_spot(tab: BrowserTab) -> Text { "{tab.value("East, km")}, {tab.value("North, km")}" }

test "a swipe up from the small map scrolls the form, and only a tap sets the spot" {
  set_time_limit(120s)
  tab = open_phone()
  edit_site(tab, "Albrecht Drehteile")
  before = tab.bounding_box(css(picker))
  tab.finger_down(css(picker), 120.0, 80.0)
  tab.finger_move(css(picker), 120.0, 80.0 - 150.0 * 174.0 / before.height)
  tab.finger_up()
  expect shown_spot(tab) == "127, 118" and tab.bounding_box(css(picker)).y < before.y
  tab.click("Save")
  expect stored_region(tab)?.site(101)?.spot == Spot { east: 127, north: 118 }
  edit_site(tab, "Albrecht Drehteile")
  tab.tap(css(picker))
  expect shown_spot(tab) == "120, 80"
}

type Touch = swipe_up | swipe_down | swipe_across | short_swipe | pinch | interrupted

fn touch_picker(tab: BrowserTab, touch: Touch, x: F64, y: F64) {
  tab.finger_down(css(picker), x, y)
  match touch {
    :swipe_up => tab.finger_move(css(picker), x, y - 150.0)
    :swipe_down => tab.finger_move(css(picker), x, y + 150.0)
    :swipe_across => tab.finger_move(css(picker), x + 60.0, y)
    :short_swipe => tab.finger_move(css(picker), x, y - 30.0)
    :pinch => {
      tab.finger_down(css(picker), x + 60.0, y, finger: 2)
      tab.finger_move(css(picker), x + 10.0, y, finger: 2)
      tab.finger_up(finger: 2)
    }
    :interrupted => return tab.cancel_touch()
  }

  tab.finger_up()
}

test "in either form, no touch but a tap sets the spot, and a tap or a click sets it exactly" {
  set_time_limit(240s)
  tab = open_phone()
  tab.resize(390, each(400, 900))
  form = each(Form.site, Form.engineer)
  open_form(tab, form, form.in_sample)
  for i, touch in Touch.all {
    (east, north) = (13 + 31 * i, 47 + 13 * i)
    (x, y) = (F64(east), F64(grid.height - north))
    before = shown_spot(tab)
    touch_picker(tab, touch, x, y)
    wait(1s)
    expect shown_spot(tab) == before
    tab.finger_down(css(picker), x + 1.0, y)
    tab.finger_up()
    expect shown_spot(tab) == "{east + 1}, {north}"
    tab.point_at(css(picker), x, y + 1.0)
    tab.pointer_down()
    tab.pointer_up()
    expect shown_spot(tab) == "{east}, {north - 1}"
  }
}
