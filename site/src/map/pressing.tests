// Which site or home the pointer takes, where they stand close together.
import test_tabs { BrowserTab, css, wait }
import ../pages { open_with, stored_region }
import ../rules/grid { Spot }
import ../rules/region { Region, Site }
import ../rules/sample { sample_region }

with test_tabs

fn point_at(tab: BrowserTab, spot: Spot) {
  tab.point_at(css("#map"), F64(spot.east), F64(grid.height - spot.north))
}

// The title of the card that's open, which this then closes.
fn picked(tab: BrowserTab) -> Text? {
  title = copy tab.texts(css(".inspector h2")).first()
  tab.press("escape")
  title
}

fn click_at(tab: BrowserTab, spot: Spot) {
  point_at(tab, spot)
  tab.pointer_down()
  tab.pointer_up()
}

fn drag(tab: BrowserTab, from: Spot, to: Spot) {
  point_at(tab, from)
  tab.pointer_down()
  point_at(tab, to)
  tab.pointer_up()
}

fn zoom_in_fully(tab: BrowserTab) {
  for _ in 0..2 {
    tab.click("Zoom in")
    wait(1s)
  }
}

const lenz = Spot { east: 108, north: 109 }
const neu = Spot { east: 112, north: 109 }
const ost = Spot { east: 211, north: 58 }

fn with_neighbors() -> Region {
  var area = sample_region()
  area.put_site(Site { id: 1, name: "Neu", spot: neu, machines: ["Mill"], visit_hours: 36 })
  area.put_site(Site { id: 2, name: "Ost", spot: ost, machines: ["Mill"], visit_hours: 36 })
  area
}

test "a click on a dot opens its own card, and not its neighbor's" {
  set_time_limit(120s)
  tab = open_with(with_neighbors())
  tab.type("Machine type to show", each("All machine types", "Laser only"))
  if each(false, true) {
    zoom_in_fully(tab)
    drag(tab, Spot { east: 120, north: 88 }, Spot { east: 120, north: 64 })
    wait(1s)
  }

  for (spot, name) in [(lenz, "Lenz Optik"), (neu, "Neu")] {
    click_at(tab, spot)
    expect picked(tab) == name
  }
}

test "a drag from a dot moves that site alone, even beside a house" {
  (id, from, to) =
    each((132, lenz, Spot { east: 60, north: 130 }), (2, ost, Spot { east: 180, north: 90 }))
  tab = open_with(with_neighbors())
  drag(tab, from, to)
  expect stored_region(tab) == with_neighbors().with_site_at(id, to)
}

test "a near miss on open ground still names a site, picks it, and lets the keys or a drag move it" {
  beside = Spot { east: 220, north: 101 }
  tab = open_with(with_neighbors())
  point_at(tab, beside)
  wait(1s)
  expect tab.texts(css("[role=tooltip]")) == ["Fink Medizintechnik: Miriam Vogt"]
  click_at(tab, beside)
  tab.press("up")
  expect picked(tab) == "Fink Medizintechnik"
  expect stored_region(tab)?.site(115)?.spot == Spot { east: 217, north: 102 }
  drag(tab, beside, Spot { east: 230, north: 120 })
  expect stored_region(tab) == with_neighbors().with_site_at(115, Spot { east: 230, north: 120 })
}
