// Which site or home the pointer takes, where they stand close together.
import random
import test_tabs { BrowserTab, css, wait }
import ../pages { begin_site, open_with, stored_region }
import ../rules/fixtures { anna, at, bernd, border, draw_region, near, with_random_placements }
import ../rules/grid { Spot }
import ../rules/reassignments { reassignment, planned_engineer }
import ../rules/region { Engineer, Region, Site }
import ../rules/sample { sample_region }
import ../selection { Subject }
import ./pointer { click_at, drag_between, finger_down_at, point_at }

with test_tabs

// The title of the card that's open, which this then closes.
fn picked(tab: BrowserTab) -> Text? {
  title = copy tab.texts(css(".inspector h2")).first()

  // On a busy machine a tooltip may be showing by now, and that takes the first Escape.
  for _ in 0..2 { tab.press("escape") }
  expect not tab.is_visible(css(".inspector"))
  title
}

fn zoom_in_fully(tab: BrowserTab) {
  for _ in 0..2 {
    tab.click("Zoom in")
    wait(1s)
  }
}

const lenz = at(108, 109)
const neu = at(112, 109)
const ost = at(211, 58)

fn with_neighbors() -> Region {
  var area = sample_region()
  area.put_site(Site { id: 1, name: "Neu", spot: neu, machines: ["Mill"], visit_hours: 36 })
  area.put_site(Site { id: 2, name: "Ost", spot: ost, machines: ["Mill"], visit_hours: 36 })
  area
}

test "a click on a dot opens its own card, and not its neighbor's" {
  set_time_limit(120s)
  tab = open_with(with_neighbors())
  tab.type("Machine type to show", each("All machine types", "Laser only"))
  if each(false, true) {
    zoom_in_fully(tab)
    drag_between(tab, at(120, 88), at(120, 64))
    wait(1s)
  }

  for (spot, name) in [(lenz, "Lenz Optik"), (neu, "Neu")] {
    click_at(tab, spot)
    expect picked(tab) == name
  }
}

test "a drag from a dot moves that site alone, even beside a house" {
  (id, from, to) = each((132, lenz, at(60, 130)), (2, ost, at(180, 90)))
  tab = open_with(with_neighbors())
  drag_between(tab, from, to)
  expect stored_region(tab) == with_neighbors().with_site_at(id, to)
}

test "a near miss on open ground still names a site, picks it, and lets the keys or a drag move it" {
  beside = at(220, 101)
  tab = open_with(with_neighbors())
  point_at(tab, beside)
  wait(1s)
  expect tab.texts(css("[role=tooltip]")) == ["Fink Medizintechnik: Miriam Vogt"]
  click_at(tab, beside)
  tab.press("up")
  expect picked(tab) == "Fink Medizintechnik"
  expect stored_region(tab)?.site(115)?.spot == at(217, 102)
  drag_between(tab, beside, at(230, 120))
  expect stored_region(tab) == with_neighbors().with_site_at(115, at(230, 120))
}

test "a near miss takes a home too, and between two sites it takes the one that's drawn later" {
  set_time_limit(120s)
  tab = open_with(sample_region())
  point_at(tab, at(210, 60))
  wait(1s)
  expect tab.texts(css("[role=tooltip]")) == ["Home of Dieter Hofmann"]
  click_at(tab, at(210, 60))
  tab.press("up")
  expect picked(tab) == "Dieter Hofmann" and stored_region(tab)?.engineer(6)?.home == at(204, 59)

  begin_site(tab, "Neu", at(224, 101))
  tab.type("Visit hours a year", "36")
  tab.type("Machine types", "Mill,")
  tab.click("Save")
  tab.click("Close")

  // Fink's dot is at 217, 101.
  cases: List<(Spot, Text?)> = [
    (at(220, 101), "Neu"),
    (at(214, 101), "Fink Medizintechnik"),
    (at(217, 108), none),
  ]
  for (spot, name) in cases {
    click_at(tab, spot)
    expect picked(tab) == name
  }
}

// This part of the grid stays in view at the largest zoom.
fn crowded_spot(edit rng: random.Rng) -> Spot {
  Spot { east: 96 + rng.below(48), north: 66 + rng.below(28) }
}

// Dots of all sizes, some with rings or squares, among flags and houses.
fn crowd(seed: u64) -> Region {
  var rng = random.new(seed)
  drawn = draw_region(edit rng, 2, 24)
  engineers = drawn.engineers.map(it => Engineer { ..it, home: crowded_spot(edit rng) })
  sites = drawn.sites.map(it => Site { ..it, spot: crowded_spot(edit rng) })
  with_random_placements(edit rng, Region(engineers, sites))
}

// All of its paint is within `extent` kilometers of its spot.
data Mark { subject: Subject, name: Text, spot: Spot, extent: F64 }

// In the order in which they're drawn.
fn marks_of(area: Region) -> List<Mark> {
  sites = area.sites.map(site => {
    dot = max(F64(site.visit_hours).sqrt() / 5.0, 1.2)
    ring = if reassignment(area, site) is none { 0.3 } else { 1.7 }
    extent = max(dot + ring, if planned_engineer(area, site) is none { 4.5 } else { 0.0 })
    Mark { subject: :site(site.id), name: site.name, spot: site.spot, extent }
  })

  sites + area.engineers.map(it => Mark {
    subject: :engineer(it.id),
    name: it.name,
    spot: it.home,
    extent: 6.9,
  })
}

fn Mark.may_cover(self, spot: Spot) -> Bool {
  F64(@spot.east - spot.east).hypot(F64(@spot.north - spot.north)) <= @extent
}

type Way = point | click | tap | drag

test "in a crowd, the pointer takes whichever mark is on top, at any zoom and with any filter" {
  set_time_limit(240s)
  way = each(Way.point, Way.click, Way.tap, Way.drag)
  is_zoomed = each(false, true)
  area = crowd(u64(2 * Int(way) + if is_zoomed { 1 } else { 0 }))
  tab = open_with(area)
  if is_zoomed { zoom_in_fully(tab) }
  marks = marks_of(area)
  for i, mark in marks {
    if marks[i + 1..].any(later => later.may_cover(mark.spot)) { continue }
    tab.type("Machine type to show", ["All machine types", "Laser only", "Press only"][i % 3])
    match way {
      :point => {
        point_at(tab, mark.spot)
        wait(1s)
        tips = tab.texts(css("[role=tooltip]")).map(it => "{it.cut(':').0.replace("Home of ", "")}")
        expect tips == [mark.name]
        tab.press("escape")
      }
      :click => {
        click_at(tab, mark.spot)
        expect picked(tab) == mark.name
      }
      :tap => {
        finger_down_at(tab, mark.spot)
        tab.finger_up()
        expect picked(tab) == mark.name
        wait(1s)  // A second tap that came sooner would zoom.
      }
      :drag => {
        to = at(120, 97)
        drag_between(tab, mark.spot, to)
        expect stored_region(tab) == match mark.subject {
          :site(id) => area.with_site_at(id, to)
          :engineer(id) => area.with_home_at(id, to)
        }

        expect picked(tab) == mark.name
        tab.click("Undo")
      }
    }
  }
}

test "a dot can be clicked through a neighbor's square, or through its ring while that's faded" {
  big = Site { ..border, machines: ["Press"], visit_hours: 400, placed_with: bernd.id }

  // The big dot's radius is 4 km, its ring's 5.2, and its square reaches 6 each way.
  small = Site { ..near, spot: Spot { ..big.spot, east: big.spot.east + each(5, 6) } }
  tab = open_with(Region([anna, bernd], [Site { ..small, visit_hours: 1 }, big]))
  tab.type("Machine type to show", "Lathe only")
  click_at(tab, small.spot)
  expect picked(tab) == "Near"
}

test "a near miss at the window's edge doesn't scroll the map from under the pointer" {
  tab = open_with(sample_region())
  tab.resize(1280, 440)
  point_at(tab, at(187, 15))
  before = tab.bounding_box(css("#map"))
  tab.pointer_down()
  tab.pointer_up()
  expect tab.is_focused("Wolf Messer: Dieter Hofmann") and tab.bounding_box(css("#map")) == before
}
