import test_tabs { css, open_tab }
import ../pages { edit_engineer, open_small, open_with, pick_site, save_plan }
import ../rules/fixtures { anna, bernd, small_region }
import ../rules/grid { Spot }
import ../rules/region { Engineer, Region }

with test_tabs

test "each site is drawn at its spot in its engineer's color, or is flagged" {
  tab = open_small()
  expect tab.attribute(css(`[aria-label="Near: Anna Adler"] .site`), "transform")
    == "translate(40 50)"
  expect (tab.count(css("#map .dot.tint-0")), tab.count(css("#map .dot.tint-1"))) == (4, 1)
  expect tab.count(css(`[aria-label="Mixed: uncovered"] .flag`)) == 1
  expect tab.texts(css("#map .home .label")) == ["Anna 128%", "Bernd 39%"]
  expect tab.texts(css("#map .overloaded")) == ["128%"]
}

test "a route runs from home to the site" {
  tab = open_small()
  ends = ["x1", "y1", "x2", "y2"].map(
    name => tab.attribute(css("#map .routes.tint-1 line"), name) else ""
  )
  expect ends == ["140", "80", "170", "120"]
}

test "a pull moves the border, and a site that changes hands keeps a ring of its old color" {
  tab = open_with(small_region().with_pull(bernd.id, 20))
  expect (tab.attribute(css("#map .ground.tint-0"), "points") else "").starts_with("80.00,80.00 ")
  expect tab.count(css("#map .ring")) == 1
  expect tab.count(css(`[aria-label="Border: Bernd Busch"] .ring.tint-0 + .dot.tint-1`)) == 1
}

test "for one machine type, only those who are trained on it have ground" {
  tab = open_small()
  tab.type("Machine type to show", "Press only")
  expect (tab.count(css("#map .ground.tint-0")), tab.count(css("#map .ground.tint-1"))) == (0, 1)
  expect (tab.count(css(".faded .site")), tab.count(css(".faded .home.tint-0"))) == (4, 1)
  expect tab.count(css("#map .routes line")) == 1
  tab.type("Machine type to show", "All machine types")
  expect (tab.count(css("#map .ground")), tab.count(css(".faded"))) == (2, 0)
}

test "north is up for the ground too" {
  // The border is 110 km north, which is 50 km from the top.
  tab = open_with(Region([anna, Engineer { ..bernd, home: Spot { east: 40, north: 140 } }]))
  expect (tab.attribute(css("#map .ground.tint-0"), "points") else "").contains(" 40.00,50.00 ")
}

test "a site with twice the hours has a dot with twice the area" {
  tab = open_small()
  radii = ["Near", "Border"].filter_map(
    name => tab.attribute(css("[aria-label^={name}] .dot"), "r")?.to_float()
  )
  expect (radii[0] * radii[0] / (radii[1] * radii[1])).to_fixed(3) == "2.000"
}

test "the map and a site's card skip titles, and give namesakes their whole names" {
  set_time_limit(120s)
  tab = open_tab("/")
  for (name, new_name) in [
    ("Anke Brandt", "Dr. Anke Brandt"),
    ("Miriam Vogt", "Dipl.-Ing. M. Vogt"),
    ("Katrin Seidel", "JONAS Winter"),
  ] {
    edit_engineer(tab, name)
    tab.type("Name", new_name)
    tab.click("Save")
  }

  labels: List<Text> = [
    "Anke 76%", "Jonas Weber 126%", "Vogt 63%", "Emre 111%", "JONAS Winter 77%", "Dieter 72%",
  ]
  expect tab.texts(css("#map .home .label")) == labels
  expect tab.texts(css("#map .initials")) == ["DB", "JW", "DV", "EY", "JW", "DH"]
  pick_site(tab, "Zorn Leichtbau")
  expect tab.texts(css(".untrained")) == [
    "Not trained for it: Anke (Press), Jonas Weber (Grinder), Vogt (Press), Emre (Laser), "
      + "JONAS Winter (Grinder), Dieter (Laser, Press)",
  ]

  save_plan(tab)
  tab.click("Plans")
  expect tab.texts(css(".report .home .label")) == labels
}

test "whole names aren't cut off at the map's edges, where their ends may be all that differs" {
  set_time_limit(120s)
  team = List.filled_by(12, id => Engineer {
    ..anna,
    id,
    name: "Dr. Jonas Müller-Lüdenscheidt {id}",
    home: Spot { east: 10 + 20 * id, north: 10 + 12 * id },
  })

  tab = open_with(Region(team))
  tab.resize(each(1280, 390), 800)
  map = tab.bounding_box(css("#map"))
  for engineer in team {
    label = tab.bounding_box(css("[aria-label='Home of {engineer.name}'] .label"))
    expect map.x <= label.x and label.x + label.width <= map.x + map.width
  }
}

test "whole names that differ only in a doubled space aren't drawn the same" {
  tab = open_with(Region([anna, Engineer { ..bernd, name: "Anna  Adler" }]))
  widths = [0, 1].map(tint => tab.bounding_box(css("#map .home.tint-{tint} .label")).width)
  expect widths[1] > widths[0] + 1.0
}
