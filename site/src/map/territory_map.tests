import test_tabs { css }
import ../pages { open_small, open_with }
import ../rules/fixtures { bernd, small_region }

with test_tabs

test "each site is drawn at its spot in its engineer's color, or is flagged" {
  tab = open_small()
  expect tab.attribute(css(`[aria-label="Near: Anna Adler"] .site`), "transform")
    == "translate(40 50)"
  expect (tab.count(css("#map .dot.tint-0")), tab.count(css("#map .dot.tint-1"))) == (4, 1)
  expect tab.count(css(`[aria-label="Mixed: uncovered"] .flag`)) == 1
  expect tab.texts(css("#map .home .label")) == ["Anna 128%", "Bernd 39%"]
  expect tab.texts(css("#map .overloaded")) == ["128%"]
}

test "a route runs from home to the site" {
  tab = open_small()
  ends = ["x1", "y1", "x2", "y2"].map(
    name => tab.attribute(css("#map .routes.tint-1 line"), name) else ""
  )
  expect ends == ["140", "80", "170", "120"]
}

test "a pull moves the border, and a site that changes hands keeps a ring of its old color" {
  tab = open_with(small_region().with_pull(bernd.id, 20))
  expect (tab.attribute(css("#map .ground.tint-0"), "points") else "").starts_with("80.00,80.00 ")
  expect tab.count(css("#map .ring")) == 1
  expect tab.count(css(`[aria-label="Border: Bernd Busch"] .ring.tint-0 + .dot.tint-1`)) == 1
}

test "for one machine type, only those who are trained on it have ground" {
  tab = open_small()
  tab.type("Machine type to show", "Press only")
  expect (tab.count(css("#map .ground.tint-0")), tab.count(css("#map .ground.tint-1"))) == (0, 1)
  expect (tab.count(css(".faded .site")), tab.count(css(".faded .home.tint-0"))) == (4, 1)
  expect tab.count(css("#map .routes line")) == 1
  tab.type("Machine type to show", "All machine types")
  expect (tab.count(css("#map .ground")), tab.count(css(".faded"))) == (2, 0)
}
