import ./fixtures { anna, bernd, border, optics, small_region }
import ./grid { Spot }
import ./region { Relationship, Weights }

fn names(division: Division) -> List<Text> {
  lists = division.territories.map(it => it.sites) + [division.uncovered]
  lists.map(sites => sites.map(site => site.name).join(" "))
}

fn owner_of(region: Region, site: Site) -> Text? {
  winner(region, site).map(position => region.engineers[position].name)
}

test "familiarity and training outweigh distance" {
  expect names(planned(small_region())) == ["Near Border Loyal Optics", "Stamping", "Mixed"]
}

test "a rising pull draws in the border first, and never a site that it isn't trained for" {
  // Anna leads by 12 points at Border, by 30 at Loyal and by 80 at Near.
  (pull, expected) = each(
    (12, "Stamping"),
    (13, "Border Stamping"),
    (30, "Border Stamping"),
    (31, "Border Loyal Stamping"),
    (100, "Near Border Loyal Stamping"),
  )
  expect names(planned(small_region().with_pull(bernd.id, pull)))[1] == expected
}

test "without familiarity, a loyal customer goes to the nearer engineer" {
  region = small_region().with_weights(Weights { familiarity: 0.0 })
  expect names(planned(region)) == ["Near Border Optics", "Loyal Stamping", "Mixed"]
}

test "today's division ignores the sliders" {
  region = small_region().with_pull(bernd.id, 100)
  expect names(today(region)) == ["Near Border Loyal Optics", "Stamping", "Mixed"]
}

test "a tie goes to the current engineer, then the nearer, then the first" {
  region = small_region().with_weights(Weights { distance: 0.0, familiarity: 0.0 })
  beside_bernd = Site { ..border, spot: bernd.home }
  halfway = Site { ..border, spot: Spot { east: 90, north: 80 }, relationship: none }
  expect owner_of(region, beside_bernd) == anna.name
  expect owner_of(region, Site { ..beside_bernd, relationship: none }) == bernd.name
  expect owner_of(region, halfway) == anna.name
}

test "a pin holds against any pull, but not without training" {
  region = small_region().with_pull(bernd.id, 100)
  pin = Relationship { engineer_id: anna.id, years: 0, is_pinned: true }
  expect owner_of(region, Site { ..border, relationship: pin }) == anna.name
  untrained = Site { ..optics, relationship: Relationship { ..pin, engineer_id: bernd.id } }
  expect owner_of(region, untrained) == anna.name
}

test "with no engineers, every site is uncovered" {
  var region = Region([anna], [border, optics])
  region.remove_engineer(anna.id)
  expect names(planned(region)) == ["Border Optics"]
}
