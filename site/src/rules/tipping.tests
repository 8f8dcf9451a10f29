import ./fixtures { anna, bernd, random_region, small_region }

fn listed(points: [TippingPoint]) -> Text {
  points.map(it => "{it.site.name} {it.pull}").join(", ")
}

test "sites tip in order, and those that only one engineer can serve never do" {
  expect listed(border_of(small_region(), bernd).joining) == "Border 13, Loyal 31, Near 81"
  expect listed(border_of(small_region(), anna).leaving) == "Border -13, Loyal -31, Near -81"
  expect border_of(small_region(), bernd).leaving.is_empty()
  expect border_of(small_region(), anna).joining.is_empty()
}

test "the tipping points predict the territory at any pull" (seed: u64, pull: Pull) {
  area = random_region(seed)
  engineer = area.engineers.last() else panic("there's always one")
  border = border_of(area, engineer)
  for site in area.sites {
    had = planned_engineer(area, site)?.id == engineer.id
    has = planned_engineer(area.with_pull(engineer.id, pull), site)?.id == engineer.id
    expect border.joining.any(it => it.site == site and pull >= it.pull) == (has and not had)
    expect border.leaving.any(it => it.site == site and pull <= it.pull) == (had and not has)
  }
}
