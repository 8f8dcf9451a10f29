import ../rules/bidding
import ../rules/fixtures { anna, bernd, random_region }
import ../rules/grid { Spot }
import ../rules/region { Site }

fn encloses(outline: [Point], spot: Spot) -> Bool {
  (east, north) = (F64(spot.east), F64(spot.north))
  var is_inside = false
  for i, a in outline {
    b = outline[(i + 1) % outline.size]
    if (a.north > north) == (b.north > north) { continue }
    crossing = a.east + (north - a.north) * (b.east - a.east) / (b.north - a.north)
    if east < crossing { is_inside = not is_inside }
  }

  is_inside
}

test "20 points of pull move a border by 10 km, or by 5 when distance counts double" {
  (pull, distance, east) = each((0, 10, 90.0), (20, 10, 100.0), (20, 20, 95.0))
  weights = Weights { distance: region.Points.units(distance) }
  expect outline([Engineer { ..anna, pull }, bernd], 0, weights)[0] == Point { east, north: 80.0 }
}

test "of two equals who share a home, the first has the ground" {
  housemates = [anna, Engineer { ..bernd, home: anna.home }]
  expect encloses(outline(housemates, 0, Weights {}), bernd.home)
  expect outline(housemates, 1, Weights {}).is_empty()
}

test "the ground has the color of whoever would win a new customer there" (seed: u64, spot: Spot) {
  area = random_region(seed)
  site = Site { id: 0, name: "New", spot, machines: [], visit_hours: 1 }
  totals =
    area.engineers.map(it => bidding.bid(it, site, area.weights).total().units).sorted().reversed()

  // Bids round to whole minutes and the outline has corners, so they may differ right at a border.
  if totals.size > 1 and totals[0] - totals[1] <= 3 * area.weights.distance.units { return }
  for position in 0..area.engineers.size {
    is_inside = encloses(outline(area.engineers, position, area.weights), spot)
    expect is_inside == (bidding.winner(area, site) == position)
  }
}
