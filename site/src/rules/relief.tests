import random
import ./division { Territory, planned }
import ./fixtures { anna, bernd, border, draw_region, with_random_placements }
import ./grid { Spot }
import ./reassignments { current_engineer, planned_engineer }
import ./region { Relationship, Weights }
import ./sample { sample_region }
import ./workload { Workload, workloads }

fn loads(area: Region) -> List<Int> { workloads(planned(area)).map(it => it.load()) }

fn placed_with(area: Region) -> Text {
  area.sites.filter_map(it => "{it.name}: {try area.engineer(try it.placed_with)?.name}").join(", ")
}

test "three moves end the sample's overloads" {
  relief = relieve(sample_region())
  expect placed_with(relief.region)
    == "Kaiser Bremsen: Anke Brandt, Nagel Walzen: Dieter Hofmann, Zeller Uhrwerke: Miriam Vogt"
  expect (relief.moved, relief.held) == (3, 0) and loads(relief.region) == [94, 99, 75, 94, 77, 98]
}

test "a tie goes to the earlier site, and then to the earlier engineer who has room" {
  (bens_hours, taker, expected): (Int, Text, List<Int>) =
    each((100, "Ben", [100, 100, 0]), (99, "Cem", [100, 0, 100]))
  spot = Spot { east: 100, north: 80 }

  // The ids run the other way, since it's the order that counts.
  team = [(3, "Ada", 100), (2, "Ben", bens_hours), (1, "Cem", 100)].map(((id, name, capacity)) => {
    Engineer { id, name, home: spot, training: ["Mill"], capacity }
  })

  relationship = Relationship { engineer_id: 3, years: 5 }
  sites = [(2, "Nord"), (1, "Ost")].map(((id, name)) => {
    Site { id, name, spot, machines: ["Mill"], visit_hours: 100, relationship }
  })

  after = relieve(Region(team, sites)).region
  expect placed_with(after) == "Nord: {taker}" and loads(after) == expected
}

test "years with an engineer who isn't trained for the site cost nothing to move" {
  clerk = Engineer { ..anna, id: 3, name: "Clara", training: [] }
  known = Site { ..border, id: 1, name: "Known" }
  stray = Site {
    ..border,
    relationship: Relationship { engineer_id: 3, years: 60, is_pinned: true },
  }

  area = Region([Engineer { ..anna, capacity: 400 }, bernd, clerk], [known, stray])
  expect placed_with(relieve(area).region) == "Border: Bernd Busch"
}

test "with nobody to give or to take, nothing is placed" {
  stranger = Site { ..border, relationship: none }
  area =
    each(Region(), Region([], [stranger]), Region([Engineer { ..anna, capacity: 1 }], [border]))
  expect relieve(area) == Relief { region: area, moved: 0, held: 0 }
}

// README.md's five steps of Relieve, with every workload worked out afresh.
fn slow_relief(area: Region) -> Relief {
  starts: List<Id?> = area.sites.map(site => {
    if site.placed_with is some(id) { return id }
    if current_engineer(area, site) is some(it) and is_trained(it, site) { return it.id }
    planned_engineer(area, site)?.id
  })

  var owners = copy starts, moved = Set<Size>()
  while slow_move(area, owners) is some((i, taker)) {
    owners[i] = taker
    _ = moved.add(i)
  }

  var sites = area.sites, held = 0
  for i, site in area.sites {
    is_held = not moved.has(i) and planned_engineer(area, site)?.id != starts[i]
    if is_held { held += 1 }
    if is_held or moved.has(i) { sites[i].placed_with = owners[i] }
  }

  Relief {
    region: Region(area.engineers, sites).with_weights(area.weights),
    moved: moved.size,
    held,
  }
}

fn slow_move(area: Region, owners: [Id?]) -> (Size, Id)? {
  var territories = area.engineers.map(engineer => Territory { engineer, sites: [] })
  for i, site in area.sites {
    for edit it in territories {
      if it.engineer.id == owners[i] { it.sites.push(site) }
    }
  }

  team = territories.map(it => (it.engineer, Workload.of(it)))
  var options = List<(F64, Size, Size)>()
  for i, site in area.sites {
    (giver, work) = team.first_where(it => it.0.id == owners[i]) else continue
    is_todays = site.relationship?.engineer_id == giver.id
    is_pinned = is_todays and site.relationship?.is_pinned == true
    if work.load() <= 100 or is_pinned or site.placed_with is not none { continue }
    relief = min(site.visit_hours + driving_hours(giver, site), work.hours() - giver.capacity)
    years = if is_todays { site.relationship?.years else 0 } else { 0 }
    for j, (taker, theirs) in team {
      hours = theirs.hours() + site.visit_hours + driving_hours(taker, site)
      if not is_trained(taker, site) or hours > taker.capacity { continue }
      extra = minutes_between(taker.home, site.spot) - minutes_between(giver.home, site.spot)
      tenths = 200
        + area.weights.familiarity.units * years
        + area.weights.distance.units * if extra > 0 { extra } else { 0 }
      options.push((F64(tenths) / F64(relief), i, j))
    }
  }

  (_, i, j) = try options.min_by(it => it)
  (i, area.engineers[j].id)
}

// Some engineers are overloaded and some have room. If `has_ties`, many moves cost the same.
fn strained_region(seed: u64, engineer_count: Size, site_count: Size, has_ties: Bool) -> Region {
  var rng = random.new(seed)
  drawn = draw_region(edit rng, engineer_count, site_count)
  sites = drawn.sites.map(it => Site { ..it, visit_hours: 6 * (1 + rng.below(6)) })
  engineers = drawn.engineers.map(it => {
    Engineer { ..it, capacity: 1 + rng.below(1 + 70 * site_count / engineer_count) }
  })

  weights = if has_ties { Weights { distance: 0.0, familiarity: 0.0 } } else { drawn.weights }
  area = Region(engineers, sites).with_weights(weights)
  if rng.below(2) == 0 { area } else { with_random_placements(edit rng, area) }
}

test "it does what the five steps do, and a second time does nothing" (seed: u64, has_ties: Bool) {
  set_time_limit(120s)
  (engineer_count, site_count) = each((2, 6), (4, 20), (8, 80))
  area = strained_region(seed, engineer_count, site_count, has_ties)
  relief = relieve(area)
  expect relief == slow_relief(area)
  expect relieve(relief.region) == Relief { region: relief.region, moved: 0, held: 0 }
}

test "so it does with 20 engineers and 500 sites, of which it moves and holds many" {
  set_time_limit(120s)
  area = strained_region(each(1, 2, 3), 20, 500, each(false, true))
  relief = relieve(area)
  expect relief == slow_relief(area) and relief.moved >= 30 and relief.held >= 30
}
