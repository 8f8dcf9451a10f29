import ./division { planned }
import ./fixtures { anna, bernd, near, optics, random_region, small_region }
import ./placement { obstacle }
import ./region { Region }

test "a part of a day still takes a whole trip" {
  // 20 hours take 4 trips, of 2 hours each way.
  expect driving_hours(anna, optics) == 16
}

test "driving is rounded to the nearest hour" {
  // These are 100 and 2 trips of 208 minutes, and then 3 of them.
  expect driving_hours(bernd, near) == 347
  expect driving_hours(bernd, Site { ..near, visit_hours: 12 }) == 7
  expect driving_hours(bernd, Site { ..near, visit_hours: 13 }) == 10
}

test "a workload is visits and driving, against the engineer's own capacity" {
  plan = planned(small_region())
  expect workloads(plan) == [
    Workload {
      site_count: 4,
      visit_hours: 1040,
      driving_hours: 100 + 75 + 40 + 16,
      capacity: 1000,
    },
    Workload { site_count: 1, visit_hours: 240, driving_hours: 67, capacity: 800 },
  ]
  expect Summary.of(plan) == Summary {
    lowest_load: 39,
    highest_load: 128,
    overloaded: 1,
    driving_hours: 298,
    uncovered: 1,
  }
}

test "an empty region has no load" { expect Summary.of(planned(Region())).highest_load == 0 }

test "the load that's foretold with a site is the one that placing it gives" (seed: u64) {
  area = random_region(seed)
  site = area.sites.first() else return
  for i, territory in planned(area).territories {
    if obstacle(area.engineers, site, territory.engineer.id) is not none { continue }
    after = area.with_placement(site.id, territory.engineer.id)
    expect Workload.with_site(territory, site) == workloads(planned(after))[i]
  }
}
