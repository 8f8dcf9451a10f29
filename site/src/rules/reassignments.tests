import ./fixtures { anna, bernd, border, loyal, mixed, near, optics, random_region, small_region }

test "each reassignment names both engineers and what it costs" {
  listed = reassignments(small_region().with_pull(bernd.id, 31))
  expect listed == [
    Reassignment { site: border, years: 1, from: anna, to: Engineer { ..bernd, pull: 31 } },
    Reassignment { site: loyal, years: 25, from: anna, to: Engineer { ..bernd, pull: 31 } },
  ]
  expect listed.map(it => it.extra_driving()) == [92 - 75, 27 - 40]
}

test "a customer who would be left uncovered is listed" {
  var region = small_region()
  region.put_engineer(Engineer { ..anna, training: ["Lathe"] })
  expect reassignments(region).map(it => (it.site, it.to, it.extra_driving()))
    == [(optics, none, -16)]
}

test "the customers of an engineer who has left are listed" {
  var region = Region([anna, bernd], [near])
  region.remove_engineer(anna.id)
  expect reassignments(region).map(it => (it.from, it.to, it.extra_driving()))
    == [(none, bernd, 347)]
}

test "the reassignments account for all the change in driving" (seed: u64) {
  area = random_region(seed)
  (plan, today) = (workload.Summary.of(planned(area)), workload.Summary.of(division.today(area)))
  expect reassignments(area).sum(it => it.extra_driving())
    == plan.driving_hours - today.driving_hours
}

test "carrying a plan out restarts only the relationships that changed" {
  after = carried_out(small_region().with_pull(bernd.id, 13))
  expect after.site(border.id)?.relationship == Relationship { engineer_id: bernd.id, years: 0 }
  expect after.site(loyal.id) == loyal
}

test "a pin outlasts carrying a plan out, unless another engineer takes the site over" {
  pin = Relationship { engineer_id: bernd.id, years: 9, is_pinned: true }
  sites = [near, optics, mixed].map(site => Site { ..site, relationship: pin })
  after = carried_out(Region([anna, bernd], sites))
  expect after.sites[0] == sites[0]
  expect after.sites[1].relationship == Relationship { engineer_id: anna.id, years: 0 }
  expect after.sites[2] == sites[2]
}

test "a plan that's been carried out is today's division, but for its uncovered sites" (seed: u64) {
  before = random_region(seed)
  after = carried_out(before)
  expect not has_changes_to_carry_out(after)
  expect reassignments(after) == reassignments(before).filter(it => it.to is none)
  uncovered = planned(before).uncovered
  covered = Region(after.engineers, after.sites.filter(it => not uncovered.has(it)))
  expect division.today(covered).territories == planned(after).territories
  expect division.today(after).uncovered == uncovered.filter(it => it.relationship is none)
  expect after.sites.map(it => winner(after, it)) == before.sites.map(it => winner(before, it))
}

test "a site's ranking begins with the engineer who gets it" (seed: u64) {
  area = random_region(seed)
  for site in area.sites {
    expect bidding.ranking(area, site).first() == planned_engineer(area, site)
  }
}
