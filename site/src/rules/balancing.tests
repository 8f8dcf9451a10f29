import random
import ./fixtures { anna, draw_region, near, random_region, small_region }
import ./reassignments { reassignments }
import ./sample { sample_region }
import ./workload { workloads }

test "it moves just the border customer, with no more pull than that takes" {
  after = balanced(small_region())
  expect reassignments(after).map(it => it.site.name) == ["Border"]
  expect workloads(planned(after)).map(it => it.load()) == [90, 88]
  expect after.pulls().sum(pull => pull.abs()) == 13
}

test "the sample ends with nobody overloaded, from wherever the pulls were left" {
  pulls: List<region.Pull> =
    each([0, 0, 0, 0, 0, 0], [100, -100, 100, -100, 100, -100], [-100, 100, -100, -100, -100, -100])
  after = balanced(sample_region().with_pulls(pulls))
  summary = Summary.of(planned(after))
  expect summary.overloaded == 0
  expect summary.highest_load - summary.lowest_load <= 15
  expect balanced(after) == after
}

test "with nothing to trade, the pulls are left alone" {
  stranger = region.Site { ..near, relationship: none }
  area = each(Region(), Region([], [stranger]), Region([Engineer { ..anna, pull: 40 }], [near]))
  expect balanced(area) == area
}

test "the check never has to turn the search's answer down" (seed: u64) {
  area = random_region(seed)
  expect highest_load(area.with_pulls(pull_search.even_pulls(area))) <= highest_load(area)
}

// Each engineer's capacity is just what some hidden pulls would give them, so a highest load of
// 100% is known to be within reach. The region starts with other pulls.
fn balanceable_region(seed: Size, engineer_count: Size, site_count: Size) -> Region {
  var rng = random.new(u64(seed))
  drawn = draw_region(edit rng, engineer_count, site_count)
  sites = drawn.sites.map(it => region.Site { ..it, visit_hours: 6 + rng.below(30) })
  hidden: List<region.Pull> = drawn.pulls().map(_ => rng.below(41) - 20)
  work = workloads(planned(Region(drawn.engineers, sites).with_pulls(hidden)))
  engineers = List.filled_by(engineer_count, i => {
    Engineer { ..drawn.engineers[i], capacity: max(1, work[i].hours()) }
  })

  Region(engineers, sites)
}

// The seeds are fixed, since a search has no bound that holds for every region.
test "where even workloads are possible, it comes close to them, for teams of 2 to 20" {
  set_time_limit(240s)
  (engineer_count, site_count) = each((2, 40), (3, 60), (6, 120), (12, 250), (20, 500))
  areas = List.filled_by(20, seed => balanceable_region(seed, engineer_count, site_count))
  expect areas.sum(area => highest_load(area)) >= 115 * areas.size
  highest = areas.map(area => highest_load(balanced(area)))
  expect highest.sum() <= 101 * areas.size
  expect highest.all(load => load <= 105)
}

test "in a team of up to six, it overloads nobody when nobody has to be" {
  set_time_limit(240s)
  engineer_count = each(2..=6)
  for seed in 0..40 {
    expect highest_load(balanced(balanceable_region(seed, engineer_count, 20 * engineer_count)))
      <= 100
  }
}

// This is the search's own measure, worked out from the real rules.
fn overload_and_strain(area: Region) -> (F64, F64) {
  var overload = 0.0, strain = 0.0
  for work in workloads(planned(area)) {
    load = F64(work.hours()) / F64(work.capacity)
    overload += max(0.0, load - 1.0).pow(2.0)
    strain += F64(work.capacity) * load.pow(4.0)
  }

  (overload, strain)
}

test "in a large team, it leaves no pull that a point more or less would improve" {
  set_time_limit(120s)
  after = balanced(balanceable_region(each(0..5), 20, 500))
  reached = overload_and_strain(after)
  for engineer in after.engineers {
    for step in [-1, 1] {
      pull = region.Pull.of(engineer.pull + step) else continue
      expect overload_and_strain(after.with_pull(engineer.id, pull)) >= reached
    }
  }
}

test "it doesn't overload one of two engineers who have room for all the work" {
  expect highest_load(balanced(balanceable_region(1, 2, 40))) == 100
}

// Other pulls might do as well, but a search that's only been made faster has to find these.
test "in a large team, it sets the pulls that it always has" {
  set_time_limit(120s)
  (seed, pulls): (Size, List<region.Pull>) = each(
    (0, [4, 7, 4, 3, 0, 9, -9, 5, 1, 11, -1, 3, 19, -14, 14, -18, 18, 19, -11, 8]),
    (1, [40, 48, 27, 17, 31, 21, 35, 18, 31, 35, 27, 34, 24, 45, 49, 23, 22, 32, 29, 0]),
    (2, [2, -12, 0, 12, -4, -9, 7, 3, -16, 18, -7, 0, 2, -6, 17, -1, 18, -1, -12, -13]),
  )
  expect balanced(balanceable_region(seed, 20, 500)).pulls() == pulls
}
