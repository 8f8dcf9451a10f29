import ./fixtures { anna, near, random_region, small_region }
import ./handovers { handovers }
import ./sample { sample_region }
import ./workload { workloads }

test "it moves just the border customer, with no more pull than that takes" {
  after = balanced(small_region())
  expect handovers(after).map(it => it.site.name) == ["Border"]
  expect workloads(planned(after)).map(it => it.load()) == [90, 88]
  expect after.pulls().sum(pull => pull.abs()) == 13
}

test "the sample ends with nobody overloaded, from wherever the pulls were left" {
  pulls: List<region.Pull> =
    each([0, 0, 0, 0, 0, 0], [100, -100, 100, -100, 100, -100], [-100, 100, -100, -100, -100, -100])
  after = balanced(sample_region().with_pulls(pulls))
  summary = Summary.of(planned(after))
  expect summary.overloaded == 0
  expect summary.highest_load - summary.lowest_load <= 15
  expect balanced(after) == after
}

test "with nothing to trade, the pulls are left alone" {
  stranger = region.Site { ..near, relationship: none }
  area = each(Region(), Region([], [stranger]), Region([Engineer { ..anna, pull: 40 }], [near]))
  expect balanced(area) == area
}

test "the check never has to turn the search's answer down" (seed: u64) {
  area = random_region(seed)
  expect highest_load(area.with_pulls(pull_search.even_pulls(area))) <= highest_load(area)
}
