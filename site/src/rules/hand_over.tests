import random
import ./division { Territory }
import ./fixtures {
  anna, bernd, border, loyal, near, optics, pinned_to, random_region, small_region, stamping,
}
import ./region { Engineer }

const clara = Engineer { ..anna, id: 3, name: "Clara Cramer" }

// The names of each engineer's sites in the plan.
fn shares(area: Region) -> List<Text> {
  planned(area).territories.map(it => it.sites.map(site => site.name).join(" "))
}

fn counts(outcome: HandOver) -> (Int, Int, Int) {
  (outcome.placed_count, outcome.untrained_count, outcome.pinned_count)
}

test "the sites that the plan gives the engineer are placed, however they came there" {
  area = Region([anna, bernd, clara], [near, border, loyal])
    .with_pull(bernd.id, 13)
    .with_placement(near.id, bernd.id)
  expect shares(area) == ["Loyal", "Near Border", ""]
  outcome = hand_over(area, 1, 2)
  expect outcome.region
    == area.with_placement(near.id, clara.id).with_placement(border.id, clara.id)
  expect counts(outcome) == (2, 0, 0)
  expect (outcome.work.visit_hours, outcome.work.driving_hours) == (900, 175)
}

test "a site stays if it's pinned, or if the colleague isn't trained for it" {
  area =
    Region([anna, bernd], [pinned_to(anna, near), border, each(optics, pinned_to(anna, optics))])
  outcome = hand_over(area, 0, 1)
  expect outcome.region == area.with_placement(border.id, bernd.id)
  expect counts(outcome) == (1, 1, 1) and outcome.work.hours() == 392
}

test "a site that has to stay keeps its placement, so that it doesn't fall to a third engineer" {
  area = Region([anna, bernd, clara], [optics]).with_placement(optics.id, clara.id)
  outcome = hand_over(area, 2, 1)
  expect outcome.region == area and counts(outcome) == (0, 1, 0)
}

test "a pin that has no effect doesn't keep a site" {
  area = Region([anna, bernd, clara], [pinned_to(bernd, optics)])
  expect shares(hand_over(area, 0, 2).region) == ["", "", "Optics"]
}

test "an engineer with no sites hands nothing over" {
  area = Region([anna, bernd], [stamping])
  outcome = hand_over(area, 0, 1)
  expect outcome.region == area and counts(outcome) == (0, 0, 0)
}

test "handing over is the same as placing each site that may be placed, one by one" (seed: u64) {
  area = random_region(seed)
  if area.engineers.size < 2 { return }
  var rng = random.new(seed)
  giver = rng.below(area.engineers.size)
  colleague = (giver + 1 + rng.below(area.engineers.size - 1)) % area.engineers.size
  (from, to) = (area.engineers[giver], area.engineers[colleague])
  var expected = area, placed_count = 0, untrained_count = 0, pinned_count = 0
  for site in planned(area).territories[giver].sites {
    if site.machines.any(machine => not to.training.has(machine)) {
      untrained_count += 1
    } else if site.relationship is some(it) and it.is_pinned and it.engineer_id == from.id {
      pinned_count += 1
    } else {
      placed_count += 1
      expected = expected.with_placement(site.id, to.id)
    }
  }

  outcome = hand_over(area, giver, colleague)
  expect outcome.region == expected
    and counts(outcome) == (placed_count, untrained_count, pinned_count)
  expect outcome.work == workload.workloads(planned(expected))[colleague]
}
