import ./division { planned }
import ./fixtures { random_region }
import ./region { Weights }
import ./workload { workloads }

fn drawn_region(seed: u64, is_tied: Bool) -> Region {
  area = random_region(seed)
  if not is_tied { return area }
  area.with_pulls(area.pulls().map(_ => 0))
    .with_weights(Weights { distance: 0.0, familiarity: 0.0 })
}

fn real_hours(area: Region) -> List<Int> { workloads(planned(area)).map(it => it.hours()) }

test "the search's shortcut gives the hours that the real rules do, even when all bids tie" (
  seed: u64,
  is_tied: Bool,
) {
  area = drawn_region(seed, is_tied)
  expect Market(area).hours(area.pulls()) == real_hours(area)
}

test "a narrowed market gives the real rules' hours, wherever that engineer's pull goes" (
  seed: u64,
  is_tied: Bool,
  pull: Pull,
) {
  set_time_limit(120s)
  area = drawn_region(seed, is_tied)
  market = Market(area)
  for position, engineer in area.engineers {
    moved = area.with_pull(engineer.id, pull)
    expect market.narrowed(area.pulls(), position).hours(moved.pulls()) == real_hours(moved)
    expect market.narrowed(moved.pulls(), position).hours(area.pulls()) == real_hours(area)
  }
}
