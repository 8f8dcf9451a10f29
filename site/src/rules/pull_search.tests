import ./division { planned }
import ./fixtures { random_region }
import ./region { Weights }
import ./workload { workloads }

test "the search's shortcut gives the hours that the real rules do, even when all bids tie" (
  seed: u64,
  is_tied: Bool,
) {
  var area = random_region(seed)
  if is_tied {
    area = area.with_pulls(area.pulls().map(_ => 0))
      .with_weights(Weights { distance: 0.0, familiarity: 0.0 })
  }

  expect Market(area).hours(area.pulls()) == workloads(planned(area)).map(it => it.hours())
}
