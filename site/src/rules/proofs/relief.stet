// What the proofs about Relieve's loop need.
part of relief

spec fn are_starts(region: Region, starts: [Size?]) -> Bool {
  starts.size == region.sites.size
    and every i, site in region.sites { starts[i] == start_of(region, site) }
}

// What the first `count` sites cost the engineer at `position`.
spec fn hours_among(region: Region, owners: [Size?], position: Size, count: Int) -> Int {
  require position < region.engineers.size and count <= region.sites.size and count <= owners.size

  if count <= 0 { return 0 }
  hours_among(region, owners, position, count - 1)
    + if owners[count - 1] == position {
      hours_for(region.engineers[position], region.sites[count - 1])
    } else {
      0
    }
}

spec fn excess_in(region: Region, owners: [Size?], position: Size) -> Int {
  hours_among(region, owners, position, region.sites.size) - region.engineers[position].capacity
}

spec fn is_possible(region: Region, starts: [Size?], move: Move) -> Bool {
  move.site < region.sites.size
    and move.giver < region.engineers.size
    and move.taker < region.engineers.size
    and move.giver != move.taker
    and starts[move.site] == move.giver
    and may_move(region, region.sites[move.site])
    and is_trained(region.engineers[move.taker], region.sites[move.site])
    and move.giver_hours == hours_for(region.engineers[move.giver], region.sites[move.site])
    and move.taker_hours == hours_for(region.engineers[move.taker], region.sites[move.site])
}

// No overload is new or worse, and a site has only gone from an overloaded engineer to a trained
// one.
spec fn is_fair(region: Region, starts: [Size?], owners: [Size?]) -> Bool {
  owners.size == region.sites.size
    and (every position in 0..region.engineers.size {
      excess_in(region, owners, position) <= max(0, excess_in(region, starts, position))
    })
    and every i, site in region.sites {
      owners[i] == starts[i]
        or (may_move(region, site)
          and starts[i] is some(giver)
          and excess_in(region, starts, giver) > 0
          and owners[i] is some(taker)
          and taker < region.engineers.size
          and is_trained(region.engineers[taker], site))
    }
}

proof fn one_site_changes_hands(region: Region, before: [Size?], after: [Size?], i: Size) {
  require before.size == region.sites.size and after.size == before.size and i < before.size
  require every other in 0..before.size { other == i or after[other] == before[other] }
  claim every position, engineer in region.engineers {
    every count in 0..=region.sites.size {
      hours_among(region, after, position, count) - hours_among(region, before, position, count)
        == (if i < count and after[i] == position {
          hours_for(engineer, region.sites[i])
        } else {
          0
        })
          - (if i < count and before[i] == position {
            hours_for(engineer, region.sites[i])
          } else {
            0
          })
    }
  }
}

proof fn hours_at_the_start(region: Region, starts: [Size?], position: Size, count: Size) {
  require are_starts(region, starts) and position < region.engineers.size and count <= starts.size
  claim hours_among(region, starts, position, count)
    == region.sites[..count]
      .filter(site => start_of(region, site) == position)
      .sum(site => site.visit_hours + driving_hours(region.engineers[position], site))

  if count > 0 { hours_at_the_start(region, starts, position, count - 1) }
}

proof fn hours_in_the_plan(
  region: Region,
  after: Region,
  ends: [Size?],
  position: Size,
  count: Size,
) {
  require after.sites.size == region.sites.size and ends.size == region.sites.size
  require position < region.engineers.size and count <= ends.size
  require every i, site in after.sites {
    winner(after, site) == ends[i]
      and site == Site { ..region.sites[i], placed_with: site.placed_with }
  }

  spec sites = after.sites[..count].filter(site => winner(after, site) == position)
  claim hours_among(region, ends, position, count)
    == sites.sum(site => site.visit_hours)
      + sites.sum(site => driving_hours(region.engineers[position], site))

  if count > 0 { hours_in_the_plan(region, after, ends, position, count - 1) }
}
