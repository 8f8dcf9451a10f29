// Relieve, which ends overloads by placing a few sites and leaves the sliders alone. README.md has
// its five steps.
import ./bidding { is_trained, winner }
import ./division { planned }
import ./grid { minutes_between }
import ./placement { has_pin_in_effect }
import ./region { Engineer, Id, Points, Region, Site }
import ./workload { driving_hours, hours_for, workloads }

part proofs/relief

// Any reassignment is some trouble, even with no years lost and no extra driving.
const base_cost: Points = 20.0

// `moved` and `held` count the sites that have been newly placed.
pub data Relief { region: Region, moved: Int, held: Int }

// The site and the two engineers are positions in the region. The hours are what the site takes of
// each one's year.
data Move { site: Size, giver: Size, taker: Size, cost: Points, giver_hours: Int, taker_hours: Int }

pub fn relieve(region: Region) -> Relief {
  // Nothing changes but placements, and those that had been made stay.
  spec after = result.region
  claim after.engineers == region.engineers and after.weights == region.weights
  claim after.sites.size == region.sites.size
  claim every i, site in region.sites {
    after.sites[i] == Site { ..site, placed_with: site.placed_with else after.sites[i].placed_with }
  }

  // Nobody ends over their capacity unless they started so, and then with no more hours.
  claim every position, engineer in region.engineers {
    workloads(planned(after))[position].hours()
      <= max(engineer.capacity, starting_hours(region, position))
  }

  // Whoever wasn't overloaded keeps every site that they started with.
  claim every position, engineer in region.engineers {
    every i, site in region.sites {
      if starting_hours(region, position) <= engineer.capacity
          and start_of(region, site) == position {
        planned(after).territories[position].sites.has(after.sites[i])
      }
    }
  }

  // It only leaves someone overloaded if no trained engineer has room for any site that may move.
  claim every i, site in region.sites {
    every taker, engineer in region.engineers {
      if may_move(region, site)
          and is_trained(engineer, site)
          and winner(after, after.sites[i]) is some(giver)
          and workloads(planned(after))[giver].hours() > region.engineers[giver].capacity {
        workloads(planned(after))[taker].hours() + hours_for(engineer, site) > engineer.capacity
      }
    }
  }

  starts = region.sites.map(site => start_of(region, site))
  ends = after_moves(region, starts)
  wanted =
    List.filled_by(ends.size, i => placement_for(region, region.sites[i], starts[i], ends[i]))
  relieved = region.with_placements(wanted)
  moved = List.filled_by(ends.size, i => ends[i] != starts[i]).count(is_moved => is_moved)
  prove every i, site in relieved.sites { winner(relieved, site) == ends[i] }
  prove every position, work in workloads(planned(relieved)) {
    sites = relieved.sites[..ends.size].filter(site => winner(relieved, site) == position)
    work.visit_hours == sites.sum(site => site.visit_hours)
      and work.driving_hours == sites.sum(site => driving_hours(region.engineers[position], site))
  }

  prove every position in 0..region.engineers.size {
    starting_hours(region, position) == hours_among(region, starts, position, starts.size)
      and workloads(planned(relieved))[position].hours()
        == hours_among(region, ends, position, ends.size)
  } by {
    hours_at_the_start(region, starts, position, starts.size)
    hours_in_the_plan(region, relieved, ends, position, ends.size)
  }

  Relief { region: relieved, moved, held: relieved.placed_count() - region.placed_count() - moved }
}

// The position of the engineer that a site starts with, or none if it's uncovered.
fn start_of(region: Region, site: Site) -> Size? {
  claim every position, engineer in region.engineers {
    if is_trained(engineer, site)
        and site.placed_with is none
        and site.is_customer_of(engineer.id) {
      result == position
    }
  }

  claim result == winner(region, site)
    or (site.placed_with is none
      and result is some(position)
      and position < region.engineers.size
      and site.is_customer_of(region.engineers[position].id)
      and is_trained(region.engineers[position], site))

  if site.placed_with is not none { return winner(region, site) }
  region.engineers.find_where(it => site.is_customer_of(it.id) and is_trained(it, site))
    else winner(region, site)
}

spec fn starting_hours(region: Region, position: Size) -> Int {
  region.sites
    .filter(site => start_of(region, site) == position)
    .sum(site => site.visit_hours + driving_hours(region.engineers[position], site))
}

fn may_move(region: Region, site: Site) -> Bool {
  site.placed_with is none and not has_pin_in_effect(region.engineers, site)
}

fn placement_for(region: Region, site: Site, start: Size?, end: Size?) -> Id? {
  if end == start and end == winner(region, site) { return site.placed_with }
  region.engineers[try end].id
}

// Who has each site once no move is left.
fn after_moves(region: Region, starts: [Size?]) -> List<Size?> {
  proved require are_starts(region, starts)
  claim is_fair(region, starts, result)
  claim every i, site in region.sites {
    every taker, engineer in region.engineers {
      if may_move(region, site)
          and is_trained(engineer, site)
          and result[i] is some(giver)
          and excess_in(region, result, giver) > 0 {
        excess_in(region, result, taker) + hours_for(engineer, site) > 0
      }
    }
  }

  var owners: List<Size?> = starts
  var excess =
    List.filled_by(region.engineers.size, position => excess_of(region, starts, position))
  var moves = possible_moves(region, starts)
  while cheapest(moves, excess) is some(move) {
    invariant is_fair(region, starts, owners) and excess.size == region.engineers.size
    invariant every position in 0..excess.size {
      excess[position] == excess_in(region, owners, position)
    }

    invariant every it in moves {
      is_possible(region, starts, it) and owners[it.site] == it.giver
    }

    invariant every it in possible_moves(region, starts) {
      moves.has(it) or owners[it.site] != starts[it.site]
    }

    invariant every i, owner in owners {
      if owner != starts[i] and owner is some(taker) { excess[taker] <= 0 }
    }

    spec before = owners
    owners[move.site] = move.taker
    excess[move.giver] -= move.giver_hours
    excess[move.taker] += move.taker_hours
    moves.retain(other => other.site != move.site)
    proof one_site_changes_hands(region, before, owners, move.site)
  }

  owners
}

// An engineer's hours over capacity, which are negative while they have room.
fn excess_of(region: Region, owners: [Size?], position: Size) -> Int {
  claim result == excess_in(region, owners, position)

  engineer = region.engineers[position]
  var hours = 0
  for i, site in region.sites {
    if owners[i] == position { hours += hours_for(engineer, site) }
  }

  hours - engineer.capacity
}

// They're in the order in which they win ties. A taker is never overloaded, so no site moves twice,
// and each move can be priced before any is made.
fn possible_moves(region: Region, starts: [Size?]) -> List<Move> {
  proved require are_starts(region, starts)
  claim every move in result { is_possible(region, starts, move) }
  claim every i, site in region.sites {
    every taker, engineer in region.engineers {
      if may_move(region, site) and is_trained(engineer, site) and starts[i] != taker {
        any move in result { move.site == i and move.taker == taker }
      }
    }
  }

  var moves = List<Move>()
  for i, site in region.sites {
    if not may_move(region, site) { continue }
    giver = starts[i] else continue
    from = region.engineers[giver]
    for taker, to in region.engineers {
      if taker == giver or not is_trained(to, site) { continue }
      moves.push(Move {
        site: i,
        giver,
        taker,
        cost: cost_of(region, site, from, to),
        giver_hours: hours_for(from, site),
        taker_hours: hours_for(to, site),
      })
    }
  }

  moves
}

fn cost_of(region: Region, site: Site, giver: Engineer, taker: Engineer) -> Points {
  years = site.years_with(giver.id)
  farther = minutes_between(taker.home, site.spot) - minutes_between(giver.home, site.spot)
  base_cost + region.weights.familiarity * years + region.weights.distance * max(0, farther)
}

fn Move.is_allowed(self, excess: [Int]) -> Bool {
  excess[@giver] > 0 and excess[@taker] + @taker_hours <= 0
}

fn Move.relief(self, excess: [Int]) -> Int { min(@giver_hours, excess[@giver]) }

// The first allowed move with the lowest cost per hour of relief. The fractions are compared by
// multiplying out, so that a tie is really a tie.
fn cheapest(moves: [Move], excess: [Int]) -> Move? {
  claim (result is none) == every move in moves { not move.is_allowed(excess) }
  claim if result is some(move) { moves.has(move) and move.is_allowed(excess) }

  var best: Move? = none
  for move in moves {
    if not move.is_allowed(excess) { continue }
    if best is some(it) and move.cost * it.relief(excess) >= it.cost * move.relief(excess) {
      continue
    }

    best = move
  }

  best
}
