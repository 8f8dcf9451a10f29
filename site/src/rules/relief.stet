// Relieve, which ends overloads by placing a few sites and leaves the sliders alone. README.md has
// its five steps.
import ./bidding { is_trained, winner }
import ./grid { minutes_between }
import ./placement { has_pin_in_effect }
import ./region { Engineer, Id, Points, Region, Site }
import ./workload { driving_hours }

// Any handover is some trouble, even with no years lost and no extra driving.
const base_cost: Points = 20.0

// `moved` and `held` count the sites that have been newly placed.
pub data Relief { region: Region, moved: Int, held: Int }

// The site and the two engineers are positions in the region. The hours are what the site takes of
// each one's year.
data Move { site: Size, giver: Size, taker: Size, cost: Points, giver_hours: Int, taker_hours: Int }

pub fn relieve(region: Region) -> Relief {
  starts = region.sites.map(site => start_of(region, site))
  ends = after_moves(region, starts)
  wanted =
    List.filled_by(ends.size, i => placement_for(region, region.sites[i], starts[i], ends[i]))
  relieved = region.with_placements(wanted)
  moved = List.filled_by(ends.size, i => ends[i] != starts[i]).count(is_moved => is_moved)
  Relief { region: relieved, moved, held: relieved.placed_count() - region.placed_count() - moved }
}

// The position of the engineer that a site starts with, or none if it's uncovered.
fn start_of(region: Region, site: Site) -> Size? {
  if site.placed_with is not none { return winner(region, site) }
  region.engineers.find_where(it => site.is_customer_of(it.id) and is_trained(it, site))
    else winner(region, site)
}

fn placement_for(region: Region, site: Site, start: Size?, end: Size?) -> Id? {
  if end == start and end == winner(region, site) { return site.placed_with }
  region.engineers[try end].id
}

// Who has each site once no move is left.
fn after_moves(region: Region, starts: [Size?]) -> List<Size?> {
  var owners: List<Size?> = starts
  var excess = List.filled_by(region.engineers.size, position => {
    hours_of(region, starts, position) - region.engineers[position].capacity
  })

  var moves = possible_moves(region, starts)
  while cheapest(moves, excess) is some(move) {
    owners[move.site] = move.taker
    excess[move.giver] -= move.giver_hours
    excess[move.taker] += move.taker_hours
    moves.retain(other => other.site != move.site)
  }

  owners
}

fn hours_for(engineer: Engineer, site: Site) -> Int {
  site.visit_hours + driving_hours(engineer, site)
}

fn hours_of(region: Region, owners: [Size?], position: Size) -> Int {
  var hours = 0
  for i, site in region.sites {
    if owners[i] == position { hours += hours_for(region.engineers[position], site) }
  }

  hours
}

// They're in the order in which they win ties. A taker is never overloaded, so no site moves twice,
// and each move can be priced before any is made.
fn possible_moves(region: Region, starts: [Size?]) -> List<Move> {
  var moves = List<Move>()
  for i, site in region.sites {
    if site.placed_with is not none or has_pin_in_effect(region.engineers, site) { continue }
    giver = starts[i] else continue
    from = region.engineers[giver]
    for taker, to in region.engineers {
      if taker == giver or not is_trained(to, site) { continue }
      moves.push(Move {
        site: i,
        giver,
        taker,
        cost: cost_of(region, site, from, to),
        giver_hours: hours_for(from, site),
        taker_hours: hours_for(to, site),
      })
    }
  }

  moves
}

fn cost_of(region: Region, site: Site, giver: Engineer, taker: Engineer) -> Points {
  years = if site.is_customer_of(giver.id) { site.relationship?.years else 0 } else { 0 }
  farther = minutes_between(taker.home, site.spot) - minutes_between(giver.home, site.spot)
  base_cost + region.weights.familiarity * years + region.weights.distance * max(0, farther)
}

// `excess` has each engineer's hours over capacity, which are negative while they have room.
fn Move.is_allowed(self, excess: [Int]) -> Bool {
  excess[@giver] > 0 and excess[@taker] + @taker_hours <= 0
}

fn Move.relief(self, excess: [Int]) -> Int { min(@giver_hours, excess[@giver]) }

// The first allowed move with the lowest cost per hour of relief. The fractions are compared by
// multiplying out, so that a tie is really a tie.
fn cheapest(moves: [Move], excess: [Int]) -> Move? {
  var best: Move? = none
  for move in moves {
    if not move.is_allowed(excess) { continue }
    if best is some(it) and move.cost * it.relief(excess) >= it.cost * move.relief(excess) {
      continue
    }

    best = move
  }

  best
}
