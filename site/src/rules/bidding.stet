// Who gets a site. Each engineer who's trained on all its machines bids for it, and the best bid
// wins.
import ./grid { minutes_between }
import ./region { Engineer, Machine, Points, Pull, Region, Site, Weights }

pub fn is_trained(engineer: Engineer, site: Site) -> Bool {
  site.machines.all(machine => engineer.training.has(machine))
}

pub fn missing_training(engineer: Engineer, machines: [Machine]) -> List<Machine> {
  machines.filter(machine => not engineer.training.has(machine))
}

// `pull` and `familiarity` count for the engineer, and `distance` counts against them.
pub data Bid {
  pull: Points,
  familiarity: Points,
  distance: Points,
  minutes: Int,
  is_current: Bool,
  is_pinned: Bool,
  is_placed: Bool,
}

pub fn Bid.total(self) -> Points { @pull + @familiarity - @distance }

pub fn bid(engineer: Engineer, site: Site, weights: Weights) -> Bid {
  minutes = minutes_between(engineer.home, site.spot)
  is_current = site.is_customer_of(engineer.id)
  Bid {
    pull: Points.units(engineer.pull * 10),
    familiarity: weights.familiarity * site.years_with(engineer.id),
    distance: weights.distance * minutes,
    minutes,
    is_current,
    is_pinned: is_current and site.relationship?.is_pinned == true,
    is_placed: site.placed_with == engineer.id,
  }
}

// A pin or a placement outranks any total. Between equal totals, the site stays where it is, or
// else goes to the nearer engineer.
pub fn Bid.beats(self, other: Bid) -> Bool {
  if @is_pinned != other.is_pinned { return @is_pinned }
  if @is_placed != other.is_placed { return @is_placed }
  if @total() != other.total() { return @total() > other.total() }
  if @is_current != other.is_current { return @is_current }
  @minutes < other.minutes
}

// Returns the winner's position among the region's engineers. If two bids tie in every way, the
// engineer who's listed first wins.
pub fn winner(region: Region, site: Site) -> Size? {
  claim (result is none) == every engineer in region.engineers { not is_trained(engineer, site) }
  claim if result is some(position) { leads(region, site, position, region.engineers.size) }

  var best: (Size, Bid)? = none
  for position, engineer in region.engineers {
    invariant match best {
      none => every earlier in 0..position { not is_trained(region.engineers[earlier], site) }
      some((leader, leading)) => leads(region, site, leader, position)
        and leading == bid(region.engineers[leader], site, region.weights)
    }

    if not is_trained(engineer, site) { continue }
    offer = bid(engineer, site, region.weights)
    if best is some((_, leading)) and not offer.beats(leading) { continue }
    best = (position, offer)
  }

  best?.0
}

// Those who are trained for the site, from the winner down.
pub fn ranking(region: Region, site: Site) -> List<Engineer> {
  var trained = region.engineers.filter(engineer => is_trained(engineer, site))
  trained.sort_with((a, b) => bid(a, site, region.weights).beats(bid(b, site, region.weights)))
  trained
}

// Whether the engineer at `leader` has the winning bid among the first `count` engineers.
pub spec fn leads(region: Region, site: Site, leader: Int, count: Int) -> Bool {
  if not (0 <= leader < count <= region.engineers.size) { return false }
  leading = bid(region.engineers[leader], site, region.weights)
  is_trained(region.engineers[leader], site) and every position in 0..count {
    rival = bid(region.engineers[position], site, region.weights)
    if is_trained(region.engineers[position], site) {
      if position < leader { leading.beats(rival) } else { not rival.beats(leading) }
    }
  }
}

// When one pull is raised, a site either stays with its winner or goes to that engineer.
pub proof fn only_the_raised_can_take_over(region: Region, raised: Size, pull: Pull, site: Site) {
  require raised < region.engineers.size and pull >= region.engineers[raised].pull

  spec after = region.with_pull(region.engineers[raised].id, pull)
  claim winner(after, site) == winner(region, site) or winner(after, site) == raised

  prove after.engineers[raised] == Engineer { ..region.engineers[raised], pull }
  prove every other in 0..region.engineers.size {
    other == raised or after.engineers[other] == region.engineers[other]
  }
}

// The score as README.md gives it, in tenths of a point.
spec fn score(engineer: Engineer, site: Site, weights: Weights) -> Int {
  years = if site.relationship is some(it) and it.engineer_id == engineer.id { it.years } else { 0 }
  10 * engineer.pull
    + weights.familiarity.units * years
    - weights.distance.units * minutes_between(engineer.home, site.spot)
}

// Unless a site is pinned to its winner or placed with them, no trained engineer has a higher
// score. One with the same score isn't today's engineer, and unless the winner is, lives farther
// off or is listed later.
pub proof fn the_best_score_wins(region: Region, site: Site, best: Size, other: Size) {
  require winner(region, site) == best
  require other < region.engineers.size
    and other != best
    and is_trained(region.engineers[other], site)

  spec leader = region.engineers[best]
  spec rival = region.engineers[other]
  spec lead = score(leader, site, region.weights) - score(rival, site, region.weights)
  spec minutes_saved =
    minutes_between(rival.home, site.spot) - minutes_between(leader.home, site.spot)
  claim site.placed_with == leader.id or match site.relationship {
    some(it) if it.engineer_id == leader.id => it.is_pinned or lead >= 0
    some(it) if it.engineer_id == rival.id => lead > 0
    else => lead > 0 or (lead == 0 and (minutes_saved > 0 or (minutes_saved == 0 and best < other)))
  }
}
