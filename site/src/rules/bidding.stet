// Who gets a site. Each engineer who's trained on all its machines bids for it, and the best bid
// wins.
import ./grid { minutes_between }
import ./region { Engineer, Points, Pull, Region, Site, Weights }

pub fn is_trained(engineer: Engineer, site: Site) -> Bool {
  site.machines.all(machine => engineer.training.has(machine))
}

// `pull` and `familiarity` count for the engineer, and `distance` counts against them.
pub data Bid {
  pull: Points,
  familiarity: Points,
  distance: Points,
  minutes: Int,
  is_current: Bool,
  is_pinned: Bool,
}

pub fn Bid.total(self) -> Points { @pull + @familiarity - @distance }

pub fn bid(engineer: Engineer, site: Site, weights: Weights) -> Bid {
  minutes = minutes_between(engineer.home, site.spot)
  is_current = site.is_customer_of(engineer.id)
  years = if is_current { site.relationship?.years else 0 } else { 0 }
  Bid {
    pull: Points.units(engineer.pull * 10),
    familiarity: weights.familiarity * years,
    distance: weights.distance * minutes,
    minutes,
    is_current,
    is_pinned: is_current and site.relationship?.is_pinned == true,
  }
}

// A pin outranks any total. Between equal totals, the site stays where it is, or else goes to the
// nearer engineer.
pub fn Bid.beats(self, other: Bid) -> Bool {
  if @is_pinned != other.is_pinned { return @is_pinned }
  if @total() != other.total() { return @total() > other.total() }
  if @is_current != other.is_current { return @is_current }
  @minutes < other.minutes
}

// Returns the winner's position among the region's engineers. If two bids tie in every way, the
// engineer who's listed first wins.
pub fn winner(region: Region, site: Site) -> Size? {
  claim (result is none) == every engineer in region.engineers { not is_trained(engineer, site) }
  claim if result is some(position) { leads(region, site, position, region.engineers.size) }

  var best: (Size, Bid)? = none
  for position, engineer in region.engineers {
    invariant match best {
      none => every earlier in 0..position { not is_trained(region.engineers[earlier], site) }
      some((leader, leading)) => leads(region, site, leader, position)
        and leading == bid(region.engineers[leader], site, region.weights)
    }

    if not is_trained(engineer, site) { continue }
    offer = bid(engineer, site, region.weights)
    if best is some((_, leading)) and not offer.beats(leading) { continue }
    best = (position, offer)
  }

  best?.0
}

// Those who are trained for the site, from the winner down.
pub fn ranking(region: Region, site: Site) -> List<Engineer> {
  var trained = region.engineers.filter(engineer => is_trained(engineer, site))
  trained.sort_with((a, b) => bid(a, site, region.weights).beats(bid(b, site, region.weights)))
  trained
}

// Whether the engineer at `leader` has the winning bid among the first `count` engineers.
pub spec fn leads(region: Region, site: Site, leader: Int, count: Int) -> Bool {
  if not (0 <= leader < count <= region.engineers.size) { return false }
  leading = bid(region.engineers[leader], site, region.weights)
  is_trained(region.engineers[leader], site) and every position in 0..count {
    rival = bid(region.engineers[position], site, region.weights)
    if is_trained(region.engineers[position], site) {
      if position < leader { leading.beats(rival) } else { not rival.beats(leading) }
    }
  }
}

// When one pull is raised, a site either stays with its winner or goes to that engineer.
pub proof fn only_the_raised_can_take_over(region: Region, raised: Size, pull: Pull, site: Site) {
  require raised < region.engineers.size and pull >= region.engineers[raised].pull

  spec after = region.with_pull(region.engineers[raised].id, pull)
  claim winner(after, site) == winner(region, site) or winner(after, site) == raised

  prove after.engineers[raised] == Engineer { ..region.engineers[raised], pull }
  prove every other in 0..region.engineers.size {
    other == raised or after.engineers[other] == region.engineers[other]
  }
}
