// Looks for pulls that even out the workloads. It tries thousands, so it works out each bid once
// and then only adds pulls to it.
import ./bidding { bid, is_trained }
import ./region { Pull, Region, Site, nearest_pull }
import ./workload { hours_for }

const nudge_rounds = 150
const step_sizes = [34, 21, 13, 8, 5, 3, 2, 1]

// A bid in tenths of a point, before any pull, and the hours that the site would cost that
// engineer.
data Offer { engineer: Size, tenths: Int, hours: Int }

// `ceiling` is the highest load before the search, which it mustn't exceed.
data Market { offers_by_site: List<List<Offer>>, capacities: List<Int>, ceiling: Int = 0 }

// `overload` adds up the squares of how far each load is over 100%.
data Trial {
  pulls: List<Pull>,
  hours: List<Int>,
  is_over_ceiling: Bool,
  overload: F64,
  strain: F64,
}

// Strain alone would overload one engineer to spare another some driving. But a search that never
// passes through an overload can end with uneven loads, so it takes both aims.
type Aim = less_strain | less_overload

// Returns the region's own pulls unless it finds some with less overload, or else less strain.
pub fn even_pulls(region: Region) -> List<Pull> {
  market = Market(region)
  start = market.trial(region.pulls())
  from_here = market.refine(market.refine(start, :less_strain), :less_overload)
  from_scratch = market.refine(market.nudge_all(), :less_overload)
  best = if from_scratch.beats(from_here, :less_overload) { from_scratch } else { from_here }
  is_better = (best.overload, best.strain) < (start.overload, start.strain)
  if is_better { best.pulls } else { start.pulls }
}

// Of two trials that share out the work equally well, the one with gentler pulls is better.
fn Trial.beats(self, other: Trial, aim: Aim) -> Bool {
  if @is_over_ceiling != other.is_over_ceiling { return other.is_over_ceiling }
  if aim == :less_overload and @overload != other.overload { return @overload < other.overload }
  if @strain != other.strain { return @strain < other.strain }
  @pulls.sum(pull => pull.abs()) < other.pulls.sum(pull => pull.abs())
}

fn Market.new(region: Region) -> Market {
  var market = Market {
    offers_by_site: region.sites.map(site => offers_for(region, site)),
    capacities: region.engineers.map(engineer => Int(engineer.capacity)),
  }

  market.ceiling = market.highest_load(market.hours(region.pulls()))
  market
}

// The offers that could win the site, in the order in which they win ties.
fn offers_for(region: Region, site: Site) -> List<Offer> {
  var ranked = List<(Bool, Int, Offer)>()
  for position, engineer in region.engineers {
    if not is_trained(engineer, site) { continue }
    parts = bid(engineer, site, region.weights)
    offer = Offer {
      engineer: position,
      tenths: (parts.familiarity - parts.distance).units,
      hours: hours_for(engineer, site),
    }

    if parts.is_pinned or parts.is_placed { return [offer] }
    ranked.push((not parts.is_current, parts.minutes, offer))
  }

  ranked.sorted_by(it => (it.0, it.1)).map(it => it.2)
}

fn best_offer(offers: [Offer], pulls: [Pull]) -> read Offer? {
  offers.min_by(offer => -(offer.tenths + 10 * pulls[offer.engineer]))
}

// While only one engineer's pull changes, a site can only go to them or to the best of the rest.
fn contenders(offers: [Offer], pulls: [Pull], engineer: Size) -> List<Offer> {
  rival = best_offer(offers.filter(it => it.engineer != engineer), pulls)?.engineer
  offers.filter(it => it.engineer == engineer or it.engineer == rival)
}

// So narrowing changes no site's winner, even in a tie.
pub proof fn the_winner_is_a_contender(
  offers: [Offer],
  pulls: [Pull],
  engineer: Size,
  moved: [Pull],
) {
  require moved.size == pulls.size and every offer in offers { offer.engineer < pulls.size }
  require every other in 0..pulls.size { other == engineer or moved[other] == pulls[other] }
  claim if contenders(offers, pulls, engineer) returns few
      and best_offer(few, moved) returns quick
      and best_offer(offers, moved) returns winner {
    quick == winner
  }
}

// A market that's much quicker to try, and is right for any pulls that differ from these in just
// this engineer's.
fn Market.narrowed(self, pulls: [Pull], engineer: Size) -> Market {
  Market { ..self, offers_by_site: @offers_by_site.map(it => contenders(it, pulls, engineer)) }
}

// Each engineer's yearly hours under these pulls.
fn Market.hours(self, pulls: [Pull]) -> List<Int> {
  var hours = List.filled(pulls.size, 0)
  for offers in @offers_by_site {
    best = best_offer(offers, pulls) else continue
    hours[best.engineer] += best.hours
  }

  hours
}

fn Market.highest_load(self, hours: [Int]) -> Int {
  List.filled_by(hours.size, i => (100 * hours[i]).ceil_div(@capacities[i])).max() else 0
}

// Strain grows with the fourth power of each load, so it's least when the loads are even. Unlike
// their spread, it can't be lowered by sending someone on needlessly long drives.
fn Market.trial(self, take pulls: List<Pull>) -> Trial {
  hours = @hours(pulls)
  var overload = 0.0, strain = 0.0
  for i, capacity in @capacities {
    load = F64(hours[i]) / F64(capacity)
    if load > 1.0 { overload += (load - 1.0) * (load - 1.0) }
    strain += F64(capacity) * load * load * load * load
  }

  Trial { pulls, hours, is_over_ceiling: @highest_load(hours) > @ceiling, overload, strain }
}

// Moves every pull at once toward the average load, by less each round, and returns the best that
// it passed through. That can hand work along a chain of neighbors, as no single pull could.
fn Market.nudge_all(self) -> Trial {
  var levels = List.filled(@capacities.size, 0.0)
  var latest = @trial(levels.map(nearest_pull))
  var best = latest
  for round in 0..nudge_rounds {
    force = 30.0 * F64(nudge_rounds - round) / F64(nudge_rounds)
    for i, capacity in @capacities {
      average = F64(latest.hours.sum()) / F64(@capacities.sum())
      levels[i] += force * (average - F64(latest.hours[i]) / F64(capacity)).clamp(-1.0, 1.0)
    }

    latest = @trial(levels.map(nearest_pull))
    if latest.beats(best, :less_overload) { best = latest }
  }

  best
}

// Changes one pull at a time, until no such change helps.
fn Market.refine(self, take start: Trial, aim: Aim) -> Trial {
  var best = start
  loop {
    before = copy best.pulls
    for engineer in 0..@capacities.size { @refine_one(edit best, engineer, aim) }
    if best.pulls == before { return best }
  }
}

fn Market.refine_one(self, edit best: Trial, engineer: Size, aim: Aim) {
  narrowed = @narrowed(best.pulls, engineer)
  for size in step_sizes {
    for step in [size, -size] {
      var pulls = copy best.pulls
      pulls[engineer] = Pull.of(pulls[engineer] + step) else continue
      trial = narrowed.trial(pulls)
      if trial.beats(best, aim) { best = trial }
    }
  }
}
