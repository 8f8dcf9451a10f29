// Hand over, which places the sites that the plan gives one engineer with a colleague.
import ./bidding { is_trained, winner }
import ./division { planned }
import ./placement { may_place, obstacle }
import ./region { Id, Region, Site }
import ./workload { Workload, workloads }

// The counts divide the giver's sites into those that have been placed, and those that had to stay
// for either reason. `work` is the colleague's, afterward.
pub data HandOver {
  region: Region,
  placed_count: Int,
  untrained_count: Int,
  pinned_count: Int,
  work: Workload,
}

pub fn HandOver.has_sites(self) -> Bool { @placed_count + @untrained_count + @pinned_count > 0 }

// The giver and the colleague are positions in the team.
pub fn hand_over(region: Region, giver: Size, colleague: Size) -> HandOver {
  require giver < region.engineers.size and colleague < region.engineers.size
  require giver != colleague

  // Nothing changes but placements, so no customer's engineer today, years or pin does.
  spec next = result.region
  claim next.engineers == region.engineers and next.weights == region.weights
  claim next.sites.size == region.sites.size
  claim every i, site in region.sites {
    next.sites[i] == Site { ..site, placed_with: next.sites[i].placed_with }
  }

  // Just those of the giver's sites that may be placed with the colleague are.
  spec taker = region.engineers[colleague]
  claim every i, site in region.sites {
    next.sites[i].placed_with
      == if winner(region, site) == giver and may_place(region.engineers, site, taker.id) {
        some(taker.id)
      } else {
        site.placed_with
      }
  }

  // The workload is the one that the plan then gives the colleague.
  claim result.work == workloads(planned(next))[colleague]

  // Each of the giver's sites is counted once, under what became of it.
  spec given = planned(region).territories[giver].sites
  claim result.placed_count == given.count(site => may_place(region.engineers, site, taker.id))
  claim result.untrained_count == given.count(site => not is_trained(taker, site))
  claim result.placed_count + result.untrained_count + result.pinned_count == given.size
  claim result.has_sites() == not given.is_empty()

  taker_id = region.engineers[colleague].id
  after =
    region.with_placements(region.sites.map(site => placement_for(region, site, giver, taker_id)))
  sites = planned(region).territories[giver].sites
  proof each_is_counted_once(region, sites, colleague)
  HandOver {
    region: after,
    placed_count: sites.count(site => obstacle(region.engineers, site, taker_id) is none),
    untrained_count: sites.count(site => obstacle(region.engineers, site, taker_id) == :untrained),
    pinned_count: sites.count(site => obstacle(region.engineers, site, taker_id) == :pinned),
    work: Workload.of(planned(after).territories[colleague]),
  }
}

// A site that can't go to the colleague keeps its placement. Released, it could fall to a third
// engineer.
fn placement_for(region: Region, site: Site, giver: Size, taker_id: Id) -> Id? {
  if winner(region, site) == giver and obstacle(region.engineers, site, taker_id) is none {
    taker_id
  } else {
    site.placed_with
  }
}

// The plan changes only by sites that go from the giver to the colleague. So no third engineer
// gains or loses one, and none becomes uncovered.
pub proof fn no_third_engineer_is_touched(region: Region, giver: Size, colleague: Size, i: Size) {
  require giver < region.engineers.size and colleague < region.engineers.size
  require giver != colleague and i < region.sites.size

  spec next = hand_over(region, giver, colleague).region
  spec before = planned(region)
  spec after = planned(next)
  claim every third in 0..region.engineers.size {
    if third != giver and third != colleague {
      after.territories[third].sites.has(next.sites[i])
        == before.territories[third].sites.has(region.sites[i])
    }
  }

  claim after.uncovered.has(next.sites[i]) == before.uncovered.has(region.sites[i])
  claim if before.territories[colleague].sites.has(region.sites[i]) {
    after.territories[colleague].sites.has(next.sites[i])
  }

  prove winner(next, next.sites[i]) == winner(region, region.sites[i])
    or (winner(region, region.sites[i]) == giver and winner(next, next.sites[i]) == colleague)
}

proof fn each_is_counted_once(region: Region, sites: [Site], colleague: Size) {
  require colleague < region.engineers.size

  spec taker = region.engineers[colleague]
  spec placed_count = sites.count(site => obstacle(region.engineers, site, taker.id) is none)
  spec untrained_count =
    sites.count(site => obstacle(region.engineers, site, taker.id) == :untrained)
  spec pinned_count = sites.count(site => obstacle(region.engineers, site, taker.id) == :pinned)
  claim placed_count == sites.count(site => may_place(region.engineers, site, taker.id))
  claim untrained_count == sites.count(site => not is_trained(taker, site))
  claim placed_count + untrained_count + pinned_count == sites.size

  if sites.size > 0 {
    each_is_counted_once(region, sites[..sites.size - 1], colleague)
  }
}
