// Hand over, which places the sites that the plan gives one engineer with a colleague.
import ./bidding { winner }
import ./division { planned }
import ./placement { obstacle }
import ./region { Id, Region, Site }
import ./workload { Workload }

// The counts divide the giver's sites into those that have been placed, and those that had to stay
// for either reason. `work` is the colleague's, afterward.
pub data Transfer { region: Region, placed: Int, untrained: Int, pinned: Int, work: Workload }

pub fn Transfer.has_sites(self) -> Bool { @placed + @untrained + @pinned > 0 }

// The giver and the colleague are positions in the team.
pub fn hand_over(region: Region, giver: Size, colleague: Size) -> Transfer {
  require giver < region.engineers.size and colleague < region.engineers.size
  require giver != colleague

  taker_id = region.engineers[colleague].id
  after =
    region.with_placements(region.sites.map(site => placement_for(region, site, giver, taker_id)))
  obstacles = region.sites
    .filter(site => winner(region, site) == giver)
    .map(site => obstacle(region.engineers, site, taker_id))
  Transfer {
    region: after,
    placed: obstacles.count(it => it is none),
    untrained: obstacles.count(it => it == :untrained),
    pinned: obstacles.count(it => it == :pinned),
    work: Workload.of(planned(after).territories[colleague]),
  }
}

// A site that can't go to the colleague keeps its placement. Released, it could fall to a third
// engineer.
fn placement_for(region: Region, site: Site, giver: Size, taker_id: Id) -> Id? {
  if winner(region, site) == giver and obstacle(region.engineers, site, taker_id) is none {
    taker_id
  } else {
    site.placed_with
  }
}
