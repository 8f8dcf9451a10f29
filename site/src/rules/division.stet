// The region's sites, shared out into territories. The three rules of the specification are proved
// here.
import ./bidding { winner }
import ./names { are_same }
import ./region { Engineer, Pull, Region, Site }

pub data Territory { engineer: Engineer, sites: List<Site> }

// There's a territory for each of the region's engineers, in the same order.
pub data Division { territories: List<Territory>, uncovered: List<Site> }

// Shares out the sites as the sliders say.
pub fn planned(region: Region) -> Division {
  claim result.territories.size == region.engineers.size
  claim every position in 0..region.engineers.size {
    result.territories[position].engineer == region.engineers[position]
      and result.territories[position].sites
        == region.sites.filter(site => winner(region, site) == position)
  }

  claim result.uncovered == region.sites.filter(site => winner(region, site) is none)

  share_out(region, site => winner(region, site))
}

// Shares out the sites by who looks after them today, for plans to be compared with.
pub fn today(region: Region) -> Division {
  claim result.territories.size == region.engineers.size
  claim every position, engineer in region.engineers {
    result.territories[position].engineer == engineer
      and result.territories[position].sites
        == region.sites.filter(site => site.relationship?.engineer_id == engineer.id)
  }

  claim result.uncovered == region.sites.filter(site => site.relationship is none)

  share_out(region, site => position_today(region, site))
}

fn position_today(region: Region, site: Site) -> Size? {
  claim every position, engineer in region.engineers {
    (result == position) == (site.relationship?.engineer_id == engineer.id)
  }

  region.engineers.find_where(it => site.is_customer_of(it.id))
}

fn share_out(region: Region, owner: fn(Site) -> Size?) -> Division {
  claim result.territories.size == region.engineers.size
  claim every position, engineer in region.engineers {
    result.territories[position].engineer == engineer
      and result.territories[position].sites == region.sites.filter(site => owner(site) == position)
  }

  claim result.uncovered == region.sites.filter(site => owner(site) is none)
  claim result.territories.sum(it => it.sites.sum(site => site.visit_hours))
    == region.sites.sum(site => if owner(site) is none { 0 } else { site.visit_hours })

  var territories = region.engineers.map(engineer => Territory { engineer, sites: [] })
  var uncovered = List<Site>()
  for done, site in region.sites {
    invariant territories.sum(it => it.sites.sum(earlier => earlier.visit_hours))
      == region.sites[..done].sum(earlier => if owner(earlier) is none {
        0
      } else {
        earlier.visit_hours
      })

    match owner(site) {
      some(position) => territories[position].sites.push(site)
      none => uncovered.push(site)
    }
  }

  Division { territories, uncovered }
}

// Every site has exactly one engineer or is flagged as uncovered, and never both.
pub proof fn each_site_has_one_place(region: Region, site: Site) {
  require region.sites.has(site)

  spec plan = planned(region)
  claim plan.uncovered.has(site) != any territory in plan.territories { territory.sites.has(site) }
  claim every i in 0..plan.territories.size {
    every j in 0..i {
      not (plan.territories[i].sites.has(site) and plan.territories[j].sites.has(site))
    }
  }
}

// No customer is left without service while there's someone who could give it.
pub proof fn only_unserviceable_sites_are_uncovered(region: Region) {
  claim every site in planned(region).uncovered {
    every engineer in region.engineers {
      any machine in site.machines { not engineer.training.has(machine) }
    }
  }
}

// Nor is anyone left without service over how a machine type was spelled.
pub proof fn spelling_leaves_no_site_uncovered(region: Region, engineer: Engineer, site: Site) {
  require region.engineers.has(engineer) and region.sites.has(site)
  require every machine in site.machines {
    any known in engineer.training { are_same(known, machine) }
  }

  claim not planned(region).uncovered.has(site)
}

// Nobody is given a machine they aren't trained on.
pub proof fn everyone_is_trained(region: Region) {
  claim every territory in planned(region).territories {
    every site in territory.sites {
      every machine in site.machines { territory.engineer.training.has(machine) }
    }
  }
}

// Raising only one engineer's pull never takes a site away from that engineer. Nor does it hand a
// site to anyone else, so no customer changes hands between two bystanders.
pub proof fn raising_a_pull_only_gains(region: Region, raised: Size, pull: Pull, site: Site) {
  require raised < region.engineers.size and pull >= region.engineers[raised].pull

  spec before = planned(region).territories
  spec after = planned(region.with_pull(region.engineers[raised].id, pull)).territories
  claim if before[raised].sites.has(site) { after[raised].sites.has(site) }
  claim every other in 0..after.size {
    if other != raised and after[other].sites.has(site) { before[other].sites.has(site) }
  }

  bidding.only_the_raised_can_take_over(region, raised, pull, site)
}

// A pinned site stays with its engineer whatever the sliders say, if they're trained for it.
pub proof fn pinned_sites_stay(region: Region, position: Size, site: Site) {
  require position < region.engineers.size and region.sites.has(site)
  require site.relationship is some(it)
    and it.is_pinned
    and it.engineer_id == region.engineers[position].id
  require every machine in site.machines { region.engineers[position].training.has(machine) }
  claim planned(region).territories[position].sites.has(site)
}

// A placed site is with its chosen engineer, who is trained for it. The region is any at all, so
// that's at every setting of the sliders.
pub proof fn placed_sites_stay(region: Region, site: Site) {
  require region.sites.has(site) and site.placed_with is not none
  claim any territory in planned(region).territories {
    territory.engineer.id == site.placed_with
      and territory.sites.has(site)
      and every machine in site.machines { territory.engineer.training.has(machine) }
  }
}
