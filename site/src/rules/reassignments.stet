// The customers who would change hands if a plan were carried out. The page labels their list
// "Handovers", but in the code, "hand over" only means the button on an engineer's card.
import ./bidding { winner }
import ./division { Division, planned, today }
import ./placement { has_pin_in_effect, is_pin_ignored }
import ./region { Engineer, Region, Relationship, Site, Years }
import ./workload { driving_hours }

// `years` is the length of the relationship that would end. `from` is none if the site has nobody
// today, as when its engineer has left, and `to` is none if it would be left uncovered.
pub data Reassignment { site: Site, years: Years, from: Engineer?, to: Engineer? }

// How many more hours a year would be driven for this site. It's negative for a saving.
pub fn Reassignment.extra_driving(self) -> Int {
  before = @from.map(engineer => driving_hours(engineer, @site)) else 0
  after = @to.map(engineer => driving_hours(engineer, @site)) else 0
  after - before
}

pub fn planned_engineer(region: Region, site: Site) -> read Engineer? {
  region.engineers[try winner(region, site)]
}

pub fn current_engineer(region: Region, site: Site) -> read Engineer? {
  region.engineer(try site.relationship?.engineer_id)
}

// A pin is said to have no effect exactly when the plan takes the site from its engineer anyway.
// Any other pin rules out a placement.
pub proof fn every_pin_holds_or_is_flagged(region: Region, position: Size, site: Site) {
  require position < region.engineers.size and region.sites.has(site)
  require site.is_customer_of(region.engineers[position].id)

  spec stays = planned(region).territories[position].sites.has(site)
  claim is_pin_ignored(region.engineers, site)
    == (site.relationship?.is_pinned == true and not stays)
  claim has_pin_in_effect(region.engineers, site)
    == (site.relationship?.is_pinned == true and stays)
}

pub fn reassignment(region: Region, site: Site) -> Reassignment? {
  from = current_engineer(region, site)
  to = planned_engineer(region, site)
  if to?.id == from?.id { return none }
  Reassignment { site, years: site.relationship?.years else 0, from, to }
}

pub fn reassignments(region: Region) -> List<Reassignment> {
  region.sites.filter_map(site => reassignment(region, site))
}

// A customer is on the list exactly when the plan takes them out of their engineer's territory.
pub proof fn no_reassignment_goes_unlisted(region: Region, position: Size, site: Site) {
  require position < region.engineers.size and region.sites.has(site)
  require site.is_customer_of(region.engineers[position].id)

  spec is_listed = any listed in reassignments(region) { listed.site == site }
  claim is_listed != planned(region).territories[position].sites.has(site)
}

// Nor does any site come into a territory without being on the list.
pub proof fn no_newcomer_goes_unlisted(region: Region, position: Size, site: Site) {
  require position < region.engineers.size
    and not site.is_customer_of(region.engineers[position].id)
  claim if planned(region).territories[position].sites.has(site) {
    any listed in reassignments(region) { listed.site == site }
  }
}

// No customer is listed twice, and nobody is listed who isn't a customer.
pub proof fn each_reassignment_is_listed_once(region: Region) {
  claim reassignments(region).all_distinct(listed => listed.site.id)
  claim every listed in reassignments(region) { region.sites.has(listed.site) }
}

// "From" has the site today, "to" has it in the plan, and the years are those on its record.
pub proof fn each_reassignment_is_true(region: Region, listed: Reassignment) {
  require reassignments(region).has(listed)

  spec before = today(region)
  spec after = planned(region)
  claim gives(before, listed.site, listed.from)
  claim gives(after, listed.site, listed.to)
  claim listed.from != listed.to
  claim listed.years == if listed.site.relationship is some(it) { it.years } else { 0 }

  prove region.sites.has(listed.site) and reassignment(region, listed.site) == listed
}

// Whether the division gives the site to this engineer, or to nobody if that's none.
spec fn gives(shared: Division, site: Site, engineer: Engineer?) -> Bool {
  match engineer {
    some(it) => any territory in shared.territories {
      territory.engineer == it and territory.sites.has(site)
    }
    none => shared.uncovered.has(site)
  }
}

// Makes the plan today's state of affairs.
pub fn carried_out(region: Region) -> Region {
  // Nothing changes but relationships.
  claim result.engineers == region.engineers and result.weights == region.weights
  claim result.sites.size == region.sites.size
  claim every i, site in region.sites {
    result.sites[i] == Site { ..site, relationship: result.sites[i].relationship }
  }

  // A customer who stays keeps their years and their pin. One who changes hands starts again with
  // neither, and the record of one who's uncovered is left as it is.
  claim every i, site in region.sites {
    every territory in planned(region).territories {
      if territory.sites.has(site) {
        result.sites[i].relationship
          == if site.is_customer_of(territory.engineer.id) {
            site.relationship
          } else {
            some(Relationship { engineer_id: territory.engineer.id, years: 0, is_pinned: false })
          }
      }
    }
  }

  claim every i, site in region.sites {
    if planned(region).uncovered.has(site) { result.sites[i].relationship == site.relationship }
  }

  region.with_relationships(region.sites.map(site => relationship_after(region, site)))
}

fn relationship_after(region: Region, site: Site) -> Relationship? {
  engineer = planned_engineer(region, site) else return site.relationship
  if site.is_customer_of(engineer.id) { return site.relationship }
  Relationship { engineer_id: engineer.id, years: 0 }
}

// A site that would go to nobody is a reassignment, but leaves nothing to carry out.
pub fn has_changes_to_carry_out(region: Region) -> Bool {
  region.sites.any(site => relationship_after(region, site) != site.relationship)
}

pub proof fn no_changes_means_the_same_region(region: Region) {
  claim has_changes_to_carry_out(region) == (carried_out(region) != region)
}

// A customer's years and pin end only when the plan gives them to another engineer.
pub proof fn only_a_new_engineer_ends_a_history(region: Region, i: Size, history: Relationship) {
  require i < region.sites.size and region.sites[i].relationship == history
  claim carried_out(region).sites[i].relationship == history
    or any territory in planned(region).territories {
      territory.engineer.id != history.engineer_id and territory.sites.has(region.sites[i])
    }
}

// Once a plan has been carried out, it's what later plans are compared with. An uncovered site goes
// on counting for the engineer on its record.
pub proof fn the_plan_becomes_today(region: Region, position: Size, i: Size) {
  require position < region.engineers.size and i < region.sites.size

  spec after = carried_out(region)
  claim today(after).territories[position].sites.has(after.sites[i])
    == if planned(region).uncovered.has(region.sites[i]) {
      region.sites[i].is_customer_of(region.engineers[position].id)
    } else {
      planned(region).territories[position].sites.has(region.sites[i])
    }
}
