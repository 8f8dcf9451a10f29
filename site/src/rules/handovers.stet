// The customers who would change hands if a plan were carried out.
import ./bidding { winner }
import ./division { planned }
import ./region { Engineer, Region, Relationship, Site, Years }
import ./workload { driving_hours }

// `years` is the length of the relationship that would end. `to` is none if the site would be left
// uncovered.
pub data Handover { site: Site, years: Years, from: Engineer, to: Engineer? }

// How many more hours a year would be driven for this site. It's negative for a saving.
pub fn Handover.extra_driving(self) -> Int {
  after = if @to is some(engineer) { driving_hours(engineer, @site) } else { 0 }
  after - driving_hours(@from, @site)
}

pub fn planned_engineer(region: Region, site: Site) -> read Engineer? {
  region.engineers[try winner(region, site)]
}

pub fn current_engineer(region: Region, site: Site) -> read Engineer? {
  region.engineer(try site.relationship?.engineer_id)
}

// A site that has no engineer today has no hands to change from.
pub fn handover(region: Region, site: Site) -> Handover? {
  relationship = try site.relationship
  from = try region.engineer(relationship.engineer_id)
  to = planned_engineer(region, site)
  if to?.id == from.id { return none }
  Handover { site, years: relationship.years, from, to }
}

pub fn handovers(region: Region) -> List<Handover> {
  region.sites.filter_map(site => handover(region, site))
}

// A customer is on the list exactly when the plan takes them out of their engineer's territory.
pub proof fn no_handover_goes_unlisted(region: Region, position: Size, site: Site) {
  require position < region.engineers.size and region.sites.has(site)
  require site.is_customer_of(region.engineers[position].id)

  spec is_listed = any listed in handovers(region) { listed.site == site }
  claim is_listed != planned(region).territories[position].sites.has(site)
}

// Makes the plan today's state of affairs. A customer who changes hands starts again from no years.
pub fn carried_out(region: Region) -> Region {
  var after = region
  for site in region.sites {
    engineer = planned_engineer(region, site)
    if engineer?.id == site.relationship?.engineer_id { continue }
    relationship = engineer.map(it => Relationship { engineer_id: it.id, years: 0 })
    after.put_site(Site { ..copy site, relationship })
  }

  after
}
