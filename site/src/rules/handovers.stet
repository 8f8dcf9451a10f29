// The customers who would change hands if a plan were carried out.
import ./bidding { winner }
import ./division { planned }
import ./region { Engineer, Region, Relationship, Site, Years }
import ./workload { driving_hours }

// `years` is the length of the relationship that would end. `from` is none if the site has nobody
// today, as when its engineer has left, and `to` is none if it would be left uncovered.
pub data Handover { site: Site, years: Years, from: Engineer?, to: Engineer? }

// How many more hours a year would be driven for this site. It's negative for a saving.
pub fn Handover.extra_driving(self) -> Int {
  before = @from.map(engineer => driving_hours(engineer, @site)) else 0
  after = @to.map(engineer => driving_hours(engineer, @site)) else 0
  after - before
}

pub fn planned_engineer(region: Region, site: Site) -> read Engineer? {
  region.engineers[try winner(region, site)]
}

pub fn current_engineer(region: Region, site: Site) -> read Engineer? {
  region.engineer(try site.relationship?.engineer_id)
}

pub fn handover(region: Region, site: Site) -> Handover? {
  from = current_engineer(region, site)
  to = planned_engineer(region, site)
  if to?.id == from?.id { return none }
  Handover { site, years: site.relationship?.years else 0, from, to }
}

pub fn handovers(region: Region) -> List<Handover> {
  region.sites.filter_map(site => handover(region, site))
}

// A customer is on the list exactly when the plan takes them out of their engineer's territory.
pub proof fn no_handover_goes_unlisted(region: Region, position: Size, site: Site) {
  require position < region.engineers.size and region.sites.has(site)
  require site.is_customer_of(region.engineers[position].id)

  spec is_listed = any listed in handovers(region) { listed.site == site }
  claim is_listed != planned(region).territories[position].sites.has(site)
}

// Nor does any site come into a territory without being on the list.
pub proof fn no_newcomer_goes_unlisted(region: Region, position: Size, site: Site) {
  require position < region.engineers.size
    and not site.is_customer_of(region.engineers[position].id)
  claim if planned(region).territories[position].sites.has(site) {
    any listed in handovers(region) { listed.site == site }
  }
}

// Makes the plan today's state of affairs. A customer who changes hands starts again from no years.
pub fn carried_out(region: Region) -> Region {
  var after = region
  for site in region.sites {
    engineer = planned_engineer(region, site)
    if engineer?.id == site.relationship?.engineer_id { continue }
    relationship = engineer.map(it => Relationship { engineer_id: it.id, years: 0 })
    after.put_site(Site { ..copy site, relationship })
  }

  after
}
