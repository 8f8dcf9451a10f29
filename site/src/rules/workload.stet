// What a territory costs its engineer in a year.
import ./bidding { is_trained }
import ./division { Division, Territory, planned, today }
import ./grid { minutes_between }
import ./region { Engineer, Region, Site, YearlyHours }

// Every visit is a day trip from home, with up to this many hours on site.
pub const hours_per_trip = 6

// Each site's driving is rounded to the nearest hour, so that the figures in any list add up to its
// total.
pub fn driving_hours(engineer: Engineer, site: Site) -> Int {
  // There and back for each six hours or part of them, to within half an hour.
  spec driven = (site.visit_hours + 5) / 6 * 2 * minutes_between(engineer.home, site.spot)
  claim driven - 30 < 60 * result <= driven + 30

  trips = site.visit_hours.ceil_div(hours_per_trip)
  minutes = trips * 2 * minutes_between(engineer.home, site.spot)
  (minutes + 30) / 60
}

// What the site takes of the engineer's year.
pub fn hours_for(engineer: Engineer, site: Site) -> Int {
  site.visit_hours + driving_hours(engineer, site)
}

pub data Workload { site_count: Int, visit_hours: Int, driving_hours: Int, capacity: YearlyHours }

pub fn Workload.of(territory: Territory) -> Workload {
  Workload {
    site_count: territory.sites.size,
    visit_hours: territory.sites.sum(site => site.visit_hours),
    driving_hours: territory.sites.sum(site => driving_hours(territory.engineer, site)),
    capacity: territory.engineer.capacity,
  }
}

// What the territory would cost if this site were in it, as it may be already.
pub fn Workload.with_site(territory: Territory, site: Site) -> Workload {
  work = Workload.of(territory)
  if territory.sites.any(it => it.id == site.id) { return work }
  Workload {
    ..work,
    site_count: work.site_count + 1,
    visit_hours: work.visit_hours + site.visit_hours,
    driving_hours: work.driving_hours + driving_hours(territory.engineer, site),
  }
}

pub fn Workload.hours(self) -> Int { @visit_hours + @driving_hours }

// The hours as a percentage of the capacity. It's rounded up, so that an overload never shows as
// 100%.
pub fn Workload.load(self) -> Int {
  claim (result > 100) == (@visit_hours + @driving_hours > @capacity)
  claim (result - 1) * @capacity < 100 * (@visit_hours + @driving_hours) <= result * @capacity

  (100 * @hours()).ceil_div(@capacity)
}

pub fn Workload.is_overloaded(self) -> Bool { @load() > 100 }

pub fn workloads(division: Division) -> List<Workload> {
  claim result.size == division.territories.size
  claim every i, territory in division.territories {
    result[i].site_count == territory.sites.size
      and result[i].visit_hours == territory.sites.sum(site => site.visit_hours)
      and result[i].driving_hours
        == territory.sites.sum(site => driving_hours(territory.engineer, site))
      and result[i].capacity == territory.engineer.capacity
  }

  division.territories.map(territory => Workload.of(territory))
}

// A plan's workloads count the visit hours of each site that somebody is trained for, exactly once.
// So no slider can make work vanish, or add any but driving.
pub proof fn planned_hours_are_counted_once(region: Region) {
  spec covered = region.sites.filter(site => region.engineers.any(it => is_trained(it, site)))
  claim workloads(planned(region)).sum(it => it.visit_hours)
    == covered.sum(site => site.visit_hours)
}

// Today's count those of each site that has an engineer, exactly once.
pub proof fn todays_hours_are_counted_once(region: Region) {
  spec covered = region.sites.filter(site => site.relationship is not none)
  claim workloads(today(region)).sum(it => it.visit_hours) == covered.sum(site => site.visit_hours)
}

// The figures by which one division is compared with another.
pub data Summary {
  lowest_load: Int,
  highest_load: Int,
  overloaded: Int,
  driving_hours: Int,
  uncovered: Int,
}

pub fn Summary.of(division: Division) -> Summary {
  spec team = workloads(division)
  claim every work in team { result.lowest_load <= work.load() <= result.highest_load }
  claim team.is_empty() or any work in team { work.load() == result.lowest_load }
  claim team.is_empty() or any work in team { work.load() == result.highest_load }
  claim result.overloaded == team.count(it => it.visit_hours + it.driving_hours > it.capacity)
  claim result.driving_hours == team.sum(it => it.driving_hours)
  claim result.uncovered == division.uncovered.size

  all = workloads(division)
  loads = all.map(it => it.load())
  Summary {
    lowest_load: loads.min() else 0,
    highest_load: loads.max() else 0,
    overloaded: all.count(it => it.is_overloaded()),
    driving_hours: all.sum(it => it.driving_hours),
    uncovered: division.uncovered.size,
  }
}
