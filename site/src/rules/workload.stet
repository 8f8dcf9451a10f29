// What a territory costs its engineer in a year.
import ./division { Division, Territory }
import ./grid { minutes_between }
import ./region { Engineer, Site, YearlyHours }

// Every visit is a day trip from home, with up to this many hours on site.
pub const hours_per_trip = 6

// Each site's driving is rounded to the nearest hour, so that the figures in any list add up to its
// total.
pub fn driving_hours(engineer: Engineer, site: Site) -> Int {
  trips = site.visit_hours.ceil_div(hours_per_trip)
  minutes = trips * 2 * minutes_between(engineer.home, site.spot)
  (minutes + 30) / 60
}

pub data Workload { site_count: Int, visit_hours: Int, driving_hours: Int, capacity: YearlyHours }

pub fn Workload.of(territory: Territory) -> Workload {
  Workload {
    site_count: territory.sites.size,
    visit_hours: territory.sites.sum(site => site.visit_hours),
    driving_hours: territory.sites.sum(site => driving_hours(territory.engineer, site)),
    capacity: territory.engineer.capacity,
  }
}

pub fn Workload.hours(self) -> Int { @visit_hours + @driving_hours }

// The hours as a percentage of the capacity. It's rounded up, so that an overload never shows as
// 100%.
pub fn Workload.load(self) -> Int {
  claim (result > 100) == (@visit_hours + @driving_hours > @capacity)

  (100 * @hours()).ceil_div(@capacity)
}

pub fn Workload.is_overloaded(self) -> Bool { @load() > 100 }

pub fn workloads(division: Division) -> List<Workload> {
  division.territories.map(territory => Workload.of(territory))
}

// The figures by which one division is compared with another.
pub data Summary {
  lowest_load: Int,
  highest_load: Int,
  overloaded: Int,
  driving_hours: Int,
  uncovered: Int,
}

pub fn Summary.of(division: Division) -> Summary {
  all = workloads(division)
  loads = all.map(it => it.load())
  Summary {
    lowest_load: loads.min() else 0,
    highest_load: loads.max() else 0,
    overloaded: all.count(it => it.is_overloaded()),
    driving_hours: all.sum(it => it.driving_hours),
    uncovered: division.uncovered.size,
  }
}
