// The pulls at which sites would join or leave one engineer, while everything else stays as it is.
import ./reassignments { planned_engineer }
import ./region { Engineer, Pull, Region, Site, max_pull }

pub data TippingPoint { site: Site, pull: Pull }

// Each list begins with the site that's nearest to tipping. Those that no pull would move are left
// out.
pub data Border { joining: List<TippingPoint> = [], leaving: List<TippingPoint> = [] }

pub fn border_of(region: Region, engineer: Engineer) -> Border {
  // This is copied for each pull that's tried, so it leaves the sites out.
  team = region.without_sites()
  var border = Border {}
  for site in region.sites {
    needed = least_winning_pull(team, engineer, site) else continue
    if needed > engineer.pull {
      border.joining.push(TippingPoint { site: copy site, pull: needed })
    } else if Pull.of(needed - 1) is some(losing) {
      border.leaving.push(TippingPoint { site: copy site, pull: losing })
    }
  }

  border.joining.sort_by(point => point.pull)
  border.leaving.sort_by(point => -point.pull)
  border
}

// A binary search will do, since raising a pull never loses a site.
fn least_winning_pull(region: Region, engineer: Engineer, site: Site) -> Pull? {
  losing_count = (2 * max_pull + 1).partition_point(step => {
    planned_engineer(region.with_pull(engineer.id, step - max_pull), site)?.id != engineer.id
  })

  Pull.of(losing_count - max_pull)
}
