// The placements that a change has ended, which the manager has to be told of.
import ./placement { Obstacle, obstacle }
import ./region { Region }

// A notice names this many sites, and counts the rest.
const most_named = 3

data Ending { name: Text, cause: Obstacle }

// One that was released could still be made, so it isn't among them. Nor is a removed site's.
fn endings(before: Region, after: Region) -> List<Ending> {
  before.sites.filter_map(was => {
    engineer_id = try was.placed_with
    site = try after.site(was.id)
    Ending { name: site.name, cause: try obstacle(after.engineers, site, engineer_id) }
  })
}

// This is none if no placement has ended.
pub fn ending_notice(before: Region, after: Region) -> Text? {
  ended = endings(before, after)
  first = try ended.first()
  if ended.size == 1 {
    return "The placement of {first.name} has ended, since {first.cause.reason}."
  }

  names = ended[..min(ended.size, most_named)].map(it => it.name).join(", ")
  rest = if ended.size > most_named { " and {ended.size - most_named} more" } else { "" }
  "{ended.size} placements have ended: {names}{rest}."
}
