// A customer's history is their years with today's engineer, and their pin. It ends when they get
// another engineer.
import ./region { Region, Relationship }

// Every customer who has years or a pin still has the same engineer afterward.
pub spec fn ends_no_history(before: Region, after: Region) -> Bool {
  every site in before.sites {
    if site.relationship is some(had) and (had.years > 0 or had.is_pinned) {
      any kept in after.sites { kept.id == site.id and kept.is_customer_of(had.engineer_id) }
    }
  }
}

// One for each customer whose history the change would end.
pub fn ended_histories(before: Region, after: Region) -> List<Relationship> {
  claim result.is_empty() == ends_no_history(before, after)

  before.sites.filter_map(site => {
    had = try site.relationship
    if had.years == 0 and not had.is_pinned { return none }
    is_kept = after.sites.any(it => it.id == site.id and it.is_customer_of(had.engineer_id))
    if is_kept { none } else { had }
  })
}
