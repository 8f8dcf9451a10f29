// A customer's history is their years with today's engineer, and their pin. It ends when they get
// another engineer.
import ./region { Region }

// Every customer who has years or a pin still has the same engineer afterward.
pub spec fn ends_no_history(before: Region, after: Region) -> Bool {
  every site in before.sites {
    if site.relationship is some(had) and (had.years > 0 or had.is_pinned) {
      any kept in after.sites { kept.id == site.id and kept.is_customer_of(had.engineer_id) }
    }
  }
}
