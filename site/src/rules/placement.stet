// When a site may be placed with an engineer by hand, which gives it to them whatever the sliders
// say.
import ./bidding { is_trained }
import ./region { Engineer, Id, Site }

// The reason ends a sentence about the site.
pub table Obstacle | reason: Str {
  unknown_engineer | "the chosen engineer isn't in the team"
  untrained        | "the chosen engineer isn't trained for it"
  pinned           | "it's pinned"
}

// A pin has effect while the engineer on the site's record is trained for it.
pub fn has_pin_in_effect(engineers: [Engineer], site: Site) -> Bool {
  site.relationship?.is_pinned == true
    and engineers.any(it => site.is_customer_of(it.id) and is_trained(it, site))
}

pub fn is_pin_ignored(engineers: [Engineer], site: Site) -> Bool {
  site.relationship?.is_pinned == true and not has_pin_in_effect(engineers, site)
}

pub spec fn may_place(engineers: [Engineer], site: Site, engineer_id: Id) -> Bool {
  (any engineer in engineers { engineer.id == engineer_id and is_trained(engineer, site) })
    and not has_pin_in_effect(engineers, site)
}

pub fn obstacle(engineers: [Engineer], site: Site, engineer_id: Id) -> Obstacle? {
  claim (result is none) == may_place(engineers, site, engineer_id)

  if not engineers.any(it => it.id == engineer_id) { return :unknown_engineer }
  if not engineers.any(it => it.id == engineer_id and is_trained(it, site)) { return :untrained }
  if has_pin_in_effect(engineers, site) { return :pinned }
  none
}

// The site with the placement that's wanted if that can be made, and otherwise with none.
pub fn placed_or_released(engineers: [Engineer], site: Site, wanted: Id?) -> Site {
  claim result == Site { ..site, placed_with: result.placed_with }
  claim result.placed_with
    == if wanted is some(id) and may_place(engineers, site, id) { wanted } else { none }

  is_possible = wanted is some(id) and obstacle(engineers, site, id) is none
  Site { ..copy site, placed_with: if is_possible { wanted } else { none } }
}

// Ends the site's placement if it could no longer be made.
pub fn rechecked(engineers: [Engineer], site: Site) -> Site {
  placed_or_released(engineers, site, site.placed_with)
}
