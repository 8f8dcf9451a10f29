import ./fixtures { anna, bernd, border, loyal, near, small_region }
import ./region { Engineer, Relationship, Site, Weights }

fn saved_plan() -> Plan {
  region = small_region().with_pulls([-4, 9]).with_weights(Weights { distance: 0.5 })
  Plan { id: 1, name: "Spring", saved_at: Moment.epoch(), region }
}

test "a plan brings back its pulls and weights" {
  expect saved_plan().applied_to(small_region()) == saved_plan().region
  expect not saved_plan().is_outdated(small_region())
}

test "pulls go to the same people after the team has changed" {
  var later = small_region()
  later.remove_engineer(anna.id)
  later.put_engineer(Engineer { ..bernd, id: 3, name: "Clara Conrad", pull: 50 })
  expect saved_plan().applied_to(later).pulls() == [9, 0]
  expect saved_plan().is_outdated(later)
}

test "a plan's placements follow their sites, unless those have been removed or pinned since" {
  area = small_region().with_placements([bernd.id, bernd.id, bernd.id, none, none, none])
  plan = Plan { ..saved_plan(), region: area }
  pin = Relationship { engineer_id: anna.id, years: 25, is_pinned: true }
  var later = small_region()
  later.remove_site(near.id)
  later.put_site(Site { ..loyal, relationship: pin })
  expect plan.applied_to(later) == later.with_placement(border.id, bernd.id)
  expect plan.is_outdated(later) and not plan.is_outdated(small_region())
}
