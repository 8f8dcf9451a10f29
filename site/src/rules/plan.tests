import ./fixtures { anna, bernd, small_region }
import ./region { Engineer, Weights }

fn saved_plan() -> Plan {
  region = small_region().with_pulls([-4, 9]).with_weights(Weights { distance: 0.5 })
  Plan { id: 1, name: "Spring", saved_at: Moment.epoch(), region }
}

test "a plan brings back its pulls and weights" {
  expect saved_plan().applied_to(small_region()) == saved_plan().region
  expect not saved_plan().is_outdated(small_region())
}

test "pulls go to the same people after the team has changed" {
  var later = small_region()
  later.remove_engineer(anna.id)
  later.put_engineer(Engineer { ..bernd, id: 3, name: "Clara Conrad", pull: 50 })
  expect saved_plan().applied_to(later).pulls() == [9, 0]
  expect saved_plan().is_outdated(later)
}
