// The plans that have been saved in this browser, from the oldest to the newest.
import storage
import ../lasting
import ../rules/plan { Plan }
import ../rules/region { Id }
import ../workspace

var area = lasting.area_for("plans")
live store = storage.slot("plans", List<Plan>(), area: @area)

var opened_id: Id? = none

pub live plans = @store.value
pub live is_unreadable = @store.is_unreadable
pub live opened: Plan? = @plans.first_where(plan => plan.id == @opened_id) else @plans.last()

pub fn open(id: Id) { @opened_id = id }

// Returns false if the browser had no room for it.
pub fn add(offered: Plan) -> Bool {
  if @plans.any(it => it.is_copy_of(offered)) { return true }

  // In a backup that's been edited, two different plans may have one id.
  is_id_taken = @plans.any(it => it.id == offered.id)
  plan = Plan { ..offered, id: if is_id_taken { workspace.new_id() } else { offered.id } }
  @store.change(plans => plans.push(plan))
  if @store.has_failed {
    // The slot would go on showing it until the page was closed, as if it had been saved.
    take_off(plan.id)
    return false
  }

  open(plan.id)
  true
}

// app.stet claims that this is only called once the manager has confirmed it.
pub fn remove(id: Id) { take_off(id) }

fn take_off(id: Id) { @store.change(plans => plans.retain(plan => plan.id != id)) }

pub fn unused_name() -> Text {
  var number = @plans.size + 1
  while @plans.any(plan => plan.name == "Plan {number}") { number += 1 }
  "Plan {number}"
}
