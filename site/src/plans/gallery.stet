// The saved plans side by side, with the report of the one that's open.
import ../map/picture { Picture }
import ../rules/division { planned }
import ../rules/reassignments { reassignments }
import ../rules/plan { Plan }
import ../rules/workload { Summary }
import ../screens
import ../views/figures { load_range }
import ../views/numbers { hours }
import ./report { Report }
import ./shelf

pub view Gallery() {
  if shelf.opened is some(opened) {
    <ul class="gallery">
      for plan in shelf.plans {
        <li><PlanCard plan={plan} is_open={plan.id == opened.id}/></li>
      }
    </ul>
    <Report key={opened.id} plan={opened}/>
  } else {
    <div class="empty">
      <h2>"No saved plans yet"</h2>
      <p>
        "Move the sliders or press Balance, and then save the plan. Save a few, and you can compare them here."
      </p>
      <button on.click={screens.show(:map)}>"Go to the map"</button>
    </div>
  }
}

view PlanCard(plan: Plan, is_open: Bool) {
  live summary = Summary.of(planned(plan.region))

  <button
    class="plain plan-card"
    aria-label="Open {plan.name}"
    aria-pressed={is_open}
    on.click={shelf.open(plan.id)}
  >
    <Picture region={plan.region} label="Small map of {plan.name}"/>
    <strong>{plan.name}</strong>
    <span>"Workloads" <b class.alarm={@summary.overloaded > 0}>{load_range(@summary)}</b></span>
    <span>"Driving" <b>{hours(@summary.driving_hours)}</b></span>
    <span>"Changing hands" <b>"{reassignments(plan.region).size}"</b></span>
  </button>
}
