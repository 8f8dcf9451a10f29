// One saved plan in full, laid out to be printed too.
import browser
import icons { Icon }
import locale
import widgets/dialog
import widgets/toasts
import ../files/csv_export { write_reassignments }
import ../map/picture { Picture }
import ../rules/division { planned }
import ../rules/plan { Plan }
import ../screens
import ../views/figures { Figures }
import ../views/reassignment_table { ReassignmentTable, UncoveredList }
import ../views/workload_table { WorkloadTable }
import ../workspace
import ./shelf

pub view Report(plan: Plan) {
  weights = plan.region.weights

  <article class="report">
    <header>
      <hgroup>
        <h2>{plan.name}</h2>
        <p>
          "{locale.date_time(plan.saved_at)} · distance {weights.distance} a minute · familiarity {weights.familiarity} a year"
        </p>
      </hgroup>
      <Buttons plan={plan}/>
    </header>
    if plan.is_outdated(workspace.saved) {
      <p class="alert warning">
        "Sites or engineers have changed since. This shows them as they were."
      </p>
    }
    <div class="summary">
      <div class="frame"><Picture region={plan.region} label="Map of {plan.name}"/></div>
      <Figures region={plan.region}/>
    </div>
    <UncoveredList sites={planned(plan.region).uncovered}/>
    <h3>"Workloads and driving"</h3>
    <WorkloadTable region={plan.region}/>
    <h3>"Customers who would change hands"</h3>
    <ReassignmentTable region={plan.region}/>
  </article>
}

view Buttons(plan: Plan) {
  fn load() {
    next = plan.applied_to(workspace.saved)
    left_out = plan.region.placed_count() - next.placed_count()
    if left_out > 0 {
      toasts.show("{left_out} of the plan's placements can no longer be made.", kind: :warning)
    }

    screens.show(:map)
    workspace.glide_to(next)
  }

  fn download() {
    Files.download(File([write_reassignments(plan.region)], "{plan.name}.csv"))
  }

  <div class="row buttons">
    <button class="primary" on.click={load()}>"Use this plan"</button>
    <button class="ghost" on.click={download()}>
      <Icon name={icons.download}/>"Handovers as CSV"
    </button>
    <button class="ghost" on.click={Window.print()}><Icon name={icons.printer}/>"Print"</button>
    <button class="ghost danger" on.click={delete(plan)}>"Delete"</button>
  </div>
}

action delete(plan: Plan) {
  skip if running

  if await dialog.confirm(
    "Delete “{plan.name}”?",
    detail: "This can't be undone.",
    accept: "Delete plan",
    is_destructive: true,
  ) {
    shelf.remove(plan.id)
  }
}
