// The first screen, where the map and the sliders are side by side.
import icons { Icon }
import widgets/toasts
import ../map/legend { Legend }
import ../map/territory_map { TerritoryMap }
import ../plans/save_button { SaveButton }
import ../rules/balancing { balanced }
import ../rules/division { planned }
import ../rules/reassignments { carried_out, has_changes_to_carry_out }
import ../rules/relief { relieve }
import ../rules/workload { Summary }
import ../workspace
import ./figures { Figures, load_range }
import ./reassignment_table { ReassignmentTable, UncoveredList }
import ./inspector { Inspector }
import ./sliders { Pulls, WeightSliders }

pub view Board() {
  <div class="board">
    <aside aria-label="Sliders">
      <Actions/>
      <Pulls/>
      <WeightSliders/>
    </aside>
    <div class="overview">
      <Figures region={workspace.current}/>
      <div class="stage">
        <div class="frame"><TerritoryMap/></div>
        <Inspector/>
      </div>
      <Legend/>
    </div>
    <section class="consequences">
      <UncoveredList sites={workspace.planned_division.uncovered}/>
      <header class="row">
        <h2>"Customers who would change hands"</h2>
        <button
          class="end"
          disabled={not has_changes_to_carry_out(workspace.saved)}
          on.click={carry_out()}
        >
          "Carry out this plan"
        </button>
      </header>
      <ReassignmentTable region={workspace.current}/>
    </section>
  </div>
}

view Actions() {
  <div class="actions">
    <button class="primary" disabled={workspace.saved.engineers.size < 2} on.click={balance()}>
      <Icon name={icons.scale}/>"Balance"
    </button>
    <button disabled={workspace.saved.engineers.size < 2} on.click={relieve_overloads()}>
      <Icon name={icons.hand_helping}/>"Relieve"
    </button>
    <SaveButton/>
    <button
      class="ghost"
      disabled={workspace.saved.pulls().all(pull => pull == 0)}
      on.click={reset_pulls()}
    >
      "Reset pulls"
    </button>
    <Placements/>
  </div>
}

view Placements() {
  count = workspace.saved.placed_count()

  <div class="placements">
    <span>"{count.with_noun("site")} placed"</span>
    <button
      class="ghost"
      disabled={count == 0}
      on.click={workspace.change_to(workspace.saved.without_placements())}
    >
      "Release all"
    </button>
  </div>
}

fn balance() {
  next = balanced(workspace.saved)
  if next == workspace.saved {
    return toasts.show("No better pulls were found with these weights.")
  }

  workspace.glide_to(next)
  toasts.show("Workloads are now {load_range(Summary.of(planned(next)))}.")
}

fn relieve_overloads() {
  relief = relieve(workspace.saved)
  workspace.change_to(relief.region)
  overloaded = Summary.of(planned(relief.region)).overloaded
  outcome = if overloaded == 0 {
    "Nobody is overloaded."
  } else {
    "{overloaded.with_noun("engineer is", "engineers are")} still overloaded."
  }

  toasts.show("Moved {relief.moved.with_noun("site")}, and held {relief.held}. {outcome}")
}

fn reset_pulls() {
  workspace.glide_to(workspace.saved.with_pulls(workspace.saved.pulls().map(_ => 0)))
}

action carry_out() {
  skip if running

  detail =
    "It becomes how things are today. Customers who get a new engineer start again from no years. "
      + "Uncovered ones keep their history."
  if await workspace.confirm("Carry out this plan?", detail, "Carry it out") {
    workspace.change_to(carried_out(workspace.saved))
  }
}
