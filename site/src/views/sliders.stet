// The panel beside the map, with a pull for each engineer and the two weights.
import ../rules/division { Territory }
import ../rules/region { Weights, max_pull }
import ../rules/workload { Workload }
import ../selection
import ../workspace
import ./load_bar { LoadBar, LoadKey }
import ./numbers { hours, signed }
import ./people { Label, Person, tint }

pub view Pulls() {
  <section aria-label="Pulls">
    <header><h2>"Workload and pull"</h2><LoadKey/></header>
    if workspace.planned_division.territories.is_empty() {
      <p class="empty">"Add an engineer, and their territory appears on the grid."</p>
    } else {
      <small>"Raise someone's pull to draw in border customers."</small>
    }
    <ul>
      for territory in workspace.planned_division.territories key territory.engineer.id {
        <PullRow territory={territory}/>
      }
    </ul>
  </section>
}

view PullRow(territory: Territory) {
  engineer = territory.engineer
  work = Workload.of(territory)

  <li
    class="pull-row tint-{tint(engineer)}"
    class.picked={selection.subject == :engineer(engineer.id)}
  >
    <div class="heading">
      <button
        class="plain name"
        aria-label="About {engineer.name}"
        on.click={selection.pick(:engineer(engineer.id))}
      >
        <Person label={Label.of(engineer)}/>
      </button>
      <small>"{work.site_count.with_noun("site")} · {hours(work.hours())}"</small>
      <strong class="load" class.alarm={work.is_overloaded()}>"{work.load()}%"</strong>
    </div>
    <LoadBar work={work}/>
    <Slider label="Pull" reading={signed(engineer.pull)}>
      <input
        type="range"
        aria-label="Pull of {engineer.name}"
        min={-max_pull}
        max={max_pull}
        value={engineer.pull}
        on.input={workspace.set_pull(engineer.id, value)}
      />
    </Slider>
  </li>
}

pub view WeightSliders() {
  weights = workspace.current.weights

  <section class="weights" aria-label="Weights">
    <h2>"What else counts"</h2>
    <Slider label="Distance" reading="{weights.distance} a minute">
      <input
        type="range"
        aria-label="Weight of distance"
        min="0"
        max="3"
        step="0.1"
        value={weights.distance}
        on.input={workspace.set_weights(Weights { ..weights, distance: value })}
      />
    </Slider>
    <Slider label="Familiarity" reading="{weights.familiarity} a year">
      <input
        type="range"
        aria-label="Weight of familiarity"
        min="0"
        max="6"
        step="0.1"
        value={weights.familiarity}
        on.input={workspace.set_weights(Weights { ..weights, familiarity: value })}
      />
    </Slider>
    <small>
      "A site goes to the trained engineer with the most points: their pull, plus the years with that customer, less the drive."
    </small>
  </section>
}

// A slider that's let go where it began sends no change, so this listens for the pointer too.
// A key that's held sends one at every repeat.
view Slider(label: Str, reading: Str, children: view()) {
  var is_key_down = false

  fn let_go() {
    @is_key_down = false
    workspace.end_gesture()
  }

  <div
    class="slider"
    on.keydown={@is_key_down = true}
    on.change={if not @is_key_down { let_go() }}
    on.keyup={let_go()}
    on.pointerup={let_go()}
    on.focusout={let_go()}
  >
    <span>{label}</span>
    children()
    <span class="reading">{reading}</span>
  </div>
}
