// What the two forms have in common.
import text_search
import widgets/combobox { Option }
import ../map/drawing { Crosshair, GridLines, Ground, Sheet }
import ../rules/grid { East, North, Spot }
import ../rules/names { machine_types, tidy_machines }
import ../rules/region { Machine }
import ../workspace

// The browser stops a number that's wrong or left out, but lets a space pass for one.
pub const missing_number = "Fill in every number."

// A form saves all its fields, which would erase such a change.
pub const changed_elsewhere =
  "Another tab has changed this since you opened it. Cancel, and open it again."

pub view MachinesField(label: Str, edit machines: List<Machine>) {
  var search = ""
  live known = machine_types(workspace.saved)
  live suggested = @known.filter(it => text_search.contains(it, @search)).map(option)

  <div class="machines">
    <label for="machines">{label}</label>
    <combobox.MultiSelect
      id="machines"
      allows_custom={true}
      placeholder="Pick or type"
      no_options="Press Enter to add this type"
      chosen={@machines.map(option)}
      options={if @suggested.is_empty() { [] } else { [as_typed(@search)] + @suggested }}
      on.search={@search = value}
      on.change={@machines = tidy_machines(value.map(it => it.value), @known)}
    >
      view row(it) {
        <span class.as-typed={it == as_typed(@search)}>{it.label}</span>
      }
    </combobox.MultiSelect>
  </div>
}

fn option(machine: Machine) -> Option { Option { value: machine, label: machine } }

// A MultiSelect gives Enter to its first option until an arrow key is pressed. So the suggestions
// come after this one, which isn't drawn. Tidying drops its comma, which keeps it apart from every
// type, even one that's already chosen.
fn as_typed(search: Str) -> Option {
  Option { value: "{search},", label: if search.is_blank() { "nothing" } else { search } }
}

pub view SpotField(edit east: East?, edit north: North?) {
  // A click's position is cut to whole pixels, which on this small map can be a kilometer out.
  var pressed: Spot? = none

  fn choose() {
    spot = @pressed.take() else return
    (@east, @north) = (spot.east, spot.north)
  }

  // A finger or a pen may be about to scroll, and then no click follows.
  fn press(event: PointerEvent) {
    @pressed = drawing.spot_at(event)
    if not event.touch and not event.pen { choose() }
  }

  <div class="spot">
    <div class="picker" role="presentation" on.click={choose()}>
      <Sheet
        id="spot-picker"
        role="img"
        aria-label="The grid, to click a spot on"
        on.pointerdown={press(event)}
        on.pointercancel={@pressed = none}
      >
        <Ground engineers={workspace.saved.engineers} weights={workspace.saved.weights}/>
        <GridLines/>
        if @east is some(east) and @north is some(north) {
          <Crosshair spot={Spot { east, north }}/>
        }
      </Sheet>
    </div>
    <label>
      "East, km"
      <input required inputmode="numeric" placeholder="0 to {grid.width}" value={edit @east}/>
    </label>
    <label>
      "North, km"
      <input required inputmode="numeric" placeholder="0 to {grid.height}" value={edit @north}/>
    </label>
  </div>
}

pub view Buttons(problem: Text?, can_remove: Bool, on.remove, on.cancel) {
  if problem is some(message) { <p class="alert danger" role="alert">{message}</p> }
  <footer>
    if can_remove {
      <button type="button" class="ghost danger remove" on.click={on.remove()}>"Remove"</button>
    }
    <button type="button" on.click={on.cancel()}>"Cancel"</button>
    <button class="primary">"Save"</button>
  </footer>
}
