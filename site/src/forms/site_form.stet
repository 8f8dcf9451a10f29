import unicode
import widgets/toasts
import ../rules/bidding { missing_training }
import ../rules/grid { East, North, Spot }
import ../rules/names { machine_types, tidy_machines }
import ../rules/region { Id, Machine, Relationship, Site, YearlyHours, Years }
import ../workspace
import ./buttons { Buttons }
import ./machines_field { MachinesField }
import ./spot_field { SpotField }
import ./submission { Entry, Submission }

// The form doesn't show the placement, and saves whichever is the latest.
fn without_placement(site: read Site?) -> Site? { site.map(it => Site { ..it, placed_with: none }) }

// `site` is none while one is being added.
pub view SiteForm(
  id: Id,
  site: read Site?,
  spot: Spot?,
  problem: Text?,
  on.save: Submission,
  on.close,
) {
  var name: Text = site?.name else ""
  var machines: List<Machine> = site?.machines else []
  var hours: YearlyHours? = site?.visit_hours
  var east: East? = site?.spot.east else spot?.east
  var north: North? = site?.spot.north else spot?.north
  var engineer_id: Id? = site?.relationship?.engineer_id
  var years: Years? = site?.relationship?.years else 0
  var is_pinned = site?.relationship?.is_pinned else false
  var as_opened = without_placement(site)

  // The years and the pin belong to the engineer that the form opened with.
  fn reset_history() {
    (@years, @is_pinned) = match @as_opened?.relationship {
      some(it) if it.engineer_id == @engineer_id => (it.years, it.is_pinned)
      else => (0, false)
    }
  }

  // This is none if a number is missing.
  fn entered() -> Site? {
    relationship: Relationship? = match @engineer_id {
      some(engineer_id) => Relationship { engineer_id, years: try @years, is_pinned: @is_pinned }
      none => none
    }

    Site {
      id,
      name: unicode.trim(@name),
      spot: Spot { east: try @east, north: try @north },
      machines: @machines,
      visit_hours: try @hours,
      relationship,
      placed_with: site?.placed_with,
    }
  }

  fn submit() {
    on.save(Submission {
      subject: :site(id),
      name: @name,
      is_changed_elsewhere: without_placement(site) != @as_opened,
      lacks_machines: @machines.is_empty(),
      entry: entered().map(it => Entry.site(it)),
    })
  }

  fn remove() {
    toasts.show("Removed {site?.name else return}. Undo brings it back.")
    workspace.change(region => region.remove_site(id))
    on.close()
  }

  <form on.submit={submit()}>
    <h2 id="editor-title">
      if site is none { "New site" } else { "Edit site" }
    </h2>
    <div class="pair">
      <label>"Name" <input autofocus maxlength="60" value={edit @name}/></label>
      <label>"Visit hours a year" <input required inputmode="numeric" value={edit @hours}/></label>
    </div>
    <MachinesField label="Machine types" machines={edit @machines}/>
    <SpotField east={edit @east} north={edit @north}/>
    <div class="pair">
      <label>
        "Engineer today"
        <select value={edit @engineer_id} on.change={reset_history()}>
          <option value="">"Nobody yet"</option>
          for engineer in workspace.saved.engineers {
            <option value={engineer.id}>{engineer.name}</option>
          }
        </select>
      </label>
      if @engineer_id is not none {
        <label>"Years with them" <input required inputmode="numeric" value={edit @years}/></label>
      }
    </div>
    if @engineer_id is not none {
      <label>
        <input type="checkbox" checked={edit @is_pinned}/>"Pin it to them, whatever the sliders say"
      </label>
    }
    if @engineer_id is some(chosen) {
      <TrainingWarning engineer_id={chosen} machines={@machines}/>
    }
    <Buttons
      problem={problem}
      can_remove={site is not none}
      on.remove={remove()}
      on.cancel={on.close()}
    />
  </form>
}

view TrainingWarning(engineer_id: Id, machines: [Machine]) {
  engineer = workspace.saved.engineer(engineer_id) else return
  as_saved = tidy_machines(machines, machine_types(workspace.saved))
  missing = missing_training(engineer, as_saved)

  if missing.is_empty() { return }
  <p class="alert warning" role="status">
    "{engineer.name} isn't trained on {missing.join(", ")}, so no plan can leave the site with them."
  </p>
}
