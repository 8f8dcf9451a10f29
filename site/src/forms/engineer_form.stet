import unicode
import widgets/toasts
import ../rules/grid { East, North, Spot }
import ../rules/region { Engineer, Id, Machine, Site, YearlyHours }
import ../views/people { rarest_color }
import ../workspace
import ./buttons { Buttons }
import ./machines_field { MachinesField }
import ./spot_field { SpotField }
import ./submission { Entry, Submission }

const usual_capacity = 1500

// The form doesn't show the pull, and saves whichever is the latest.
fn without_pull(engineer: read Engineer?) -> Engineer? {
  engineer.map(it => Engineer { ..it, pull: 0 })
}

fn describe_loss(customers: [Site]) -> Text {
  years = customers.sum(site => site.relationship?.years else 0)
  pinned = customers.count(site => site.relationship?.is_pinned == true)
  pins = if pinned > 0 { ", and {pinned} pinned" } else { "" }
  "This erases the history of {customers.size.with_noun("customer")}: "
    + "{years.with_noun("year")} in all{pins}."
}

// `engineer` is none while one is being added.
pub view EngineerForm(
  id: Id,
  engineer: read Engineer?,
  spot: Spot?,
  problem: Text?,
  on.save: Submission,
  on.close,
) {
  var name: Text = engineer?.name else ""
  var training: List<Machine> = engineer?.training else []
  var capacity: YearlyHours? = engineer?.capacity else usual_capacity
  var east: East? = engineer?.home.east else spot?.east
  var north: North? = engineer?.home.north else spot?.north
  var as_opened = without_pull(engineer)

  // This is none if a number is missing.
  fn entered() -> Engineer? {
    Engineer {
      id,
      name: unicode.trim(@name),
      home: Spot { east: try @east, north: try @north },
      training: @training,
      capacity: try @capacity,
      color: engineer?.color else rarest_color(workspace.saved.engineers),
      pull: engineer?.pull else 0,
    }
  }

  fn submit() {
    on.save(Submission {
      subject: :engineer(id),
      name: @name,
      is_changed_elsewhere: without_pull(engineer) != @as_opened,
      entry: entered().map(it => Entry.engineer(it)),
    })
  }

  action remove() {
    skip if running

    saved_name: Text = engineer?.name else return
    var region = copy workspace.saved
    customers = region.sites.filter(site => site.is_customer_of(id))
    if not customers.is_empty()
        and not await workspace.confirm(
          "Remove {saved_name}?",
          describe_loss(customers),
          "Remove engineer",
          is_destructive: true,
        ) {
      return
    }

    toasts.show("Removed {saved_name}. Undo brings them back.")
    region.remove_engineer(id)
    workspace.change_to(region)
    await on.close()
  }

  <form on.submit={submit()}>
    <h2 id="editor-title">
      if engineer is none { "New engineer" } else { "Edit engineer" }
    </h2>
    <div class="pair">
      <label>"Name" <input autofocus maxlength="60" value={edit @name}/></label>
      <label>"Hours a year" <input required inputmode="numeric" value={edit @capacity}/></label>
    </div>
    <MachinesField label="Trained on" machines={edit @training}/>
    <SpotField east={edit @east} north={edit @north}/>
    <small class="muted">
      "The spot is their home. Their hours are for visits and driving together."
    </small>
    <Buttons
      problem={problem}
      can_remove={engineer is not none}
      on.remove={remove()}
      on.cancel={on.close()}
    />
  </form>
}
