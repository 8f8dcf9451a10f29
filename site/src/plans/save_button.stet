import icons { Icon }
import unicode
import widgets/dialog
import widgets/toasts
import ../rules/plan { Plan }
import ../screens
import ../workspace
import ./shelf

pub view SaveButton() {
  var is_naming = false

  <button on.click={@is_naming = true}><Icon name={icons.bookmark_plus}/>"Save plan"</button>
  if @is_naming {
    <dialog.Dialog aria-label="Save this plan" on.close={@is_naming = false}>
      <NameForm on.close={@is_naming = false}/>
    </dialog.Dialog>
  }
}

view NameForm(on.close) {
  var typed = ""
  var has_failed = false

  fn save() {
    name = if unicode.trim(@typed).is_empty() { shelf.unused_name() } else { unicode.trim(@typed) }
    plan = Plan { id: workspace.new_id(), name, saved_at: Clock.now(), region: workspace.saved }
    @has_failed = not shelf.add(plan)
    if @has_failed { return }
    announce(plan)
    on.close()
  }

  <form on.submit={save()}>
    <h2>"Save this plan"</h2>
    <label>
      "Name" <input autofocus maxlength="60" placeholder={shelf.unused_name()} value={edit @typed}/>
    </label>
    if @has_failed {
      <p class="alert danger" role="alert">
        "The plan couldn't be saved. To make room, download a backup and delete some older plans."
      </p>
    }
    <footer>
      <button type="button" on.click={on.close()}>"Cancel"</button>
      <button class="primary">"Save"</button>
    </footer>
  </form>
}

action announce(plan: Plan) {
  restart if running

  if await toasts.show_with_button("Saved “{plan.name}”.", "View", kind: :success) {
    shelf.open(plan.id)
    screens.show(:plans)
  }
}
