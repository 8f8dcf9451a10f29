// The frame round every screen.
import icons { Icon }
import widgets/dialog
import widgets/shortcuts { Command }
import widgets/tabs
import widgets/toasts
import widgets/tooltips
import ./files/csv_import { Import }
import ./files/file_menu { FileMenu }
import ./forms/editor { Editor }
import ./map/moving
import ./plans/gallery { Gallery }
import ./plans/shelf
import ./rules/reassignments { carried_out }
import ./rules/region { Region }
import ./screens { Screen }
import ./selection
import ./views/board { Board }
import ./views/help { HelpButton }
import ./views/people { Person }
import ./views/site_table { SiteTable }
import ./views/workload_table { WorkloadTable }
import ./workspace

// A saved plan is deleted, or the customers' history rewritten by a plan, only after a yes.
claim before shelf.remove(_) { dialog.confirm returned true }

claim before carried_out(_) {
  dialog.confirm returned true and workspace.confirm returned true
}

// Nor is an engineer removed without a yes, if any site has them on record.
claim before Region.remove_engineer(region, id) {
  (dialog.confirm returned true and workspace.confirm returned true)
    or every site in region.sites { site.relationship?.engineer_id != id }
}

// Nor is a CSV file taken in without a yes, if that would end a customer's years or pin.
claim before Import.accepted(pending) {
  (dialog.confirm returned true and workspace.confirm returned true) or pending.keeps_all_history()
}

type Step = undo | redo | cancel

// As a const, this would stop the claims above, since the prover can't tell that its keys are
// valid.
live commands = [
  Command { id: Step.undo, label: "Undo", keys: "mod+z" },
  Command { id: Step.redo, label: "Redo", keys: "mod+shift+z" },
  Command { id: Step.cancel, label: "Call off a drag, or close the details", keys: "escape" },
]

view Page() {
  var listener = shortcuts.Listener()

  fn press(key: KeyEvent) {
    step = @listener.press(key, @commands) else return
    if moving.is_dragging { return moving.cancel() }
    match step {
      :undo => workspace.step_back()
      :redo => workspace.step_forward()
      :cancel => selection.clear()
    }
  }

  <div class="shell" on.keydown={press(event)}>
    <header>
      <h1 class="brand"><Icon name={icons.land_plot}/>"Territory Balancer"</h1>
      <tabs.Tabs
        id="screens"
        class="screens"
        aria-label="Screens"
        items={Screen.all}
        selected={screens.showing}
        on.select={screens.show(value)}
      >
        view label(screen) { {screen.title} }
      </tabs.Tabs>
      <div class="row end">
        <AddButtons/>
        <UndoButtons/>
        <FileMenu/>
        <HelpButton><shortcuts.Sheet commands={@commands}/></HelpButton>
      </div>
    </header>
    <main>
      if workspace.is_unreadable or shelf.is_unreadable {
        <p class="alert warning unreadable" role="alert">
          "Some of what this browser had saved can't be read. If you have a backup, import it from the Files menu."
        </p>
      }
      <tabs.Panel id="screens" class="screen">
        match screens.showing {
          :map => <Board/>
          :sites => <div class="document"><SiteTable region={workspace.saved}/></div>
          :engineers => <div class="document"><Engineers/></div>
          :plans => <div class="document"><Gallery/></div>
        }
      </tabs.Panel>
    </main>
    <Editor/>
    <dialog.ConfirmDialog/>
    <toasts.ToastList/>
    <tooltips.Tooltips/>
  </div>
}

view Engineers() {
  <WorkloadTable region={workspace.saved}>
    view name(id, label) {
      <button class="link" aria-label="Edit {label.name}" on.click={editor.change(:engineer(id))}>
        <Person label={label}/>
      </button>
    }
  </WorkloadTable>
}

view AddButtons() {
  <button aria-label="Add site" on.click={editor.add_site()}>
    <Icon name={icons.factory}/><span class="wide-only">"Add site"</span>
  </button>
  <button aria-label="Add engineer" on.click={editor.add_engineer()}>
    <Icon name={icons.user_plus}/><span class="wide-only">"Add engineer"</span>
  </button>
}

view UndoButtons() {
  <button
    class="ghost icon"
    aria-label="Undo"
    data-tip="Undo"
    disabled={not workspace.can_undo}
    on.click={workspace.step_back()}
  >
    <Icon name={icons.undo_2}/>
  </button>
  <button
    class="ghost icon"
    aria-label="Redo"
    data-tip="Redo"
    disabled={not workspace.can_redo}
    on.click={workspace.step_forward()}
  >
    <Icon name={icons.redo_2}/>
  </button>
}
