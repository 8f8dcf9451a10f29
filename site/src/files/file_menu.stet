// Getting a region in and out of the browser, and starting afresh.
import browser
import icons { Icon }
import uploads
import widgets/dialog
import widgets/menus { MenuItem }
import widgets/toasts
import ../plans/shelf
import ../rules/region { Region, Relationship }
import ../rules/sample { sample_region }
import ../workspace
import ./backup { Backup, looks_like_backup, read_backup, write_backup }
import ./csv_export { write_sites }
import ./csv_import { Import }
import ./unreadable { Unreadable }

pub view FileMenu() {
  var is_importing = false

  <menus.Menu class="ghost icon" aria-label="Files" data-tip="Files">
    view label() { <Icon name={icons.folder_open}/> }
    <MenuItem on.click={@is_importing = true}>"Import sites or a backup…"</MenuItem>
    <MenuItem on.click={export_sites()}>"Export sites as CSV"</MenuItem>
    <MenuItem on.click={download_backup()}>"Download a backup"</MenuItem>
    <hr/>
    <MenuItem on.click={start_over(Region.empty())}>"Start with an empty grid"</MenuItem>
    <MenuItem on.click={start_over(sample_region())}>"Start with the sample"</MenuItem>
  </menus.Menu>
  if @is_importing { <ImportDialog on.close={@is_importing = false}/> }
}

fn export_sites() {
  Files.download(File([write_sites(workspace.saved)], "sites.csv"))
}

fn download_backup() {
  Files.download(File([write_backup(workspace.saved, shelf.plans)], "territories.json"))
}

action start_over(region: Region) {
  skip if running

  _ = await replace_region(region)
}

// Undo doesn't outlast a reload, so this asks before it replaces anything that the manager entered.
// Returns false if it didn't get a yes.
fn replace_region(next: Region) -> Bool {
  is_own_work = not [sample_region(), Region.empty(), next].has(workspace.saved)
  if is_own_work
      and not await workspace.confirm(
        "Replace all sites and engineers?",
        "Your saved plans are kept.",
        "Replace",
        is_destructive: true,
      ) {
    return false
  }

  workspace.change_to(next)
  true
}

view ImportDialog(on.close) {
  var problem: Text? = none

  action take_in(files: List<File>) {
    skip if running

    outcome = await import_file(files.first() else return) catch e {
      @problem = e.reason
      return
    }

    toasts.show(outcome, duration: 10s)
    await on.close()
  }

  <dialog.Dialog aria-label="Import" on.close={on.close()}>
    <div class="stack">
      <h2>"Import sites or a backup"</h2>
      <p>
        "A CSV file adds sites, and updates those whose names are known. Its columns are "
        <b>"customer, east, north, machines"</b> " and " <b>"visit_hours"</b>
        ", and it may have "
        <b>"engineer_today"</b>
        " and "
        <b>"years"</b>
        ". Export the sites for an example."
      </p>
      <p>"A backup replaces all sites and engineers, and adds its plans to yours."</p>
      <uploads.DropZone class="empty" on.files={take_in(value)}>
        <uploads.FileButton accept=".csv,.json" multiple={false} on.files={take_in(value)}>
          "Choose a file"
        </uploads.FileButton>
        <small>"or drop one here"</small>
      </uploads.DropZone>
      if @problem is some(reason) {
        <p class="alert danger" role="alert">"Nothing was imported. {reason}"</p>
      }
      <button on.click={on.close()}>"Cancel"</button>
    </div>
  </dialog.Dialog>
}

// Returns a notice that says what was done.
fn import_file(file: File) -> Text {
  text = await Files.read_text(file)
    else fail Unreadable { reason: "Save the file as “CSV UTF-8”, and try again." }
  if looks_like_backup(text) { return await restore(text) }
  pending = Import(workspace.saved, text, workspace.new_id())
  losses = pending.losses()
  if not losses.is_empty()
      and not await workspace.confirm(
        "Import this file?",
        describe_losses(losses),
        "Import",
        is_destructive: true,
      ) {
    return "Nothing was imported."
  }

  merged = pending.accepted()
  added = merged.sites.size - workspace.saved.sites.size
  changed = workspace.saved.sites.count(site => merged.site(site.id) != site)
  workspace.change_to(merged)
  "Added {added.with_noun("site")}, and changed {changed}.{describe_unread(pending.unread_columns)}"
}

fn describe_unread(columns: [Text]) -> Text {
  match columns {
    [] => ""
    [only] => " This column wasn't read: {only}."
    else => " These columns weren't read: {columns.join(", ")}."
  }
}

fn describe_losses(losses: [Relationship]) -> Text {
  (years, pins) = (losses.sum(it => it.years), losses.count(it => it.is_pinned))
  "The file gives {losses.size.with_noun("customer")} a different engineer, which ends "
    + "{years.with_noun("year")} and {pins.with_noun("pin")}."
}

fn restore(text: Str) -> Text {
  Backup { region, plans } = read_backup(text)
  if not await replace_region(region) { return "Nothing was imported." }
  for plan in plans {
    if not shelf.add(plan) {
      return "Restored the sites and engineers, but there wasn't room for every plan."
    }
  }

  "Restored the backup."
}
