// The region that's being worked on, which is saved in the browser at every change.
import storage
import extra/undo
import widgets/dialog
import widgets/toasts
import ./lasting
import ./rules/division
import ./rules/endings { ending_notice }
import ./rules/names
import ./rules/region { Id, Pull, Region, Weights, nearest_pull }
import ./rules/sample { sample_region }

const glide_milliseconds = 900.0

type Gesture = pull(Id) | weights | nudge

var undo_steps = undo.History<Region>.new(max_steps: 200)

// One drag of a slider, or one held key, makes many changes, and they're undone together.
var gesture: Gesture? = none

var area = lasting.area_for("region")

// After another tab has saved, an Undo here would erase its work.
live store =
  storage.slot("region", sample_region(), area: @area, on.outside_change: forget_undo_steps())

// What's shown in place of the saved region while something is moving.
var preview: Region? = none

pub live saved = @store.value
pub live current = @preview else @saved
pub live planned_division = division.planned(@current)
pub live short_names = names.short_names(@current)
pub live is_unreadable = @store.is_unreadable
pub live can_undo = @undo_steps.can_undo()
pub live can_redo = @undo_steps.can_redo()

fn forget_undo_steps() {
  @undo_steps.clear()
  settle()
}

// Ends whatever is in motion, so that the saved region is what's shown.
pub fn settle() {
  glide.stop()
  (@preview, @gesture) = (none, none)
}

pub fn show_preview(shown: Region) {
  settle()
  @preview = shown
}

// Makes a change that's one step to undo.
pub fn change_to(next: Region) {
  if next != @saved { @undo_steps.record(@saved) }
  announce_endings(next)
  save(next)
}

fn announce_endings(next: Region) {
  toasts.show(ending_notice(@saved, next) else return, kind: :warning, duration: 10s)
}

// A change that fails saves nothing.
pub fn change<E>(make_change: fn(edit Region) fails E) fails E {
  var next = copy @saved
  make_change(edit next)
  change_to(next)
}

// Asks before a sweeping change. A yes only counts for the region that it was asked about.
pub fn confirm(question: Str, detail: Str, accept: Str, is_destructive: Bool = false) -> Bool {
  asked_about = copy @saved
  is_yes =
    await dialog.confirm(question, detail: detail, accept: accept, is_destructive: is_destructive)
  if is_yes and @saved != asked_about {
    toasts.show("Nothing was done, since another tab has made a change meanwhile.")
    return false
  }

  is_yes
}

// Ids are random, so that one in a saved plan never comes to mean someone else, as it could after
// an Undo or a fresh start if they were counted.
pub fn new_id() -> Id { Random.below(1 << 48) }

// The change is saved at once, and then the borders are seen to move to where it puts them.
pub fn glide_to(next: Region) {
  start = @current.pulls()
  change_to(next)
  if not Window.matches_media("(prefers-reduced-motion: reduce)") { glide(start) }
}

action glide(start: List<Pull>) {
  restart if running

  @preview = @saved.with_pulls(start)
  began = await Window.next_frame()
  loop {
    progress = (await Window.next_frame() - began) / glide_milliseconds
    if progress >= 1.0 { break }
    eased = progress * progress * (3.0 - 2.0 * progress)
    @preview = @saved.with_pulls(pulls_between(start, @saved.pulls(), eased))
  }

  @preview = none
}

fn pulls_between(start: [Pull], end: [Pull], share: F64) -> List<Pull> {
  List.filled_by(start.size, i => nearest_pull(F64(start[i]) + share * F64(end[i] - start[i])))
}

pub fn set_pull(id: Id, pull: Pull) { change_during(:pull(id), @saved.with_pull(id, pull)) }

pub fn set_weights(weights: Weights) { change_during(:weights, @saved.with_weights(weights)) }

pub fn nudge_to(next: Region) { change_during(:nudge, next) }

fn change_during(ongoing: Gesture, next: Region) {
  if @gesture != ongoing { @undo_steps.record(@saved) }
  save(next)
  @gesture = ongoing
}

pub fn end_gesture() { @gesture = none }

pub fn step_back() {
  var restored = copy @saved
  if @undo_steps.undo(edit restored) { save(restored) }
}

pub fn step_forward() {
  var restored = copy @saved
  if not @undo_steps.redo(edit restored) { return }
  announce_endings(restored)
  save(restored)
}

fn save(next: Region) {
  settle()

  // A slot whose save has failed stops following other tabs, so `set` could erase their work.
  @store.change(stored => stored = next)
}
