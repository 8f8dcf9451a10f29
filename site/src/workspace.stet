// The region that's being worked on, which is saved in the browser at every change.
import storage
import extra/undo
import ./rules/division
import ./rules/region { Id, Pull, Region, Weights }
import ./rules/sample { sample_region }

type Slider = pull(Id) | weights

var history = undo.History<Region>.new(max_steps: 200)

// One drag of a slider makes many changes, and they're undone together.
var held_slider: Slider? = none

// After another tab has saved, an Undo here would erase its work.
live store = storage.slot("region", sample_region(), on.outside_change: forget_history())

pub live current = @store.value
pub live plan = division.planned(@current)
pub live today = division.today(@current)
pub live can_undo = @history.can_undo()
pub live can_redo = @history.can_redo()

fn forget_history() {
  @history.clear()
  @held_slider = none
}

pub fn set_pull(id: Id, pull: Pull) { slide(:pull(id), @current.with_pull(id, pull)) }

pub fn set_weights(weights: Weights) { slide(:weights, @current.with_weights(weights)) }

fn slide(slider: Slider, next: Region) {
  if @held_slider != slider { @history.record(@store.value) }
  @held_slider = slider
  @store.set(next)
}

pub fn release_slider() { @held_slider = none }

pub fn step_back() {
  var restored = copy @store.value
  if @history.undo(edit restored) { save(restored) }
}

pub fn step_forward() {
  var restored = copy @store.value
  if @history.redo(edit restored) { save(restored) }
}

fn save(next: Region) {
  @held_slider = none
  @store.set(next)
}
