// Moving a site or a home, with the pointer or the arrow keys. Nothing is saved until it's let go.
import ../rules/grid { East, North, Spot }
import ../rules/region { Region }
import ../selection { Subject }
import ../workspace
import ./drawing

// A press that strays by fewer pixels than this is still a click.
const click_slack = 5.0

// `spot` is where the piece has been dragged to, if anywhere.
data Grip { subject: Subject, pointer: Int, start_x: F64, start_y: F64, spot: Spot? = none }

var grip: Grip? = none

pub live is_dragging = @grip?.spot is not none

pub fn grab(subject: Subject, event: PointerEvent) {
  // A finger that lands on a piece more likely means to scroll or pinch, unless that piece was
  // picked first.
  if event.button != 0 or (event.touch and selection.subject != subject) { return }
  event.stop_propagation()
  cancel()
  @grip = Grip { subject, pointer: event.id, start_x: event.client_x, start_y: event.client_y }
}

// The event has to be one that the map's Sheet heard.
pub fn drag(event: PointerEvent) {
  held = copy (@grip else return)
  strayed = (event.client_x - held.start_x).hypot(event.client_y - held.start_y)
  if event.id != held.pointer or (held.spot is none and strayed < click_slack) { return }
  spot = drawing.spot_at(event)
  @grip = Grip { ..held, spot }
  workspace.show_preview(moved(held.subject, spot))
}

pub fn drop() {
  held = replace(edit @grip, none) else return
  if held.spot is some(spot) { workspace.change_to(moved(held.subject, spot)) }
}

pub fn cancel() {
  if @is_dragging { workspace.settle() }
  @grip = none
}

pub fn nudge(subject: Subject, key: KeyEvent) {
  if key.alt or key.ctrl or key.meta { return }
  (across, up) = match key.key {
    "ArrowLeft" => (-1, 0)
    "ArrowRight" => (1, 0)
    "ArrowUp" => (0, 1)
    "ArrowDown" => (0, -1)
    else => return
  }

  key.prevent_default()
  key.stop_propagation()
  if not key.repeat { workspace.end_gesture() }
  spot = spot_of(subject) else return
  east = East.of(spot.east + across) else return
  north = North.of(spot.north + up) else return
  workspace.nudge_to(moved(subject, Spot { east, north }))
}

fn spot_of(subject: Subject) -> Spot? {
  match subject {
    :site(id) => workspace.saved.site(id)?.spot
    :engineer(id) => workspace.saved.engineer(id)?.home
  }
}

fn moved(subject: Subject, spot: Spot) -> Region {
  match subject {
    :site(id) => workspace.saved.with_site_at(id, spot)
    :engineer(id) => workspace.saved.with_home_at(id, spot)
  }
}
