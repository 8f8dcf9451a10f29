// A spot on the grid, which is typed, or set on a small map.
import ../map/drawing { Crosshair, GridLines, Ground, Sheet }
import ../rules/grid { East, North, Spot }
import ../workspace

pub view SpotField(edit east: East?, edit north: North?) {
  // A click's position is cut to whole pixels, which on this small map can be a kilometer out.
  var pressed: Spot? = none

  fn choose() {
    spot = @pressed.take() else return
    (@east, @north) = (spot.east, spot.north)
  }

  // A finger or a pen may be about to scroll, and then no click follows.
  fn press(event: PointerEvent) {
    @pressed = drawing.spot_at(event)
    if not event.touch and not event.pen { choose() }
  }

  <div class="spot">
    <div class="picker" role="presentation" on.click={choose()}>
      <Sheet
        id="spot-picker"
        role="img"
        aria-label="The grid, to click a spot on"
        on.pointerdown={press(event)}
        on.pointercancel={@pressed = none}
      >
        <Ground engineers={workspace.saved.engineers} weights={workspace.saved.weights}/>
        <GridLines/>
        if @east is some(east) and @north is some(north) {
          <Crosshair spot={Spot { east, north }}/>
        }
      </Sheet>
    </div>
    <label>
      "East, km"
      <input required inputmode="numeric" placeholder="0 to {grid.width}" value={edit @east}/>
    </label>
    <label>
      "North, km"
      <input required inputmode="numeric" placeholder="0 to {grid.height}" value={edit @north}/>
    </label>
  </div>
}
