// The first screen, where the map and the sliders are side by side.
import ../map/territory_map { TerritoryMap }
import ../workspace
import ./figures { Figures }
import ./sliders { Pulls, WeightSliders }

pub view Board() {
  <div class="board">
    <div class="overview">
      <Figures region={workspace.current}/>
      <TerritoryMap/>
    </div>
    <aside aria-label="Sliders">
      <Pulls/>
      <WeightSliders/>
    </aside>
  </div>
}
