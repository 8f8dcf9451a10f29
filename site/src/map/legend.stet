import ../rules/names { machine_types }
import ../selection
import ../workspace

pub view Legend() {
  <div class="legend">
    <ul>
      <li><i class="ground"></i>"who gets new customers"</li>
      <li><i class="dot"></i>"site, sized by hours"</li>
      <li><i class="dot ringed"></i>"changes hands"</li>
      <li><i class="placed"></i>"placed"</li>
      <li><i class="flag"></i>"uncovered"</li>
    </ul>
    <select
      aria-label="Machine type to show"
      value={selection.machine}
      on.change={selection.show_machine(value)}
    >
      <option value="">"All machine types"</option>
      for machine in machine_types(workspace.saved) {
        <option value={machine}>"{machine} only"</option>
      }
    </select>
  </div>
}
