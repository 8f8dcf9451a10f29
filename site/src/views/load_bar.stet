import ../rules/workload { Workload }

// A full bar is this percentage of an engineer's capacity, which leaves room to see an overload.
const full_bar = 160.0

// Visits and driving, end to end, against a line at the engineer's capacity.
pub view LoadBar(work: Workload) {
  scale = 100.0 * 100.0 / (full_bar * F64(work.capacity))

  <div class="load-bar" aria-hidden="true">
    <div class="visits" style.width="{F64(work.visit_hours) * scale}%"></div>
    <div class="driving" style.width="{F64(work.driving_hours) * scale}%"></div>
    <div class="capacity" style.left="{100.0 * 100.0 / full_bar}%"></div>
  </div>
}

pub view LoadKey() {
  <small class="load-key">
    <i class="visits"></i>"visits"<i class="driving"></i>"driving"<i class="limit"></i>"capacity"
  </small>
}
