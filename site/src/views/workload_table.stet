// Each engineer's year under a plan.
import fields
import extra/data_table { column }
import ../rules/division
import ../rules/region { Id, Region }
import ../rules/workload { Workload, workloads }
import ./load_bar { LoadBar }
import ./numbers { hours, signed }
import ./people { Label, Person }

data WorkloadRow {
  id: Id,
  engineer: Label,
  training: Text,
  pull: Int,
  work: Workload,
  load_today: Int,
  load: Int,
}

pub WorkloadRow is fields.Fields

fn rows_of(region: Region) -> List<WorkloadRow> {
  (today, plan) = (workloads(division.today(region)), workloads(division.planned(region)))
  List.filled_by(region.engineers.size, i => {
    engineer = region.engineers[i]
    WorkloadRow {
      id: engineer.id,
      engineer: Label.of(engineer),
      training: engineer.training.join(", "),
      pull: engineer.pull,
      work: plan[i],
      load_today: today[i].load(),
      load: plan[i].load(),
    }
  })
}

const columns = [
  column("engineer.name", "Engineer", width: 170, cell_class: "wrap"),
  column("training", "Trained on", width: 210, cell_class: "wrap"),
  column("pull", "Pull", width: 75),
  column("work.site_count", "Sites", width: 85),
  column("work.visit_hours", "Visits", width: 90),
  column("work.driving_hours", "Driving", width: 100),
  column("work.capacity", "Capacity", width: 110),
  column("load_today", "Today", width: 90),
  column("load", "In this plan", width: 190),
]

// `name` draws the first cell of each row.
pub view WorkloadTable(
  region: Region,
  name: view(Id, Label) = view(_, label) { <Person label={label}/> },
) {
  live rows = rows_of(region)
  live table = data_table.table(@rows, row => "{row.id}", columns, is_paged: false)

  <data_table.Table
    table={@table}
    label="Workloads"
    class="workloads"
    empty="There are no engineers yet. Add one to begin."
  >
    view cell(row, field) {
      match field {
        "engineer.name" => name(row.id, row.engineer)
        "pull" => "{signed(row.pull)}"
        "work.visit_hours" => "{hours(row.work.visit_hours)}"
        "work.driving_hours" => "{hours(row.work.driving_hours)}"
        "work.capacity" => "{hours(row.work.capacity)}"
        "load_today" => <span class.alarm={row.load_today > 100}>"{row.load_today}%"</span>
        "load" => <div class="planned tint-{row.engineer.tint}">
          <LoadBar work={row.work}/>
          <strong class.alarm={row.work.is_overloaded()}>"{row.load}%"</strong>
        </div>
        else => "{@table.cell_text(row, field)}"
      }
    }
  </data_table.Table>
}
