// Every customer who would change hands, and those whom nobody can serve.
import fields
import extra/data_table { column }
import ../rules/reassignments { Reassignment, reassignments }
import ../rules/region { Id, Region, Site }
import ./numbers { hours, signed }
import ./people { Assignee, Label, Person }

data ReassignmentRow {
  id: Id,
  customer: Text,
  from: Label?,
  to: Label?,
  is_placed: Bool,
  years: Int,
  visit_hours: Int,
  extra_driving: Int,
}

pub ReassignmentRow is fields.Fields

fn ReassignmentRow.of(reassignment: Reassignment) -> ReassignmentRow {
  ReassignmentRow {
    id: reassignment.site.id,
    customer: reassignment.site.name,
    from: reassignment.from.map(it => Label.of(it)),
    to: reassignment.to.map(it => Label.of(it)),
    is_placed: reassignment.site.placed_with is not none,
    years: reassignment.years,
    visit_hours: reassignment.site.visit_hours,
    extra_driving: reassignment.extra_driving(),
  }
}

const columns = [
  column("customer", "Customer", cell_class: "wrap"),
  column("from.name", "From", cell_class: "wrap"),
  column("to.name", "To", cell_class: "wrap"),
  column("years", "Years together", width: 140),
  column("visit_hours", "Visits", width: 90),
  column("extra_driving", "Extra driving", width: 130),
]

pub view ReassignmentTable(region: Region) {
  live rows = reassignments(region).map(it => ReassignmentRow.of(it))
  live table =
    data_table.table(@rows, row => "{row.id}", columns, default_sort: "-years", is_paged: false)

  <data_table.Table
    table={@table}
    label="Handovers"
    class="handovers"
    empty="Every customer keeps the engineer they have today."
  >
    view cell(row, field) {
      match field {
        "from.name" => if row.from is some(label) {
          <Person label={label}/>
        } else {
          <span class="muted">"Nobody"</span>
        }
        "to.name" => <Assignee label={row.to} is_placed={row.is_placed}/>
        "visit_hours" => "{hours(row.visit_hours)}"
        "extra_driving" => "{signed(row.extra_driving)} h"
        else => "{@table.cell_text(row, field)}"
      }
    }
  </data_table.Table>
}

pub view UncoveredList(sites: [Site]) {
  if sites.is_empty() { return }
  <div class="alert danger uncovered">
    <ul>
      for site in sites {
        <li>
          <strong>{site.name}</strong>
          " is uncovered ({hours(site.visit_hours)} a year). It needs someone who is trained on {site.machines.join(" + ")}."
        </li>
      }
    </ul>
  </div>
}
