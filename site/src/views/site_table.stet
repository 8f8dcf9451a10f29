// Every site, with who has it today and who would in this plan.
import fields
import extra/data_table { DataTable, column }
import ../forms/editor
import ../rules/reassignments { current_engineer, planned_engineer }
import ../rules/placement { is_pin_ignored }
import ../rules/region { Id, Region, Site }
import ../rules/workload { driving_hours }
import ./numbers { hours }
import ./people { Assignee, Label, Person }

data SiteRow {
  id: Id,
  customer: Text,
  machines: Text,
  today: Label?,
  years: Int?,
  is_pinned: Bool,
  is_pin_ignored: Bool,
  planned: Label?,
  is_placed: Bool,
  visit_hours: Int,
  driving_hours: Int?,
}

pub SiteRow is fields.Fields

fn SiteRow.of(region: Region, site: Site) -> SiteRow {
  engineer = planned_engineer(region, site)
  SiteRow {
    id: site.id,
    customer: site.name,
    machines: site.machines.join(", "),
    today: current_engineer(region, site).map(it => Label.of(it)),
    years: site.relationship?.years,
    is_pinned: site.relationship?.is_pinned else false,
    is_pin_ignored: is_pin_ignored(region.engineers, site),
    planned: engineer.map(it => Label.of(it)),
    is_placed: site.placed_with is not none,
    visit_hours: site.visit_hours,
    driving_hours: engineer.map(it => driving_hours(it, site)),
  }
}

const columns = [
  column("customer", "Customer"),
  column("machines", "Machines"),
  column("today.name", "Today", filter: true),
  column("planned.name", "In this plan", filter: true),
  column("years", "Years together"),
  column("visit_hours", "Visits"),
  column("driving_hours", "Driving"),
]

pub view SiteTable(region: Region) {
  live rows = region.sites.map(site => SiteRow.of(region, site))
  live table = data_table.table(@rows, row => "{row.id}", columns, default_sort: "customer")

  <DataTable
    table={@table}
    label="Sites"
    class="sites"
    empty="There are no sites yet. Add one to begin."
  >
    view cell(row, field) {
      match field {
        "customer" => <button
          class="link"
          aria-label="Edit {row.customer}"
          on.click={editor.change(:site(row.id))}
        >
          {row.customer}
        </button>
        "today.name" => if row.today is some(label) {
          <Person label={label}/>
          if row.is_pin_ignored {
            " " <span class="badge warning">"pin has no effect"</span>
          } else if row.is_pinned {
            " " <span class="badge">"pinned"</span>
          }
        }
        "planned.name" => <Assignee label={row.planned} is_placed={row.is_placed}/>
        "visit_hours" => "{hours(row.visit_hours)}"
        "driving_hours" => if row.driving_hours is some(driven) { "{hours(driven)}" }
        else => "{@table.cell_text(row, field)}"
      }
    }
  </DataTable>
}
