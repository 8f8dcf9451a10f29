// Sites and reassignments as CSV, for a manager who keeps them in a spreadsheet.
import csv
import ../rules/reassignments { current_engineer, reassignments, planned_engineer }
import ../rules/region { Region }
import ./site_sheet { exported_columns }

// Excel in Germany expects semicolons, and needs this mark to show umlauts.
const separator = ';'
const byte_order_mark = "\u{feff}"

fn as_csv(rows: [List<Text>]) -> Text {
  var writer = csv.Writer.for_people(separator)
  for row in rows { writer.write_row(row) }
  "{byte_order_mark}{writer.take_text()}"
}

pub fn write_sites(region: Region) -> Text {
  var rows: List<List<Text>> = [exported_columns()]
  for site in region.sites {
    rows.push([
      "{site.name}",
      "{site.spot.east}",
      "{site.spot.north}",
      site.machines.join(", "),
      "{site.visit_hours}",
      "{current_engineer(region, site)?.name else ""}",
      site.relationship.map(it => "{it.years}") else "",
      "{planned_engineer(region, site)?.name else "UNCOVERED"}",
    ])
  }

  as_csv(rows)
}

pub fn write_reassignments(region: Region) -> Text {
  var rows: List<List<Text>> = [
    ["customer", "from", "to", "years", "visit_hours", "extra_driving_hours"],
  ]
  for it in reassignments(region) {
    rows.push([
      "{it.site.name}",
      "{it.from?.name else ""}",
      "{it.to?.name else "UNCOVERED"}",
      "{it.years}",
      "{it.site.visit_hours}",
      "{it.extra_driving()}",
    ])
  }

  as_csv(rows)
}
