// Reading a CSV file of sites. This knows nothing of the region that they're meant for.
import csv
import unicode
import ../rules/grid { East, North }
import ../rules/region { YearlyHours, Years }
import ./unreadable { Unreadable }

// The fields' names are the file's headings.
pub data SiteLine {
  customer: Text,
  east: East,
  north: North,
  machines: Text,
  visit_hours: YearlyHours,
  engineer_today: Text?,
  years: Years?,
}

SiteLine is csv.Csv

pub fn exported_columns() -> List<Text> { csv.column_names<SiteLine>() + ["engineer_planned"] }

const machine_separators = ascii_set(",;\r\n")

// They're as they were typed, so some may be blank or repeated.
pub fn SiteLine.machine_names(self) -> List<Text> {
  @machines.split_in(machine_separators).map(name => "{name}")
}

// The text has been repaired, so it's strict CSV.
pub type SiteSheet { text: Text, separator: csv.Separator }

pub fn SiteSheet.new(text: Str) -> SiteSheet {
  separator = csv.guess_separator(text)
  SiteSheet { text: csv.repair(text, separator), separator }
}

// One bad row refuses the whole file.
pub fn SiteSheet.lines(self) -> List<SiteLine> {
  options = csv.RecordOptions {
    allow_missing: ["engineer_today", "years"],
    trim_cells: true,
    unescape_formulas: true,
  }

  lines = csv.decode<SiteLine>(@with_plain_headings(), @separator, options) catch e {
    fail Unreadable { reason: "{e}" }
  }

  if lines.is_empty() { fail Unreadable { reason: "The file has no sites." } }
  lines
}

// Names each column that the export doesn't have, unless it has nothing in it at all. Call `lines`
// first, which refuses a row that's short of a column.
pub fn SiteSheet.unread_columns(self) -> List<Text> {
  rows = csv.rows(@text, @separator) catch e { fail Unreadable { reason: "{e}" } }
  var unread = List<Text>()
  for column, heading in rows[0] {
    if exported_columns().has(plain_heading(heading)) { continue }
    if rows.all(row => unicode.trim(row[column]).is_empty()) { continue }
    written = unicode.trim(heading)
    name = if written.is_empty() { "number {column + 1} (no heading)" } else { "“{written}”" }
    if not unread.has(name) { unread.push(name) }
  }

  unread
}

fn plain_heading(heading: Str) -> Text { unicode.words(unicode.name_key(heading)).join("_") }

// Some columns may be left out, so "Engineer today" would otherwise be skipped.
fn SiteSheet.with_plain_headings(self) -> Text {
  var reader = csv.reader(@text, @separator)
  if not reader.next() { return @text }
  var changes = List<csv.Change>()
  for column, heading in reader.row {
    changes.push(:set(reader.row_number, column, plain_heading(heading)))
  }

  csv.with_changes(@text, csv.Writer.for_programs(@separator), changes)
}
