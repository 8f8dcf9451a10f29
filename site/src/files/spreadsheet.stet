// Sites and handovers as CSV, for a manager who keeps them in a spreadsheet.
import csv
import unicode
import ../rules/grid { East, North, Spot }
import ../rules/handovers { current_engineer, handovers, planned_engineer }
import ../rules/history { ended_histories, ends_no_history }
import ../rules/names { machine_types_of, tidy_machines }
import ../rules/region { Id, Machine, Region, Relationship, Site, YearlyHours, Years, put_among }
import ./known_names { KnownNames, spaced_like }
import ./unreadable { Unreadable }

// Excel in Germany expects semicolons, and needs this mark to show umlauts.
const separator = ';'
const byte_order_mark = "\u{feff}"

data SiteLine {
  customer: Text,
  east: East,
  north: North,
  machines: Text,
  visit_hours: YearlyHours,
  engineer_today: Text?,
  years: Years?,
}

SiteLine is csv.Csv

fn exported_columns() -> List<Text> { csv.column_names<SiteLine>() + ["engineer_planned"] }

fn as_csv(rows: [List<Text>]) -> Text {
  var writer = csv.Writer.for_people(separator)
  for row in rows { writer.write_row(row) }
  "{byte_order_mark}{writer.take_text()}"
}

pub fn write_sites(region: Region) -> Text {
  var rows: List<List<Text>> = [exported_columns()]
  for site in region.sites {
    rows.push([
      "{site.name}",
      "{site.spot.east}",
      "{site.spot.north}",
      site.machines.join(", "),
      "{site.visit_hours}",
      "{current_engineer(region, site)?.name else ""}",
      site.relationship.map(it => "{it.years}") else "",
      "{planned_engineer(region, site)?.name else "UNCOVERED"}",
    ])
  }

  as_csv(rows)
}

pub fn write_handovers(region: Region) -> Text {
  var rows: List<List<Text>> = [
    ["customer", "from", "to", "years", "visit_hours", "extra_driving_hours"],
  ]
  for it in handovers(region) {
    rows.push([
      "{it.site.name}",
      "{it.from?.name else ""}",
      "{it.to?.name else "UNCOVERED"}",
      "{it.years}",
      "{it.site.visit_hours}",
      "{it.extra_driving()}",
    ])
  }

  as_csv(rows)
}

// A file that's been read, but not yet taken in. Other modules can only get the new region from
// `accepted`, so that app.stet can say when they may.
pub type Import { before: Region, after: Region, pub readonly unread_columns: List<Text> }

pub fn Import.new(region: Region, text: Str, first_id: Id) -> Import {
  after = with_sites_from(region, text, first_id)
  Import { before: region, after, unread_columns: unread_columns(text) }
}

pub spec fn Import.keeps_all_history(self) -> Bool { ends_no_history(@before, @after) }

pub fn Import.losses(self) -> List<Relationship> { ended_histories(@before, @after) }

pub fn Import.accepted(self) -> Region { @after }

// Returns the region with the file's sites in it. One whose name is known is updated, and the
// others get ids from `first_id` up. One bad row refuses the whole file. The placements that can
// still be made are kept.
fn with_sites_from(region: Region, text: Str, first_id: Id) -> Region {
  team = KnownNames(region.engineers.map(it => it.name))
  var customers = KnownNames(region.sites.map(it => it.name))
  var types = KnownNames(machine_types_of(region.engineers, region.sites))
  var sites = region.sites
  var seen = Set<Size>()
  for index, line in read_lines(text) {
    position = customers.find_or_add(line.customer)
    if not seen.add(position) {
      fail Unreadable { reason: "{line.customer} is listed twice." }
    }

    known: read Site? = region.sites.get(position)
    put_among(edit sites, Site {
      id: known?.id else first_id + index,
      name: line.name(known),
      spot: Spot { east: line.east, north: line.north },
      machines: line.types(edit types),
      visit_hours: line.visit_hours,
      relationship: line.relationship(region, team, known?.relationship),
    })
  }

  merged = Region(region.engineers, sites) catch flaw { fail Unreadable { reason: flaw.reason } }
  merged.with_weights(region.weights).with_placements_of(region)
}

fn read_lines(text: Str) -> List<SiteLine> {
  options = csv.RecordOptions {
    allow_missing: ["engineer_today", "years"],
    trim_cells: true,
    unescape_formulas: true,
  }

  guessed = csv.guess_separator(text)
  lines = csv.decode<SiteLine>(with_plain_headings(text, guessed), guessed, options) catch e {
    fail Unreadable { reason: "{e}" }
  }

  if lines.is_empty() { fail Unreadable { reason: "The file has no sites." } }
  lines
}

// Names each column that the export doesn't have, unless it has nothing in it at all.
fn unread_columns(text: Str) -> List<Text> {
  guessed = csv.guess_separator(text)
  rows = csv.rows(csv.repair(text, guessed), guessed) catch e { fail Unreadable { reason: "{e}" } }
  var unread = List<Text>()
  for column, heading in rows[0] {
    if exported_columns().has(plain_heading(heading)) { continue }
    if rows.all(row => unicode.trim(row[column]).is_empty()) { continue }
    written = unicode.trim(heading)
    name = if written.is_empty() { "number {column + 1} (no heading)" } else { "“{written}”" }
    if not unread.has(name) { unread.push(name) }
  }

  unread
}

fn plain_heading(heading: Str) -> Text { unicode.words(unicode.name_key(heading)).join("_") }

// Some columns may be left out, so "Engineer today" would otherwise be skipped.
fn with_plain_headings(text: Str, between_cells: csv.Separator) -> Text {
  repaired = csv.repair(text, between_cells)
  var reader = csv.reader(repaired, between_cells)
  if not reader.next() { return repaired }
  var changes = List<csv.Change>()
  for column, heading in reader.row {
    changes.push(:set(reader.row_number, column, plain_heading(heading)))
  }

  csv.with_changes(repaired, csv.Writer.for_programs(between_cells), changes)
}

fn SiteLine.name(self, known: read Site?) -> Text {
  name = unicode.trim(@customer)
  if name.is_empty() { fail Unreadable { reason: "One row has no customer." } }
  if known is some(site) { spaced_like(name, site.name) } else { name }
}

// A new type is added to those that are known, so that later rows spell it the same way.
fn SiteLine.types(self, edit known: KnownNames) -> List<Machine> {
  with_commas = @machines.replace(";", ",").replace("\n", ",").replace("\r", ",")
  var types = List<Machine>()
  for typed in tidy_machines([with_commas], []) {
    position = known.find_or_add(typed)
    if not types.has(known.names[position]) { types.push(known.names[position]) }
  }

  if types.is_empty() {
    fail Unreadable { reason: "{unicode.trim(@customer)} has no machines." }
  }

  types
}

// What the file leaves blank stays as it was, and so does a pin, unless the engineer has changed.
fn SiteLine.relationship(
  self,
  region: Region,
  team: KnownNames,
  known: Relationship?,
) -> Relationship? {
  name = @engineer_today else {
    if known is none and (@years else 0) > 0 {
      fail Unreadable { reason: "{@customer} has years, but no engineer_today." }
    }

    return known.map(kept => Relationship { ..kept, years: @years else kept.years })
  }

  position = team.find(name)
    else fail Unreadable { reason: "There's no engineer called {name}. Add them first." }
  engineer = region.engineers[position]
  if known is some(kept) and kept.engineer_id == engineer.id {
    Relationship { ..kept, years: @years else kept.years }
  } else {
    Relationship { engineer_id: engineer.id, years: @years else 0 }
  }
}
