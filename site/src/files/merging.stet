// Taking a CSV file's rows into a region. It's a part, and not a module, so that nothing can call
// it without going through an Import.
part of csv_import

// Returns the region with the file's sites in it. One whose name is known is updated, and the
// others get ids from `first_id` up. One bad row refuses the whole file. The placements that can
// still be made are kept.
fn merged(region: Region, lines: [SiteLine], first_id: Id) -> Region {
  team = KnownNames(region.engineers.map(it => it.name))
  var customers = KnownNames(region.sites.map(it => it.name))
  var types = KnownNames(machine_types_of(region.engineers, region.sites))
  var sites = region.sites
  var seen = Set<Size>()
  for index, line in lines {
    position = customers.find_or_add(line.customer)
    if not seen.add(position) {
      fail Unreadable { reason: "{line.customer} is listed twice." }
    }

    known: read Site? = region.sites.get(position)
    site = Site {
      id: known?.id else first_id + index,
      name: name_from(line, known),
      spot: Spot { east: line.east, north: line.north },
      machines: machines_from(line, edit types),
      visit_hours: line.visit_hours,
      relationship: relationship_from(line, region, team, known?.relationship),
    }

    put_among(edit sites, site, it => it.id)
  }

  checked = Region(region.engineers, sites) catch flaw { fail Unreadable { reason: flaw.reason } }
  checked.with_weights(region.weights).with_placements_of(region)
}

fn name_from(line: SiteLine, known: read Site?) -> Text {
  name = unicode.trim(line.customer)
  if name.is_empty() { fail Unreadable { reason: "One row has no customer." } }
  if known is some(site) { spaced_like(name, site.name) } else { name }
}

// A new type is added to those that are known, so that later rows spell it the same way.
fn machines_from(line: SiteLine, edit known: KnownNames) -> List<Machine> {
  var types = List<Machine>()
  for typed in tidy_machines(line.machine_names(), []) {
    position = known.find_or_add(typed)
    if not types.has(known.names[position]) { types.push(known.names[position]) }
  }

  if types.is_empty() {
    fail Unreadable { reason: "{unicode.trim(line.customer)} has no machines." }
  }

  types
}

// What the file leaves blank stays as it was, and so does a pin, unless the engineer has changed.
fn relationship_from(
  line: SiteLine,
  region: Region,
  team: KnownNames,
  known: Relationship?,
) -> Relationship? {
  name = line.engineer_today else {
    if known is none and (line.years else 0) > 0 {
      fail Unreadable { reason: "{line.customer} has years, but no engineer_today." }
    }

    return known.map(kept => Relationship { ..kept, years: line.years else kept.years })
  }

  position = team.find(name)
    else fail Unreadable { reason: "There's no engineer called {name}. Add them first." }
  engineer = region.engineers[position]
  if known is some(kept) and kept.engineer_id == engineer.id {
    Relationship { ..kept, years: line.years else kept.years }
  } else {
    Relationship { engineer_id: engineer.id, years: line.years else 0 }
  }
}
