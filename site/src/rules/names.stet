// Names as people type them. Machine types are plain words, so "laser" has to be taken for "Laser",
// or a slip of the Shift key would leave a site uncovered.
import unicode
import ./region { Engineer, Machine, Region, Site }

pub fn are_same(a: Str, b: Str) -> Bool { unicode.name_key(a) == unicode.name_key(b) }

pub fn engineer_named(region: Region, name: Str) -> Engineer? {
  region.engineers.first_where(engineer => are_same(engineer.name, name))
}

pub fn site_named(region: Region, name: Str) -> Site? {
  region.sites.first_where(site => are_same(site.name, name))
}

// What the map calls each engineer, in order. One whose short name could be taken for someone else
// gets their whole name.
pub fn short_names(region: Region) -> List<Text> {
  claim result.size == region.engineers.size
  claim result.all_distinct(name => unicode.name_key(name))

  shortened = region.engineers.map(it => shorten(it.name))
  short_keys = shortened.map(name => unicode.name_key(name))
  whole_keys = region.engineers.map(it => unicode.name_key(it.name))
  List.filled_by(shortened.size, i => {
    if is_taken(short_keys, whole_keys, i) { region.engineers[i].name } else { shortened[i] }
  })
}

// Whether someone else might be shown by this short name, either as theirs or as their whole name.
fn is_taken(short_keys: [Text], whole_keys: [Text], i: Size) -> Bool {
  any other in 0..short_keys.size {
    other != i and (short_keys[other] == short_keys[i] or whole_keys[other] == short_keys[i])
  }
}

// A word that ends in a full stop is a title or an initial.
fn shorten(name: Str) -> Text {
  unicode.words(name).first_where(word => not word.ends_with(".")) else name
}

// Every type that someone is trained on or that stands at a site.
pub fn machine_types(region: Region) -> List<Machine> {
  machine_types_of(region.engineers, region.sites).sorted()
}

// The same, in the order in which they first appear.
pub fn machine_types_of(engineers: [Engineer], sites: [Site]) -> List<Machine> {
  claim every engineer in engineers {
    every machine in engineer.training { result.has(machine) }
  }

  claim every site in sites {
    every machine in site.machines { result.has(machine) }
  }

  claim every machine in result {
    (any engineer in engineers { engineer.training.has(machine) })
      or (any site in sites { site.machines.has(machine) })
  }

  var types = List<Machine>()
  for machine in engineers.flat_map(it => it.training) + sites.flat_map(it => it.machines) {
    if not types.has(machine) { types.push(machine) }
  }

  types
}

// Gives each type its known spelling, and leaves out blanks and repeats. A comma always separates
// two types, as it does in a CSV file.
pub fn tidy_machines(typed: [Text], known: [Machine]) -> List<Machine> {
  var machines = List<Machine>()
  for entry in typed.join(",").split(',') {
    name = unicode.trim(entry)
    if name.is_empty() or machines.any(it => are_same(it, name)) { continue }
    machines.push(known_spelling(name, known))
  }

  machines
}

// Every saved plan passes through here as the page loads, and nearly all are spelled right.
fn known_spelling(name: Str, known: [Machine]) -> Machine {
  if known.any(it => it == name) { return name }
  known.first_where(it => are_same(it, name)) else name
}

expect tidy_machines([" laser", "", "Fräse", "LASER", "FRÄSE"], ["Laser"]) == ["Laser", "Fräse"]
expect tidy_machines(["Lathe, Mill"], []) == ["Lathe", "Mill"]
