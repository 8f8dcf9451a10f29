import ../rules/fixtures { anna, bernd, border, near, small_region }
import ../rules/reassignments { current_engineer }
import ../rules/names { machine_types, site_named }
import ../rules/region { Engineer, Years }
import ../rules/sample { sample_region }
import ./csv_export { write_sites }
import ./uploading { five_headings }

const header = "customer,east,north,machines,visit_hours,engineer_today,years"

fn with_sites_from(area: Region, file: Str, first_id: Id) -> Region {
  Import(area, file, first_id).accepted()
}

test "exported sites read back, even with awkward names" {
  var area = small_region()
  area.put_site(Site { ..near, name: each("Near", `Müller; "Söhne", KG`, "=SUM(A1)") })
  expect with_sites_from(Region([anna, bernd]), write_sites(area), near.id) == area
  expect with_sites_from(area, write_sites(area), 500) == area
}

test "a known site is updated, and keeps its history and its pin" {
  pinned = Site {
    ..border,
    relationship: Relationship { engineer_id: anna.id, years: 7, is_pinned: true },
  }

  file =
    each("{header}\nBorder,85,80,lathe,12,anna adler,", "{five_headings}\nBorder;85;80;Lathe;12")
  expect with_sites_from(Region([anna], [pinned]), file, 500).sites
    == [Site { ..pinned, visit_hours: 12 }]
}

test "a new machine type has one spelling throughout a file" {
  area = with_sites_from(Region(), "{header}\nA,1,1,Robot,6,,\nB,2,2,ROBOT,6,,", 500)
  expect machine_types(area) == ["Robot"]
}

test "an import leaves the sliders and the other sites alone" {
  area = small_region().with_pulls([-4, 9]).with_weights(region.Weights { distance: 0.5 })
  var merged = with_sites_from(area, "{header}\nNeu,1,1,LATHE,6,,", 500)
  expect merged.site(500)?.machines == ["Lathe"]
  merged.remove_site(500)
  expect merged == area
}

test "a bad row is refused, with the reason" {
  (rows, clue) = each(
    ("A,241,1,Lathe,6,,", "must be from 0 to 240"),
    ("A,1,1,Lathe,6,Zoe,", "no engineer called Zoe"),
    ("A,1,1, ,6,,", "A has no machines"),
    (",1,1,Lathe,6,,", "no customer"),
    ("A,1,1,Lathe,6,,\na,2,2,Lathe,6,,", "a is listed twice"),
    ("", "no sites"),
  )
  area = small_region()
  var reason = ""
  _ = with_sites_from(area, "{header}\n{rows}", 500) catch e { reason = e.reason }
  expect reason.contains(clue)
}

test "the years in a file aren't lost to a capital letter, or to a missing engineer's column" {
  file = each(
    "{five_headings};engineer_today;Years\nBorder;85;80;Lathe;300;Anna Adler;26",
    "{five_headings};years\nBorder;85;80;Lathe;300;26",
  )
  expect with_sites_from(small_region(), file, 500).site(border.id)?.relationship
    == Relationship { engineer_id: anna.id, years: 26 }
}

type Spelling = exact | capitals | words | odd_spaces

fn spelled(headings: Str, spelling: Spelling) -> Text {
  match spelling {
    :exact => headings
    :capitals => headings.upper_ascii()
    :words => headings.replace("_", " ").replace(",", " , ")
    :odd_spaces => headings.replace("_", " \u{a0}")
  }
}

test "an import stores each engineer and number of years in it, unless the years are with nobody" (
  spelling: Spelling,
  years: Years?,
) {
  (customer, has_engineer) = each(("Border", true), ("Mixed", false), ("Neu", false))
  engineer = each("", "Anna Adler", "Bernd Busch")
  cells = "{customer},1,1,Lathe,6,{engineer},{years.map(it => "{it}") else ""}"
  file = "{spelled(header, spelling)}\n{cells}"
  if engineer == "" and not has_engineer and (years else 0) > 0 {
    expect with_sites_from(small_region(), file, 500) fails Unreadable { .. }
    return
  }

  area = with_sites_from(small_region(), file, 500)
  site = site_named(area, customer) else panic("it was in the file")
  expect engineer == "" or current_engineer(area, site)?.name == engineer
  expect years is none or (site.relationship?.years else 0) == years
}

test "a spreadsheet's blank rows, line endings and other columns make no difference" {
  ending = each("\n", "\r\n", "\r")
  file =
    ["\u{feff}{header},note,note,Note,", "Neu,1,1,Lathe,6,,,a,b,c,", ",,,,,,,,,,", ""].join(ending)
  expect with_sites_from(Region(), file, 500)
    == with_sites_from(Region(), "{header}\nNeu,1,1,Lathe,6,,", 500)
}

test "an import keeps a placement for as long as it can be made, and an export leaves it out" {
  (cells, kept): (Text, Id?) = each(
    ("Border,1,1,lathe,6,Bernd Busch,2", bernd.id),
    ("Neu,1,1,Laser,6,,", bernd.id),
    ("Border,85,80,Laser,300,,", none),
  )
  area = small_region().with_placement(border.id, bernd.id)
  expect with_sites_from(area, "{header}\n{cells}", 500).site(border.id)?.placed_with == kept
  expect write_sites(area) == write_sites(small_region().with_pull(bernd.id, 13))
}

test "an import that gives a pin its effect ends the placement" {
  pin = Relationship { engineer_id: bernd.id, years: 7, is_pinned: true }
  site = Site { ..border, machines: ["Laser"], relationship: pin, placed_with: anna.id }
  expect with_sites_from(Region([anna, bernd], [site]), "{header}\nBorder,85,80,Lathe,300,,", 500)
    == Region([anna, bernd], [Site { ..border, relationship: pin }])
}

fn haas() -> Site {
  site_named(sample_region(), "Haas Wälzlager") else panic("it's in the sample")
}

test "a doubled or non-breaking space doesn't add a customer, and a cell's types can be on lines" {
  name = each("Haas  Wälzlager", "Haas\u{a0}Wälzlager")
  machines = each("Lathe; Mill", "Lathe\nMill", "Lathe\r\nMill", "Lathe\rMill")
  var expected = sample_region()
  expected.put_site(Site { ..haas(), visit_hours: 80 })
  file = "{five_headings}\n{name};210;40;\"{machines}\";80"
  expect with_sites_from(sample_region(), file, 500) == expected
}

test "rows for both spacings of a customer refuse the file, unless a form has added both" {
  file = "{five_headings}\nHaas Wälzlager;210;40;Mill;80\nHaas  Wälzlager;210;40;Mill;80"
  expect with_sites_from(each(sample_region(), Region()), file, 500) fails Unreadable {
    reason: "Haas  Wälzlager is listed twice.",
  }

  var area = sample_region()
  area.put_site(Site { ..near, name: "Haas  Wälzlager" })
  expect with_sites_from(area, write_sites(area), 500) == area
}

table Gap  | text: Str {
  single   | " "
  doubled  | "  "
  unbroken | "\u{a0}"
  narrow   | "\u{202f}"
  mixed    | " \u{a0} "
}

// Each space in the words becomes this gap.
fn spaced(words: Str, gap: Gap) -> Text { words.replace(" ", gap.text) }

// An engineer and their customer, whose names and machine type all have this gap.
fn spaced_pair(gap: Gap) -> (Engineer, Site) {
  (id, machines): (Id, List<Machine>) = (Int(gap), [spaced("CNC Lathe", gap), "Mill"])
  relationship = Relationship { engineer_id: id, years: 4, is_pinned: true }
  (
    Engineer { ..anna, id, name: spaced("Anna von Adler", gap), training: machines },
    Site { ..near, id, name: spaced("Beck & Söhne", gap), machines, relationship },
  )
}

test "however a file spaces its names, it means the known ones, and an exact match comes first" {
  (first, second, typed) = (each(Gap.all), each(Gap.all), each(Gap.all))
  pairs = (if first == second { [first].list() } else { [first, second].list() }).map(spaced_pair)
  area = Region(pairs.map(it => it.0), pairs.map(it => it.1))
  meant = spaced_pair(if typed == second { second } else { first }).1
  var expected = copy area
  expected.put_site(Site { ..meant, visit_hours: 7 })
  for between in [",", ";", "\n", " ;\r\n"] {
    cells = `Beck & Söhne,40,110,"cnc Lathe|Mill",7,ANNA von Adler,`
    file = "{header}\n{spaced(cells, typed).replace("|", between)}"
    expect with_sites_from(area, file, 500) == expected
  }
}

test "however a file spaces a new name, it's one type, or one customer" {
  (first, second) = (each(Gap.all), each(Gap.all))
  (saw, same_saw) = (spaced("Band saw", first), spaced("BAND saw", second))
  file = "{header}\nA,1,1,{saw};{same_saw},6,,\nB,1,1,{same_saw},6,,"
  expect with_sites_from(Region(), file, 500).sites.map(it => it.machines) == [[saw], [saw]]
  twice =
    "{header}\n{spaced("Neu AG", first)},1,1,Mill,6,,\n{spaced("neu AG", second)},1,1,Mill,6,,"
  expect with_sites_from(Region(), twice, 500) fails Unreadable { .. }
}

test "a file can change the case of a known customer's name, but not its spacing" {
  (known, typed) = (each(Gap.all), each(Gap.all))
  area = Region([], [Site { ..near, name: spaced("Beck & Söhne", known), relationship: none }])
  file = "{header}\n{spaced("BECK & söhne", typed)},1,1,Mill,6,,"
  expect with_sites_from(area, file, 500).sites.map(it => it.name)
    == [spaced("BECK & söhne", known)]
}
