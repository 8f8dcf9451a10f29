import json
import test_tabs { BrowserTab, css, open_tab }
import ../pages {
  edit_site, loads, notices, open_small, pin_box, place, placements, question, record_of, save_plan,
  store_region, stored_region,
}
import ../rules/fixtures { anna, bernd, border, small_region }
import ../rules/plan { Plan }
import ../rules/region { Site }
import ./uploading { choose_from_menu, drop_in, five_headings, import_csv }

with test_tabs

test "a bad file changes nothing, and a good one is a single step to undo" {
  good = "{five_headings}\nNeu;150;80;press;30\nNear;40;110;Lathe;60\n"
  tab = open_small()
  choose_from_menu(tab, "Import sites or a backup…")
  drop_in(tab, "bad.csv", "{good}Far;999;0;Lathe;6")
  expect tab.has_text(css("dialog .alert"), "must be from 0 to 240")
  drop_in(tab, "latin.csv", [0x4d, 0xfc])
  expect tab.has_text(css("dialog .alert"), "CSV UTF-8")
  drop_in(tab, "other.json", `{}`)
  expect tab.has_text(css("dialog .alert"), "isn't a backup") and tab.count(css("#map .site")) == 6
  drop_in(tab, "good.csv", good)
  expect tab.is_visible("Added 1 site, and changed 1.") and tab.is_visible("Neu: Bernd Busch")
  tab.click("Undo")
  expect tab.count(css("#map .site")) == 6 and tab.is_disabled("Undo")
}

test "a backup carries the region and its plans to another browser, and can be restored twice" {
  tab = open_small()
  tab.type("Pull of Bernd Busch", "13")
  save_plan(tab)
  choose_from_menu(tab, "Download a backup")
  other = open_tab("/", browser: "laptop")
  for name in ["first.json", "again.json"] {
    choose_from_menu(other, "Import sites or a backup…")
    drop_in(other, name, tab.downloads()[0].text())
  }

  expect other.texts(css(".pull-row .load")) == ["90%", "88%"]
  other.click("Plans")
  expect other.texts(css(".plan-card strong")) == ["Plan 1"]
}

// Each region is given as JSON, so that it can have been edited.
fn backup_of(current: Str, in_plan: Str) -> Text {
  plan = `{"id":1,"name":"Spring","saved_at":"2027-01-04T09:00:00Z","region":` + in_plan + "}"
  `{"region":` + current + `,"plans":[` + plan + "]}"
}

test "an edited backup that breaks a rule is refused whole, with the reason" {
  sound = json.encode(small_region())
  edits = [
    (`"engineer_id":2`, `"engineer_id":3`, "The engineer of Stamping doesn't exist."),
    (`["Press"]`, `[]`, "Stamping has no machines."),
    (`"Mixed"`, `"near"`, "Two sites are called near."),
    (
      `"name":"Optics"`,
      `"name":"Optics","placed_with":2`,
      "Optics can't be placed, since the chosen engineer isn't trained for it.",
    ),
  ]
  tab = open_tab("/")
  choose_from_menu(tab, "Import sites or a backup…")
  for i, (was, edited, reason) in edits {
    drop_in(tab, "region{i}.json", backup_of(sound.replace(was, edited), sound))
    expect tab.texts(css("dialog .alert")) == ["Nothing was imported. {reason}"]
    drop_in(tab, "plan{i}.json", backup_of(sound, sound.replace(was, edited)))
    expect tab.texts(css("dialog .alert")) == ["Nothing was imported. In “Spring”: {reason}"]
  }

  expect tab.stored(:unsent, "region") is none and tab.stored(:unsent, "plans") is none
}

test "a backup with lathe beside Lathe leaves no site uncovered by it" {
  edited = json.encode(small_region()).replace(`"machines":["Lathe"]`, `"machines":["lathe"]`)
  tab = open_tab("/")
  choose_from_menu(tab, "Import sites or a backup…")
  drop_in(tab, "edited.json", backup_of(edited, edited))
  expect tab.texts(css(".uncovered strong")) == ["Mixed"]
  tab.click("Plans")
  expect tab.texts(css(".report .uncovered strong")) == ["Mixed"]
}

test "the sites are exported as they are now, and a plan's reassignments as they were saved" {
  tab = open_small()
  tab.type("Pull of Bernd Busch", "13")
  save_plan(tab)
  tab.click("Undo")
  choose_from_menu(tab, "Export sites as CSV")
  tab.click("Plans")
  tab.click("Handovers as CSV")
  expect tab.downloads()[0].text().contains("Border;85;80;Lathe;300;Anna Adler;1;Anna Adler")
  expect tab.downloads()[1].text().lines()[1..] == ["Border;Anna Adler;Bernd Busch;1;300;17"]
}

test "clearing the grid asks first, and then every screen says what to do" {
  tab = open_small()
  choose_from_menu(tab, "Start with an empty grid")
  tab.click("Cancel")
  expect tab.count(css("#map .site")) == 6
  choose_from_menu(tab, "Start with an empty grid")
  tab.click("Replace")
  expect tab.is_visible("Add an engineer, and their territory appears on the grid.")
  expect tab.is_disabled("Balance")
  tab.click("Sites")
  expect tab.is_visible("There are no sites yet. Add one to begin.")
  tab.click("Engineers")
  expect tab.is_visible("There are no engineers yet. Add one to begin.")
}

test "an old backup doesn't replace the manager's work without a yes" {
  earlier = json.encode(small_region().without_sites())
  tab = open_small()
  choose_from_menu(tab, "Import sites or a backup…")
  drop_in(tab, "last year.json", backup_of(earlier, earlier))
  tab.reload()
  expect tab.count(css("#map .site")) == 6
}

// The three ways to replace a region, each of which brings in a different one.
fn ask_to_replace(tab: BrowserTab, next: Region, file_name: Str) {
  if next == Region.empty() { return choose_from_menu(tab, "Start with an empty grid") }
  if next == sample_region() { return choose_from_menu(tab, "Start with the sample") }
  choose_from_menu(tab, "Import sites or a backup…")
  drop_in(tab, file_name, backup_of(json.encode(next), json.encode(next)))
}

test "however the region is replaced, that needs a yes just when it has the manager's own work" {
  set_time_limit(120s)
  next = each(Region.empty(), sample_region(), small_region().without_sites())
  tab = open_tab("/")
  for i, own_work in [small_region(), sample_region().with_pull(1, 1)] {
    store_region(tab, own_work)
    plans = tab.stored(:unsent, "plans")
    ask_to_replace(tab, next, "declined{i}.json")
    tab.press("escape")
    expect stored_region(tab) == own_work and tab.stored(:unsent, "plans") == plans
    ask_to_replace(tab, next, "accepted{i}.json")
    tab.click("Replace")
    expect stored_region(tab) == next
  }

  for i, nothing_to_lose in [Region.empty(), sample_region(), next] {
    store_region(tab, nothing_to_lose)
    ask_to_replace(tab, next, "unasked{i}.json")
    expect stored_region(tab) == next and tab.count(css("dialog")) == 0
  }
}

test "a backup's plan isn't dropped for having the id of another" {
  area = json.encode(sample_region())
  tab = open_tab("/")
  for name in ["Spring", "Summer"] {
    choose_from_menu(tab, "Import sites or a backup…")
    drop_in(tab, "{name}.json", backup_of(area, area).replace("Spring", name))
  }

  tab.click("Plans")
  expect tab.texts(css(".plan-card strong")) == ["Spring", "Summer"]
}

test "restoring keeps every plan that differs in more than its id, once each" {
  set_time_limit(120s)
  tab = open_small()
  save_plan(tab)
  choose_from_menu(tab, "Download a backup")
  own = copy json.decode<Backup>(tab.downloads()[0].text()).plans[0]
  var plans = List<Plan>()
  for name in [own.name, "Summer"] {
    for saved_at in [own.saved_at, own.saved_at + 1s] {
      for region in [own.region, own.region.with_pull(1, 1)] {
        plans.push(Plan { id: own.id, name, saved_at, region })
      }
    }
  }

  for file_name in ["first.json", "again.json"] {
    choose_from_menu(tab, "Import sites or a backup…")
    drop_in(tab, file_name, json.encode(Backup { region: own.region, plans }))
    kept = json.decode<List<Plan>>(tab.stored(:unsent, "plans") else "")
    expect kept.map(it => Plan { ..it, id: own.id }) == plans
    expect Set.of(kept.map(it => it.id)).size == plans.size
  }
}

test "a backup carries the placements of the region and of its plans" {
  set_time_limit(120s)
  tab = open_small()
  place(tab, "Border", "Bernd Busch")
  save_plan(tab)
  place(tab, "Loyal", "Anna Adler")
  choose_from_menu(tab, "Download a backup")
  other = open_tab("/", browser: "laptop")
  choose_from_menu(other, "Import sites or a backup…")
  drop_in(other, "backup.json", tab.downloads()[0].text())
  expect placements(other) == ["Border: Bernd Busch", "Loyal: Anna Adler"]
  other.click("Plans")
  expect other.count(css(".report .site .placed")) == 1
}

test "a CSV import says which placements it has ended" {
  set_time_limit(120s)
  tab = open_small()
  for name in ["Near", "Border", "Loyal"] { place(tab, name, "Bernd Busch") }
  choose_from_menu(tab, "Import sites or a backup…")
  lines = "Near;40;110;Laser;60\nBorder;85;80;Lathe;60\nLoyal;100;80;Laser;60"
  drop_in(tab, "sites.csv", "{five_headings}\n{lines}")
  expect tab.is_visible("2 placements have ended: Near, Loyal.")
  expect placements(tab) == ["Border: Bernd Busch"]
}

const to_katrin = """
  customer;east;north;machines;visit_hours;engineer_today;years
  Haas Wälzlager;210;40;Lathe, Mill;72;Katrin Seidel;
  Böhm Federn;185;50;Mill;48;Katrin Seidel;5
  Amann Hydraulik;172;44;Grinder;100;Dieter Hofmann;
  """

test "a CSV import that would end years or a pin asks first, and is one step to undo" {
  set_time_limit(120s)
  tab = open_tab("/")
  edit_site(tab, "Haas Wälzlager")
  tab.click(pin_box)
  tab.click("Save")
  before = stored_region(tab)
  import_csv(tab, to_katrin)
  expect stored_region(tab) == before
  expect tab.texts(css("{question} p"))
    == ["The file gives 2 customers a different engineer, which ends 21 years and 1 pin."]
  tab.click(css("{question} button", text: "Cancel"))
  expect stored_region(tab) == before and tab.is_visible("Nothing was imported.")

  import_csv(tab, to_katrin)
  tab.click(css("{question} button", text: "Import"))
  expect record_of(tab, "Haas Wälzlager") == ("Katrin Seidel", 0, false)
  expect record_of(tab, "Böhm Federn") == ("Katrin Seidel", 5, false)
  expect record_of(tab, "Amann Hydraulik") == ("Dieter Hofmann", 2, false)
  expect stored_region(tab)?.site(102)?.visit_hours == 100
  tab.click("Undo")
  expect stored_region(tab) == before
}

test "a CSV import names the columns that it didn't read, except the export's own" {
  set_time_limit(120s)
  tab = open_tab("/")
  row = "Neu;100;100;Mill;60;Jonas Weber;9;gate 2"
  import_csv(tab, "{five_headings};engineer_today;Years together;Notes\n{row}")
  expect record_of(tab, "Neu") == ("Jonas Weber", 0, false)
  expect tab.is_visible(
    "Added 1 site, and changed 0. These columns weren't read: “Years together”, “Notes”."
  )

  before = stored_region(tab)
  choose_from_menu(tab, "Export sites as CSV")
  import_csv(tab, tab.downloads()[0].text())
  expect tab.is_visible("Added 0 sites, and changed 0.") and stored_region(tab) == before
}

test "whichever columns a file has, the notice names just those that were skipped" {
  set_time_limit(120s)

  // The further headings, their cells, and what's said of them.
  cases: List<(Text, Text, Text)> = [
    ("Engineer Today; YEARS ;Engineer planned", "Anna Adler;3;Bernd Busch", ""),
    (";", ";", ""),
    ("engineer", "Anna Adler", " This column wasn't read: “engineer”."),
    ("Pin; Größe ;Pin", "yes;;no", " These columns weren't read: “Pin”, “Größe”."),
    ("years;;", ";9;", " This column wasn't read: number 7 (no heading)."),
  ]
  tab = open_small()
  for (headings, cells, remark) in cases {
    store_region(tab, small_region())
    import_csv(tab, "\u{feff}{five_headings};{headings}\nNeu;1;1;Lathe;6;{cells}")
    expect notices(tab) == ["Added 1 site, and changed 0.{remark}"]
    tab.reload()
  }
}

test "a CSV import asks just when it gives another engineer to someone with years or a pin" {
  set_time_limit(120s)

  // The customer's years and pin with Anna, the file's engineer and years, and what that ends.
  cases: List<(Int, Bool, Text, Text?)> = [
    (0, true, "Bernd Busch;", "0 years and 1 pin"),
    (1, false, "Bernd Busch;1", "1 year and 0 pins"),
    (0, false, "Bernd Busch;", none),
    (9, true, "anna adler;0", none),
    (9, true, ";", none),
  ]
  tab = open_small()
  for (years, is_pinned, cells, loss) in cases {
    relationship = Relationship { engineer_id: anna.id, years, is_pinned }
    area = Region([anna, bernd], [Site { ..border, relationship }])
    store_region(tab, area)
    import_csv(tab, "{five_headings};engineer_today;years\nBorder;1;1;Lathe;6;{cells}")
    expect tab.texts(css("{question} p")).first()
      == loss.map(it => "The file gives 1 customer a different engineer, which ends {it}.")
    if loss is not none { tab.press("escape") }
    expect (stored_region(tab) == area) == (loss is not none)
  }
}

test "a yes to a CSV import lapses if another tab has made a change meanwhile" {
  tab = open_tab("/")
  import_csv(tab, to_katrin)
  theirs = sample_region().with_pull(1, 5)
  store_region(tab, theirs)
  tab.click(css("{question} button", text: "Import"))
  expect stored_region(tab) == theirs and tab.is_visible("Nothing was imported.")
}

test "a customer whose name has a doubled space in a CSV file is counted once" {
  tab = open_tab("/")
  import_csv(tab, "{five_headings}\nHaas  Wälzlager;210;40;\"Lathe; Mill\";80")
  expect tab.count(css("#map .site")) == 59 and loads(tab).ends_with(" 73%")
  expect record_of(tab, "Haas Wälzlager") == ("Dieter Hofmann", 19, false)
}

test "a form still tells names apart by their spaces" {
  tab = open_tab("/")
  edit_site(tab, "Lenz Optik")
  tab.type("Name", "Haas  Wälzlager")
  tab.click("Save")
  expect stored_region(tab)?.site(132)?.name == "Haas  Wälzlager"
}

test "a long heading doesn't push the notice off a phone's screen" {
  tab = open_small()
  tab.resize(390, 664)
  import_csv(tab, "{five_headings};{"W".repeat(60)}\nNeu;1;1;Lathe;6;x")
  expect tab.has_text(css(".toast"), "wasn't read")
    and not tab.overflows_horizontally(css(".toast"))
}

test "a CSV file's columns may come in any order, but a row that's short of one refuses it" {
  set_time_limit(120s)
  file = """
    Notes,visit hours,Machines,North,East,Customer
    "gate 2; ring",60,mill;LATHE,100,100,Neu Werk
    """
  tab = open_tab("/")
  import_csv(tab, "{file}\nx,60,Mill,100,100")
  expect tab.has_text(css("dialog .alert"), "line 3") and stored_region(tab) is none
  drop_in(tab, "whole.csv", file)
  expect notices(tab) == ["Added 1 site, and changed 0. This column wasn't read: “Notes”."]
  expect stored_region(tab)?.sites.last()?.machines == ["Mill", "Lathe"]
  expect tab.is_visible("Neu Werk: Jonas Weber") and loads(tab) == "76% 130% 63% 111% 77% 72%"
}

test "a CSV file that's refused asks nothing about the years that it would have ended" {
  tab = open_tab("/")
  lines = "Haas Wälzlager;210;40;Lathe, Mill;72;Katrin Seidel\nNeu;100;100;Mill;60;Zoe"
  import_csv(tab, "{five_headings};engineer_today\n{lines}")
  expect tab.count(css(question)) == 0 and stored_region(tab) is none
  expect tab.texts(css("dialog .alert"))
    == ["Nothing was imported. There's no engineer called Zoe. Add them first."]
}

test "a backup is told from a CSV file by what's in it, and not by its name" {
  set_time_limit(120s)
  tab = open_tab("/")
  place(tab, "Kaiser Bremsen", "Anke Brandt")
  choose_from_menu(tab, "Download a backup")
  tab.click("Undo")
  text = "\n  {tab.downloads()[0].text()}"
  choose_from_menu(tab, "Import sites or a backup…")
  drop_in(tab, "cut short.csv", text.bytes[..text.size - 20])
  expect tab.texts(css("dialog .alert"))
    == ["Nothing was imported. That isn't a backup from this page, or it's damaged."]
  drop_in(tab, "notes.csv", text)
  expect notices(tab) == ["Restored the backup."] and loads(tab) == "94% 110% 63% 111% 77% 72%"
  choose_from_menu(tab, "Import sites or a backup…")
  drop_in(tab, "sites.json", "{five_headings}\nNeu;100;100;Mill;60")
  expect tab.is_visible("Added 1 site, and changed 0.")
}
