import test_tabs { BrowserTab, css, role }
import ../pages { edit_engineer, loads, open_with, stored_region }
import ../rules/names { engineer_named }
import ../rules/region { Region, Site }
import ../rules/sample { sample_region }

with test_tabs

fn training_of(tab: BrowserTab, name: Str) -> List<Machine>? {
  engineer_named(try stored_region(tab), name)?.training
}

fn chips(tab: BrowserTab) -> List<Text> {
  tab.texts(css(".chip")).map(chip => chip.replace(" ×", ""))
}

fn add_engineer(tab: BrowserTab, typed: Str) {
  tab.click("Add engineer")
  tab.type("Name", "Ada")
  tab.type("East, km", "20")
  tab.type("North, km", "20")
  tab.type("Trained on", typed)
  tab.press("enter")
  tab.click("Save")
}

// The sample, where Neu has a type that nobody is trained on, and whose name has another's in it.
fn with_cnc_lathe() -> Region {
  var area = sample_region()
  spot = Spot { east: 100, north: 100 }
  area.put_site(Site { id: 1, name: "Neu", spot, machines: ["CNC Lathe"], visit_hours: 60 })
  area
}

test "Enter adds no machine type if none was typed" {
  set_time_limit(120s)
  tab = open_with(sample_region())
  edit_engineer(tab, "Jonas Weber")
  tab.click("Trained on")
  tab.press("enter")
  tab.press_in("Name", "enter")
  expect training_of(tab, "Jonas Weber") == ["Lathe", "Mill", "Laser", "Press"]
  expect loads(tab) == "76% 126% 63% 111% 77% 72%" and tab.is_visible("Zorn Leichtbau: uncovered")
  add_engineer(tab, "Lathe, Mill,")
  expect training_of(tab, "Ada") == ["Lathe", "Mill"]
}

test "an engineer who's entered with lathe isn't trained on CNC Lathe" {
  set_time_limit(120s)
  tab = open_with(with_cnc_lathe())
  add_engineer(tab, "lathe")
  expect training_of(tab, "Ada") == ["Lathe"] and tab.is_visible("Neu: uncovered")
}

test "a site takes a suggested type only by a click, or by an arrow key and Enter" {
  set_time_limit(120s)
  cases: List<(Text, List<Text>, Text)> = [
    ("Lathe", ["enter"], "Lathe"),
    ("Gri", ["enter"], "Gri"),
    ("Gri", ["down", "enter"], "Grinder"),
    ("Gri", [], "Grinder"),
  ]
  tab = open_with(with_cnc_lathe())
  for (typed, keys, expected) in cases {
    tab.click("Add site")
    tab.type("Machine types", typed)
    for key in keys { tab.press(key) }
    if keys.is_empty() { tab.click(role(:option, expected)) }
    tab.focus("Name")
    expect chips(tab) == [expected]
    tab.click("Cancel")
  }
}
