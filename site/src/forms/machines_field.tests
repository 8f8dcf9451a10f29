import test_tabs { BrowserTab, css, role }
import ../pages { begin_engineer, edit_engineer, loads, open_with, store_region, stored_region }
import ../rules/fixtures { at }
import ../rules/names { engineer_named }
import ../rules/region { Region, Site }
import ../rules/sample { sample_region }
import ./either_form { Form, open_form }

with test_tabs

fn training_of(tab: BrowserTab, name: Str) -> List<Machine>? {
  engineer_named(try stored_region(tab), name)?.training
}

fn chips(tab: BrowserTab) -> List<Text> {
  tab.texts(css(".chip")).map(chip => chip.replace(" ×", ""))
}

// Her training is ended by Enter, which is what these tests are about.
fn add_ada(tab: BrowserTab, typed: Str) {
  begin_engineer(tab, "Ada", at(20, 20))
  tab.type("Trained on", typed)
  tab.press("enter")
  tab.click("Save")
}

// The sample, where Neu has a type that nobody is trained on, and whose name has another's in it.
fn with_cnc_lathe() -> Region {
  var area = sample_region()
  spot = at(100, 100)
  area.put_site(Site { id: 1, name: "Neu", spot, machines: ["CNC Lathe"], visit_hours: 60 })
  area
}

test "Enter adds no machine type if none was typed" {
  set_time_limit(120s)
  tab = open_with(sample_region())
  edit_engineer(tab, "Jonas Weber")
  tab.click("Trained on")
  tab.press("enter")
  tab.press_in("Name", "enter")
  expect training_of(tab, "Jonas Weber") == ["Lathe", "Mill", "Laser", "Press"]
  expect loads(tab) == "76% 126% 63% 111% 77% 72%" and tab.is_visible("Zorn Leichtbau: uncovered")
  add_ada(tab, "Lathe, Mill,")
  expect training_of(tab, "Ada") == ["Lathe", "Mill"]
}

test "an engineer who's entered with lathe isn't trained on CNC Lathe" {
  set_time_limit(120s)
  tab = open_with(with_cnc_lathe())
  add_ada(tab, "lathe")
  expect training_of(tab, "Ada") == ["Lathe"] and tab.is_visible("Neu: uncovered")
}

test "a site takes a suggested type only by a click, or by an arrow key and Enter" {
  set_time_limit(120s)
  cases: List<(Text, List<Text>, Text)> = [
    ("Lathe", ["enter"], "Lathe"),
    ("Gri", ["enter"], "Gri"),
    ("Gri", ["down", "enter"], "Grinder"),
    ("Gri", [], "Grinder"),
  ]
  tab = open_with(with_cnc_lathe())
  for (typed, keys, expected) in cases {
    tab.click("Add site")
    tab.type("Machine types", typed)
    for key in keys { tab.press(key) }
    if keys.is_empty() { tab.click(role(:option, expected)) }
    tab.focus("Name")
    expect chips(tab) == [expected]
    tab.click("Cancel")
  }
}

fn stored_types(tab: BrowserTab, form: Form) -> List<Machine>? {
  match form {
    :site => stored_region(tab)?.sites[0].machines
    :engineer => training_of(tab, form.in_sample)
  }
}

fn suggestions(tab: BrowserTab) -> List<Text> { tab.texts(css(".machines [role=option]")) }

type Ending = enter | comma | leave | close_list | change_of_mind | down | up | click

// Ends what's been typed, and returns the suggestion that this chose, if any.
fn end_entry(tab: BrowserTab, ending: Ending) -> Text? {
  offered = suggestions(tab)
  keys: List<Text> = match ending {
    :comma => [","]
    :leave => ["tab"]
    _ if offered.is_empty() => ["enter"]
    :enter => ["enter"]
    :close_list => ["down", "escape", "enter"]
    :change_of_mind => ["down", "space", "backspace", "enter"]
    :down => ["down", "enter"]
    :up => ["up", "enter"]
    :click => []
  }

  for key in keys { tab.press(key) }
  if keys.is_empty() { tab.click(role(:option, offered[0])) }
  match ending {
    :down | :click => offered.first()
    :up => offered.last()
    else => none
  }
}

test "however an entry is ended, a form gains just the type that was typed or chosen" {
  set_time_limit(240s)
  form = each(Form.site, Form.engineer)

  // What's typed, and the type that it means. Both forms open with Lathe.
  words: List<(Text, Text?)> = [
    ("lathe", "Lathe"), ("", none), ("Las", "Las"), (" ", none), ("PRESS ", "Press"),
    ("Robot", "Robot"), ("e", "e"),
  ]
  tab = open_with(with_cnc_lathe())
  for round in 0..Ending.all.size {
    store_region(tab, with_cnc_lathe())
    open_form(tab, form, form.in_sample)
    var expected = stored_types(tab, form) else []
    for i, (typed, meant) in words {
      tab.click(form.machines_field)
      tab.type(form.machines_field, typed)
      gained = end_entry(tab, Ending.all[(round + i) % Ending.all.size]) else meant
      if gained is some(machine) and not expected.has(machine) { expected.push(machine) }

      // With nothing typed and the list closed, Enter saves the form.
      if meant is none and tab.count(css("dialog")) == 0 { open_form(tab, form, form.in_sample) }
      expect chips(tab) == expected
    }

    tab.press_in("Name", "enter")
    expect stored_types(tab, form) == expected
  }
}

test "a type that's being corrected becomes what's typed, though its old name is suggested" {
  tab = open_with(sample_region())
  edit_engineer(tab, "Dieter Hofmann")
  tab.click("Grinder")
  tab.press("backspace")
  expect suggestions(tab) == ["Grinder"]
  tab.press("enter")
  expect chips(tab) == ["Lathe", "Mill", "Grinde"]
}

test "no empty list is shown when the only match is already chosen" {
  tab = open_with(sample_region())
  edit_engineer(tab, "Dieter Hofmann")
  for (typed, is_listed) in [("Las", true), ("Lat", false)] {
    tab.type("Trained on", typed)
    expect tab.is_visible(css(".machines .floating-panel")) == is_listed
  }
}
