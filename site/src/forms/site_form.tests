import test_tabs { BrowserTab, css, open_tab, role, wait }
import ../pages {
  begin_site, carry_out_plan, edit_site, loads, nobody_changes_hands, open_small, open_with,
  pick_site, pin_box, record_of, rows, train,
}
import ../rules/fixtures { anna, at, bernd, border }
import ../rules/region { Engineer, Region, Relationship, Site }

with test_tabs

// The new site is 30 minutes from Bernd.
fn fill_in_new_site() -> BrowserTab {
  tab = open_small()
  begin_site(tab, " Neu GmbH ", at(140, 110))
  tab.type("Visit hours a year", "60")
  tab.type("Machine types", "press,")
  tab
}

test "a new site is given out, however its machine was spelled, and is still there after a reload" {
  tab = fill_in_new_site()
  tab.click("Save")
  expect tab.texts(css(".verdict"))
    == ["Has no engineer today. Goes to Bernd Busch, at 10 h of driving a year."]
  tab.reload()
  expect tab.is_visible("Neu GmbH: Bernd Busch")
  expect tab.texts(css(".pull-row small")) == ["4 sites · 1,271 h", "2 sites · 377 h"]
}

test "a form with a mistake adds nothing until it's corrected" {
  set_time_limit(120s)
  mistakes = [
    ("Name", "  "), ("Name", " border"), ("Visit hours a year", "0"), ("Visit hours a year", ""),
    ("East, km", "241"), ("North, km", "far"),
  ]
  tab = fill_in_new_site()
  for (field, mistake) in mistakes {
    correct = tab.value(field)
    tab.type(field, mistake)
    tab.click("Save")
    expect tab.is_visible("New site") and tab.count(css("#map .site")) == 6
    tab.type(field, correct)
  }

  tab.click("Save")
  expect tab.count(css("#map .site")) == 7
}

test "a site needs a machine, and one that's typed without Enter still counts" {
  tab = fill_in_new_site()
  tab.click(css(".chip-remove"))
  tab.press_in("Name", "enter")
  expect tab.is_visible("Add at least one machine type.")
  tab.type("Machine types", "Robot")
  tab.click("Save")
  expect tab.is_visible("Neu GmbH: uncovered")
}

test "a click on the small map fills in the spot, and a form that was left starts blank" {
  tab = fill_in_new_site()
  tab.point_at(css("#spot-picker"), 30.0, 140.0)
  tab.pointer_down()
  tab.pointer_up()
  expect (tab.value("East, km"), tab.value("North, km")) == ("30", "20")
  tab.click("Cancel")
  tab.click("Add site")
  expect (tab.value("Name"), tab.value("East, km")) == ("", "")
}

test "saving a site untouched changes nothing, and pinning it holds it against any pull" {
  tab = open_small()
  tab.click("Border: Anna Adler")
  tab.click("Edit")
  tab.click("Save")
  expect tab.is_disabled("Undo")
  tab.click("Edit")
  tab.click(pin_box)
  tab.click("Save")
  tab.type("Pull of Bernd Busch", "100")
  expect tab.is_visible("Border: Anna Adler") and tab.is_visible("Near: Bernd Busch")
}

test "a removed site comes back with Undo" {
  tab = open_small()
  tab.click("Border: Anna Adler")
  tab.click("Edit")
  tab.click("Remove")
  expect not tab.is_visible("Border: Anna Adler")
  tab.click("Undo")
  expect tab.is_visible("Border: Anna Adler")
}

test "a space in place of the years doesn't end the relationship" {
  tab = open_small()
  tab.click("Loyal: Anna Adler")
  tab.click("Edit")
  tab.type("Years with them", " ")
  tab.click("Save")
  tab.reload()
  expect tab.is_visible("Loyal: Anna Adler")
}

test "a form that was left open doesn't take back a reassignment that another tab carried out" {
  set_time_limit(120s)
  tab = open_small()
  tab.click("Border: Anna Adler")
  tab.click("Edit")
  other = open_tab("/")
  other.type("Pull of Bernd Busch", "13")
  carry_out_plan(other)
  tab.type("Visit hours a year", "77")
  tab.click("Save")
  expect other.is_visible(nobody_changes_hands)
}

fn years_and_pin(tab: BrowserTab) -> (Text, Bool) {
  (tab.value("Years with them"), tab.is_checked(pin_box))
}

test "a new engineer doesn't inherit the years and the pin, and the old one gets them back" {
  set_time_limit(120s)
  tab = open_tab("/")
  edit_site(tab, "Beck & Söhne")
  tab.click(pin_box)
  tab.click("Save")
  tab.click("Edit")
  tab.type("Engineer today", "Jonas Weber")
  expect years_and_pin(tab) == ("0", false)
  tab.type("Engineer today", "Nobody yet")
  tab.type("Engineer today", "Miriam Vogt")
  expect years_and_pin(tab) == ("19", true)
  tab.type("Engineer today", "Jonas Weber")
  tab.type("Years with them", "2")
  tab.click("Save")
  expect record_of(tab, "Beck & Söhne") == ("Jonas Weber", 2, false)
}

test "whoever is chosen after whom, they get only the history that the form opened with for them" {
  set_time_limit(120s)
  opened: Relationship? = each(
    some(Relationship { engineer_id: anna.id, years: 7, is_pinned: true }),
    some(Relationship { engineer_id: bernd.id, years: 3 }),
    none,
  )
  team = [anna, bernd, Engineer { ..bernd, id: 3, name: "Carla Claus" }]
  tab = open_with(Region(team, [Site { ..border, relationship: opened }]))
  edit_site(tab, "Border")

  // Each choice follows each of the others once. No engineer has the id 0, which is "Nobody yet".
  for step, id in [3, 0, 1, 0, 2, 0, 3, 1, 2, 1, 3, 2, 3] {
    name = team.first_where(it => it.id == id)?.name
    tab.type("Engineer today", name else "Nobody yet")
    if name is none { continue }
    expect years_and_pin(tab)
      == if opened is some(it) and it.engineer_id == id {
        ("{it.years}", it.is_pinned)
      } else {
        ("0", false)
      }

    tab.type("Years with them", ["41", "many", ""][step % 3])
    tab.click(pin_box)
  }
}

const form_warning = "dialog .warning"
const card_warning = ".inspector .warning"

fn listed_today(tab: BrowserTab) -> List<Text> {
  tab.click(role(:tab, "Sites"))
  cells = rows(tab, ".sites").map(row => "{row.split_text(" | ").list()[2]}")
  tab.click(role(:tab, "Map"))
  cells
}

test "a pin to an untrained engineer is warned of in three places, until they're trained" {
  set_time_limit(120s)
  tab = open_tab("/")
  edit_site(tab, "Beck & Söhne")
  tab.click(pin_box)
  tab.type("Machine types", "Press,")
  expect tab.texts(css(form_warning))
    == ["Miriam Vogt isn't trained on Press, so no plan can leave the site with them."]
  tab.press_in("Name", "enter")
  expect tab.is_visible("Beck & Söhne: Jonas Weber")
  expect tab.texts(css(card_warning))
    == ["The pin has no effect, since Miriam Vogt isn't trained on Press."]
  expect listed_today(tab)[5] == "Miriam Vogt pin has no effect"

  train(tab, "Miriam Vogt", "Press")
  expect tab.is_visible("Beck & Söhne: Miriam Vogt")
  expect listed_today(tab)[5] == "Miriam Vogt pinned"
  edit_site(tab, "Beck & Söhne")
  expect tab.count(css("{form_warning}, {card_warning}")) == 0
}

test "whatever the machines, the page warns just where the plan can't keep to today's engineer" {
  set_time_limit(120s)
  is_pinned = each(true, false)

  // Anna knows Lathe and Laser. Bernd can take over the third site, and nobody the last two.
  cases: List<(List<Text>, Text?)> = [
    (["Laser"], none),
    (["Laser", "Lathe"], none),
    (["Lathe", "Press"], "Press"),
    (["Press", "Laser"], "Press"),
    (["Press", "Lathe", "Welder"], "Press, Welder"),
  ]
  relationship = Relationship { engineer_id: anna.id, years: 4, is_pinned }
  sites = List.filled_by(cases.size, i => {
    Site { ..border, id: i, name: "Site {i}", machines: cases[i].0, relationship }
  })

  tab = open_with(Region([anna, bernd], sites))
  listed = listed_today(tab)
  for i, (_, missing) in cases {
    expect tab.is_visible("Site {i}: Anna Adler") == (missing is none)
    badge = if not is_pinned {
      ""
    } else if missing is none {
      " pinned"
    } else {
      " pin has no effect"
    }

    expect listed[i] == "Anna Adler{badge}"
    pick_site(tab, "Site {i}")
    expect tab.count(css(card_warning)) == if is_pinned and missing is not none { 1 } else { 0 }
    tab.click("Edit")
    expect tab.texts(css(form_warning)).first() == missing.map(
      it => "Anna Adler isn't trained on {it}, so no plan can leave the site with them."
    )
    tab.click("Cancel")
  }
}

test "the form's warning follows the engineer who's chosen, and a type's spelling doesn't raise it" {
  tab = fill_in_new_site()
  expect tab.count(css(form_warning)) == 0
  tab.type("Engineer today", "Anna Adler")
  expect tab.has_text(css(form_warning), "Anna Adler isn't trained on Press,")
  tab.type("Engineer today", "Bernd Busch")
  expect tab.count(css(form_warning)) == 0

  // Saving would spell the new type as another tab has since done.
  tab.type("Machine types", "robot,")
  expect tab.has_text(css(form_warning), "Bernd Busch isn't trained on robot,")
  train(open_tab("/"), "Bernd Busch", "Robot")
  expect tab.count(css(form_warning)) == 0
}

test "a warning that appears as Save is pressed doesn't make the press miss" {
  tab = open_small()
  edit_site(tab, "Border")
  tab.type("Machine types", "Robot")
  button = tab.bounding_box("Save")
  tab.point_at("Save", button.width / 2.0, each(0.15, 0.85) * button.height)
  tab.pointer_down()
  wait(100ms)
  tab.pointer_up()
  expect tab.is_visible("Border: uncovered")
}

test "a new site's problems are given one at a time: its name, its machines, then its numbers" {
  set_time_limit(120s)
  tab = open_tab("/")
  begin_site(tab, " ", at(100, 100))
  for (field, typed, problem) in [
    ("Visit hours a year", " ", "Give the site a name."),
    ("Name", "lenz optik", "There's already a site called Lenz Optik."),
    ("Name", "Neu", "Add at least one machine type."),
    ("Machine types", "Mill,", "Fill in every number."),
  ] {
    tab.type(field, typed)
    tab.click("Save")
    expect tab.texts(css("dialog .alert")) == [problem]
  }

  tab.type("Visit hours a year", "60")
  tab.click("Save")
  expect tab.texts(css(".inspector h2, .verdict"))
    == ["Neu", "Has no engineer today. Goes to Jonas Weber, at 5 h of driving a year."]
  expect loads(tab) == "76% 130% 63% 111% 77% 72%"
}
