// The Relieve button, and what becomes of the placements that it makes.
import test_tabs { BrowserTab, css, open_tab, role, wait }
import ./pages {
  begin_engineer, begin_site, carry_out_plan, edit_engineer, edit_site, loads, nobody_changes_hands,
  open_with, pin_box, place, placements, record_of, rows, save_plan, stored_region,
}
import ./rules/fixtures { at }
import ./rules/region { Engineer, Region }
import ./rules/sample { sample_region }

with test_tabs

const three_moves: List<Text> = [
  "Kaiser Bremsen: Anke Brandt",
  "Nagel Walzen: Dieter Hofmann",
  "Zeller Uhrwerke: Miriam Vogt",
]

// Each customer who would change hands, and who to.
fn reassigned(tab: BrowserTab) -> List<Text> {
  rows(tab, ".handovers")
    .map(row => {
      cells = row.split_text(" | ").list()
      "{cells[0]}: {cells[2]}"
    })
    .sorted()
}

test "Relieve ends the sample's overloads in one step, and a second press changes nothing" {
  set_time_limit(120s)
  tab = open_tab("/")
  tab.click("Relieve")
  expect tab.is_visible("Moved 3 sites, and held 0. Nobody is overloaded.")
  expect placements(tab) == three_moves and loads(tab) == "94% 99% 75% 94% 77% 98%"
  expect tab.texts(css(".figure"))[2] == "1,378 h" and tab.is_visible("9 years at stake")
  expect tab.texts(css(".pull-row .reading")) == List.filled(6, "0")
  tab.click("Relieve")
  expect tab.is_visible("Moved 0 sites, and held 0. Nobody is overloaded.")
  expect placements(tab) == three_moves
  tab.click("Undo")
  expect stored_region(tab) == sample_region() and tab.is_disabled("Undo")
}

test "Relieve leaves a pinned site and a placed one where they are" {
  set_time_limit(120s)
  tab = open_tab("/")
  edit_site(tab, "Kaiser Bremsen")
  tab.click(pin_box)
  tab.click("Save")
  expect tab.count(css(".bids button")) == 0
  place(tab, "Nagel Walzen", "Emre Yılmaz")
  expect tab.is_visible(nobody_changes_hands)
  tab.click("Relieve")
  expect reassigned(tab) == [
    "Geiger Ventile: Katrin Seidel placed",
    "Lang Fördertechnik: Anke Brandt placed",
    "Voss Dichtungen: Anke Brandt placed",
    "Zeller Uhrwerke: Miriam Vogt placed",
  ]
  expect tab.is_visible("5 sites placed") and loads(tab) == "100% 99% 75% 91% 90% 72%"
}

test "Relieve holds a site that a pull draws in, and its placements outlast carrying the plan out" {
  set_time_limit(120s)
  tab = open_tab("/")
  tab.type("Pull of Anke Brandt", "5")
  expect reassigned(tab) == ["Lang Fördertechnik: Anke Brandt"]
  tab.click("Relieve")
  expect tab.is_visible("Moved 3 sites, and held 1. Nobody is overloaded.")
  expect placements(tab) == (three_moves + ["Lang Fördertechnik: Jonas Weber"]).sorted()
  carry_out_plan(tab)
  expect record_of(tab, "Kaiser Bremsen") == ("Anke Brandt", 0, false)
  expect record_of(tab, "Nagel Walzen") == ("Dieter Hofmann", 0, false)
  expect record_of(tab, "Zeller Uhrwerke") == ("Miriam Vogt", 0, false)
  expect record_of(tab, "Lang Fördertechnik") == ("Jonas Weber", 12, false)
  expect tab.is_visible("4 sites placed")
  expect tab.is_visible(nobody_changes_hands)
  tab.click("Release all")
  expect reassigned(tab) == [
    "Kaiser Bremsen: Jonas Weber",
    "Lang Fördertechnik: Anke Brandt",
    "Nagel Walzen: Emre Yılmaz",
    "Zeller Uhrwerke: Jonas Weber",
  ]
}

test "a saved plan keeps Relieve's placements, and brings back those that can still be made" {
  set_time_limit(120s)
  as_saved = three_moves.map(it => "{it} placed")
  tab = open_tab("/")
  tab.click("Relieve")
  save_plan(tab)
  for target in ["Release all", "Plans"] { tab.click(target) }
  expect not tab.is_visible(css(".report .warning")) and reassigned(tab) == as_saved
  tab.click(role(:tab, "Map"))
  edit_engineer(tab, "Dieter Hofmann")
  for target in ["Remove: Grinder", "Save", "Plans", "Use this plan"] { tab.click(target) }
  wait(2s)
  expect placements(tab) == [three_moves[0], three_moves[2]]
  expect tab.is_visible("Nagel Walzen: Emre Yılmaz") and loads(tab) == "94% 99% 92% 111% 77% 53%"
  tab.click("Plans")
  expect tab.is_visible(css(".report .warning")) and reassigned(tab) == as_saved
}

test "in a team that's short of hands, Relieve says how many are still overloaded" {
  set_time_limit(120s)
  sample = sample_region()
  tab = open_with(
    Region(sample.engineers.map(it => Engineer { ..it, capacity: 1200 }), sample.sites)
  )
  tab.click("Relieve")
  expect placements(tab)
    == ["Lenz Optik: Miriam Vogt", "Nagel Walzen: Dieter Hofmann", "Zeller Uhrwerke: Miriam Vogt"]
  expect loads(tab) == "95% 139% 99% 117% 96% 90%"
  expect tab.is_visible("Moved 3 sites, and held 0. 2 engineers are still overloaded.")
}

test "a tie goes to the site and the engineer that were added first, if there's room" {
  set_time_limit(120s)
  (bens_hours, taker, expected) =
    each(("100", "Ben", "100% 100% 0%"), ("99", "Cem", "100% 0% 100%"))
  tab = open_with(Region.empty())
  for (name, hours) in [("Ada", "100"), ("Ben", bens_hours), ("Cem", "100")] {
    begin_engineer(tab, name, at(100, 80))
    tab.type("Hours a year", hours)
    tab.type("Trained on", "Mill,")
    tab.click("Save")
  }

  for name in ["Nord", "Ost"] {
    begin_site(tab, name, at(100, 80))
    tab.type("Visit hours a year", "100")
    tab.type("Machine types", "Mill,")
    tab.type("Engineer today", "Ada")
    tab.type("Years with them", "5")
    tab.click("Save")
  }

  tab.click("Relieve")
  expect placements(tab) == ["Nord: {taker}"] and loads(tab) == expected
  expect tab.is_visible("Moved 1 site, and held 0. Nobody is overloaded.")
}
