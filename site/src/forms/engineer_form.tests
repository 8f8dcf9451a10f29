import test_tabs { css, open_tab }
import ../map/pointer { point_at }
import ../pages {
  begin_engineer, edit_engineer, edit_site, loads, notices, open_small, open_with, pin_box,
  question, record_of, rows, stored_region,
}
import ../rules/fixtures { anna, at, border }
import ../rules/region { Region, Relationship, Site }

with test_tabs

test "a new engineer needs a name of their own, and gets a new color and the sites near home" {
  tab = open_small()
  begin_engineer(tab, "anna adler", at(85, 86))
  tab.type("Trained on", "Lathe,")
  tab.click("Save")
  expect tab.is_visible("There's already an engineer called Anna Adler.")
  tab.type("Name", "Özlem van Dyk")
  tab.click("Save")
  expect tab.count(css(`[aria-label="Border: Özlem van Dyk"] .dot.tint-2`)) == 1
  expect tab.texts(css(".pull-row small"))
    == ["3 sites · 896 h", "1 site · 307 h", "1 site · 310 h"]
  expect tab.texts(css("#map .initials")) == ["AA", "BB", "ÖD"]
}

test "more training covers an uncovered site, and leaves the pull as it was" {
  tab = open_small()
  tab.type("Pull of Bernd Busch", "7")
  tab.click("Home of Bernd Busch")
  tab.click("Edit")
  tab.type("Trained on", "Laser,")
  tab.press_in("Name", "enter")
  expect tab.is_visible("Mixed: Bernd Busch") and tab.is_visible("every site is served")
  expect tab.value("Pull of Bernd Busch") == "7"
}

test "a removed engineer's sites go to whoever is trained, and the rest are flagged" {
  tab = open_small()
  tab.click("Home of Anna Adler")
  tab.click("Edit")
  tab.click("Remove")
  tab.click("Remove engineer")
  expect tab.is_visible("Near: Bernd Busch") and tab.is_visible("Optics: uncovered")
  expect rows(tab, ".handovers")[0] == "Near | Nobody | Bernd Busch | 0 | 600 h | +347 h"
  tab.click("Undo")
  expect tab.is_visible("Loyal: Anna Adler")
}

test "removing an engineer who has customers asks first, and says what would be lost" {
  set_time_limit(120s)
  tab = open_tab("/")
  edit_site(tab, "Lang Fördertechnik")
  tab.click(pin_box)
  tab.click("Save")
  before = stored_region(tab)
  edit_engineer(tab, "Jonas Weber")
  tab.click("Remove")
  expect stored_region(tab)?.engineers.size == 6
  expect tab.texts(css("{question} :is(h2, p)")) == [
    "Remove Jonas Weber?",
    "This erases the history of 15 customers: 75 years in all, and 1 pinned.",
  ]

  tab.click(css("{question} button", text: "Cancel"))
  expect tab.value("Name") == "Jonas Weber" and stored_region(tab) == before
  tab.click("Remove")
  tab.click("Remove engineer")
  expect tab.count(css("dialog")) == 0 and tab.count(css("#map .home")) == 5
  expect stored_region(tab)?.sites.count(site => site.relationship is none) == 16
  tab.click("Undo")
  expect stored_region(tab) == before
  expect record_of(tab, "Lang Fördertechnik") == ("Jonas Weber", 12, true)
}

test "an engineer who has sites only in the plan is removed without a question" {
  set_time_limit(120s)
  tab = open_tab("/")
  begin_engineer(tab, "Nele Neu", at(116, 98))
  tab.type("Trained on", "Mill,")
  tab.click("Save")
  tab.type("Pull of Nele Neu", "100")
  expect tab.is_visible("Sauer Zylinder: Nele Neu")
  edit_engineer(tab, "Nele Neu")
  tab.click("Remove")
  expect tab.count(css("dialog")) == 0 and tab.count(css("#map .home")) == 6
}

test "one customer on record is enough to ask, even with no years, or if nobody can serve them" {
  (years, machine, loss) = each((0, "Lathe", "0 years"), (1, "Welder", "1 year"))
  relationship = Relationship { engineer_id: anna.id, years }
  tab = open_with(Region([anna], [Site { ..border, machines: [machine], relationship }]))
  edit_engineer(tab, "Anna Adler")
  tab.click("Remove")
  expect tab.texts(css("{question} p")) == ["This erases the history of 1 customer: {loss} in all."]
}

test "the question has the saved name, and any kind of no leaves what was typed" {
  tab = open_small()
  edit_engineer(tab, "Anna Adler")
  tab.type("Name", "Anna Amsel")
  tab.click("Remove")
  expect tab.is_visible("Remove Anna Adler?")
  if each(true, false) {
    tab.press("escape")
  } else {
    tab.click(css("{question} button", text: "Cancel"))
  }

  expect tab.count(css(question)) == 0 and tab.value("Name") == "Anna Amsel"
  tab.click("Cancel")
  expect tab.is_disabled("Undo") and tab.texts(css(".inspector h2")) == ["Anna Adler"]
}

test "an engineer who's added from the map needs a name but no training, and is removed unasked" {
  set_time_limit(120s)
  tab = open_tab("/")
  point_at(tab, at(30, 110))
  tab.right_click(css("#map"))
  tab.click("Add an engineer here")
  expect ["East, km", "North, km", "Hours a year"].map(field => tab.value(field))
    == ["30", "110", "1500"]
  tab.click("Save")
  expect tab.texts(css("dialog .alert")) == ["Give the engineer a name."]
  tab.type("Name", "Ada")
  tab.click("Save")
  expect tab.texts(css(".inspector header small")) == ["No training · 1,500 h a year"]
  expect loads(tab) == "76% 126% 63% 111% 77% 72% 0%"
  tab.click("Edit")
  tab.click("Remove")
  expect tab.count(css("dialog")) == 0 and notices(tab) == ["Removed Ada. Undo brings them back."]
}
