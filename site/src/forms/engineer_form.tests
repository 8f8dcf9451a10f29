import test_tabs { css }
import ../pages { open_small, rows }

with test_tabs

test "a new engineer needs a name of their own, and gets a new color and the sites near home" {
  tab = open_small()
  tab.click("Add engineer")
  tab.type("Name", "anna adler")
  tab.type("Trained on", "Lathe,")
  tab.type("East, km", "85")
  tab.type("North, km", "86")
  tab.click("Save")
  expect tab.is_visible("There's already an engineer called Anna Adler.")
  tab.type("Name", "Özlem van Dyk")
  tab.click("Save")
  expect tab.count(css(`[aria-label="Border: Özlem van Dyk"] .dot.tint-2`)) == 1
  expect tab.texts(css(".pull-row small"))
    == ["3 sites · 896 h", "1 site · 307 h", "1 site · 310 h"]
  expect tab.texts(css("#map .initials")) == ["AA", "BB", "ÖD"]
}

test "more training covers an uncovered site, and leaves the pull as it was" {
  tab = open_small()
  tab.type("Pull of Bernd Busch", "7")
  tab.click("Home of Bernd Busch")
  tab.click("Edit")
  tab.type("Trained on", "Laser,")
  tab.press_in("Name", "enter")
  expect tab.is_visible("Mixed: Bernd Busch") and tab.is_visible("every site is served")
  expect tab.value("Pull of Bernd Busch") == "7"
}

test "a removed engineer's sites go to whoever is trained, and the rest are flagged" {
  tab = open_small()
  tab.click("Home of Anna Adler")
  tab.click("Edit")
  tab.click("Remove")
  expect tab.is_visible("Near: Bernd Busch") and tab.is_visible("Optics: uncovered")
  expect rows(tab, ".handovers")[0] == "Near | Nobody | Bernd Busch | 0 | 600 h | +347 h"
  tab.click("Undo")
  expect tab.is_visible("Loyal: Anna Adler")
}
