import test_tabs { css }
import ../pages { nobody_changes_hands, open_small, open_with, rows }
import ../rules/fixtures { anna, bernd, border, small_region }
import ../rules/region { Engineer, Site }

with test_tabs

test "the customers who would change hands are listed, with the longest-standing first" {
  tab = open_small()
  expect tab.is_visible(nobody_changes_hands)
  tab.type("Pull of Bernd Busch", "31")
  expect rows(tab, ".handovers") == [
    "Loyal | Anna Adler | Bernd Busch | 25 | 120 h | −13 h",
    "Border | Anna Adler | Bernd Busch | 1 | 300 h | +17 h",
  ]
}

test "a customer whose engineer lacks the training is flagged, and listed as a loss" {
  var area = small_region()
  area.put_engineer(Engineer { ..anna, training: ["Lathe"] })
  tab = open_with(area)
  expect rows(tab, ".handovers") == ["Optics | Anna Adler | Uncovered | 2 | 20 h | −16 h"]
  expect tab.texts(css(".uncovered li")) == [
    "Optics is uncovered (20 h a year). It needs someone who is trained on Lathe + Laser.",
    "Mixed is uncovered (70 h a year). It needs someone who is trained on Laser + Press.",
  ]
}

test "a customer's name isn't cut short" {
  var area = small_region().with_pull(bernd.id, 13)
  area.put_site(Site { ..border, name: "Albrecht Drehteile GmbH, Werk Ulm" })
  expect not open_with(area).overflows_horizontally(css(".handovers tbody :is(td, th)"))
}
