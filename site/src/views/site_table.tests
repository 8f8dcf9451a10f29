import test_tabs { css }
import ../pages { open_small, rows }

with test_tabs

test "each site is listed once, with today's engineer and the plan's" {
  tab = open_small()
  tab.type("Pull of Bernd Busch", "13")
  tab.click("Sites")
  expect rows(tab, ".sites") == [
    "Border | Lathe | Anna Adler | Bernd Busch | 1 | 300 h | 92 h",
    "Loyal | Lathe | Anna Adler | Anna Adler | 25 | 120 h | 40 h",
    "Mixed | Laser, Press |  | Uncovered |  | 70 h | ",
    "Near | Lathe | Anna Adler | Anna Adler | 3 | 600 h | 100 h",
    "Optics | Lathe, Laser | Anna Adler | Anna Adler | 2 | 20 h | 16 h",
    "Stamping | Press | Bernd Busch | Bernd Busch | 8 | 240 h | 67 h",
  ]
}

test "a site can be searched for and edited" {
  tab = open_small()
  tab.click("Sites")
  tab.type(css("input[type=search]"), "stamp")
  tab.click("Edit Stamping")
  tab.type("Visit hours a year", "120")
  tab.type("Engineer today", "Anna Adler")
  tab.type("Years with them", "4")
  tab.click("Save")
  expect rows(tab, ".sites") == ["Stamping | Press | Anna Adler | Bernd Busch | 4 | 120 h | 33 h"]
}
