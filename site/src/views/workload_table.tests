import test_tabs
import ../pages { open_small, rows }

with test_tabs

test "each engineer's hours are listed, with their load today and in the plan" {
  tab = open_small()
  tab.type("Pull of Bernd Busch", "13")
  tab.click("Engineers")
  expect rows(tab, ".workloads") == [
    "Anna Adler | Lathe, Laser | 0 | 3 | 740 h | 156 h | 1,000 h | 128% | 90%",
    "Bernd Busch | Lathe, Press | +13 | 2 | 540 h | 159 h | 800 h | 39% | 88%",
  ]
  tab.click("Edit Bernd Busch")
  expect tab.value("Hours a year") == "800"
}
