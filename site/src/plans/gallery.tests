import test_tabs { css, open_tab, wait }
import ../pages { edit_engineer, open_small, place, placements, rows, save_plan }

with test_tabs

test "a saved plan lists its driving, workloads and reassignments, whatever is edited later" {
  tab = open_small()
  tab.type("Pull of Bernd Busch", "13")
  save_plan(tab, name: "Spring")
  tab.click("Border: Bernd Busch")
  tab.click("Edit")
  tab.click("Remove")
  tab.reload()
  tab.click("Plans")
  expect tab.texts(css(".figure")) == ["88–90%", "0 of 2", "315 h", "1 of 6", "1"]
  expect rows(tab, ".workloads")[1]
    == "Bernd Busch | Lathe, Press | +13 | 2 | 540 h | 159 h | 800 h | 39% | 88%"
  expect rows(tab, ".handovers") == ["Border | Anna Adler | Bernd Busch | 1 | 300 h | +17 h"]
  expect tab.count(css(".report .ring.tint-0 + .dot.tint-1")) == 1
  expect tab.has_text(css(".report hgroup"), "distance 1.0 a minute · familiarity 2.0 a year")
  expect tab.texts(css(".figures .note"))[..3] == ["today 39–128%", "today 1", "+17 h on today"]
  expect tab.texts(css(".uncovered strong")) == ["Mixed"]
  expect tab.is_visible(css(".report .warning"))
}

test "plans are compared side by side, and one's sliders can be brought back" {
  tab = open_small()
  tab.type("Pull of Bernd Busch", "13")
  save_plan(tab, name: "Spring")
  tab.type("Pull of Bernd Busch", "31")
  save_plan(tab, name: " ")
  tab.click("View")
  expect tab.texts(css(".report h2")) == ["Plan 2"]
  expect tab.texts(css(".plan-card b")) == ["88–90%", "315 h", "1", "74–106%", "302 h", "2"]
  expect ["Spring", "Plan 2"].map(name => tab.count(css("[aria-label='Open {name}'] .ring")))
    == [1, 2]
  tab.click("Open Spring")
  expect not tab.is_visible(css(".report .warning"))
  tab.click("Use this plan")
  wait(2s)
  expect tab.value("Pull of Bernd Busch") == "13"
}

test "a plan is deleted only once that's confirmed" {
  tab = open_small()
  tab.type("Pull of Bernd Busch", "13")
  save_plan(tab, name: "Spring")
  tab.click("Plans")
  tab.click("Delete")
  tab.click("Cancel")
  tab.click("Delete")
  tab.click("Delete plan")
  expect tab.is_visible("No saved plans yet")
}

test "plans that two tabs save are both kept" {
  first = open_small()
  first.click("Save plan")
  second = open_tab("/")
  second.type("Pull of Bernd Busch", "13")
  save_plan(second, name: "Theirs")
  first.click("Save")
  first.click("Plans")
  expect first.texts(css(".plan-card strong")) == ["Theirs", "Plan 2"]
}

test "a plan that there's no room for isn't called saved, and can be tried again" {
  tab = open_small()
  tab.click("Save plan")
  tab.set_storage_full(true)
  tab.click("Save")
  expect not tab.is_visible("View")
  tab.set_storage_full(false)
  tab.click("Save")
  tab.click("View")
  expect tab.texts(css(".plan-card strong")) == ["Plan 1"]
}

test "the dialog says so when there's no room for another plan" {
  tab = open_small()
  tab.type("Pull of Bernd Busch", "13")
  save_plan(tab, name: "Spring")
  tab.click("Save plan")
  tab.set_storage_full(true)
  tab.click("Save")
  expect tab.has_text(css("dialog"), "couldn't be saved")
}

test "using a plan replaces the placements in one step, and says if it leaves any out" {
  set_time_limit(120s)
  notice = "1 of the plan's placements can no longer be made."
  tab = open_small()
  for name in ["Border", "Stamping"] { place(tab, name, "Bernd Busch") }
  tab.type("Pull of Bernd Busch", "5")
  save_plan(tab, name: "Spring")
  tab.click("Release all")
  place(tab, "Loyal", "Anna Adler")
  tab.click("Plans")
  expect not tab.is_visible(css(".report .warning"))
  tab.click("Use this plan")
  expect placements(tab) == ["Border: Bernd Busch", "Stamping: Bernd Busch"]
  expect not tab.is_visible(notice)
  tab.click("Undo")
  expect placements(tab) == ["Loyal: Anna Adler"]

  edit_engineer(tab, "Bernd Busch")
  tab.click("Remove: Lathe")
  for target in ["Save", "Plans", "Use this plan"] { tab.click(target) }
  expect placements(tab) == ["Stamping: Bernd Busch"] and tab.is_visible(notice)
}
