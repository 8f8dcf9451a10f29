import test_tabs { BrowserTab, css, open_tab, wait }
import ../pages {
  carry_out_plan, edit_site, loads, nobody_changes_hands, open_small, pin_box, place, record_of,
  rows, stored_region, train,
}
import ../rules/fixtures { loyal }

with test_tabs

test "the figures and workloads start as they are today" {
  tab = open_small()
  expect tab.texts(css(".figure")) == ["39–128%", "1 of 2", "298 h", "0 of 6", "1"]
  expect tab.texts(css(".pull-row small")) == ["4 sites · 1,271 h", "1 site · 307 h"]
  expect tab.texts(css(".pull-row .alarm")) == ["128%"]
}

test "raising a pull draws in customers, and the figures say what that costs" {
  tab = open_small()
  tab.type("Pull of Bernd Busch", "31")
  expect tab.texts(css(".pull-row small")) == ["2 sites · 736 h", "3 sites · 846 h"]
  expect tab.texts(css(".pull-row .load")) == ["74%", "106%"]
  expect tab.texts(css(".pull-row .reading")) == ["0", "+31"]
  expect tab.texts(css(".figure")) == ["74–106%", "1 of 2", "302 h", "2 of 6", "1"]
  expect tab.texts(css(".figures .note")) == [
    "today 39–128%",
    "today 1",
    "+4 h on today",
    "26 years at stake",
    "nobody is trained",
  ]
}

test "a workload's bar ends as far past the capacity line as the engineer is overloaded" {
  tab = open_small()
  [visits, driving, capacity] = ["visits", "driving", "capacity"].map(
    part => tab.bounding_box(css(".pull-row.tint-0 .{part}"))
  ) else panic("there are three")
  hours_per_pixel = 1000.0 / (capacity.x - visits.x)
  expect (visits.width * hours_per_pixel).round() == 1040.0
  expect (driving.width * hours_per_pixel).round() == 231.0
}

test "less familiarity, or more distance, sends the loyal customer to the nearer engineer" {
  (slider, setting) = each(("Weight of familiarity", "0.7"), ("Weight of distance", "2.6"))
  tab = open_small()
  tab.type(slider, setting)
  expect tab.texts(css(".pull-row small")) == ["3 sites · 1,111 h", "2 sites · 454 h"]
  tab.reload()
  expect tab.value(slider) == setting
}

test "one drag of a slider is one step to undo and redo" {
  tab = open_small()
  slider = "Pull of Bernd Busch"
  width = tab.bounding_box(slider).width
  tab.point_at(slider, width / 2.0, 10.0)
  tab.pointer_down()
  for share in [0.6, 0.8, 1.0] { tab.point_at(slider, width * share, 10.0) }
  tab.pointer_up()
  expect tab.value(slider) == "100"
  tab.press("ctrl+z")
  expect tab.value(slider) == "0" and tab.is_disabled("Undo")
  tab.click("Redo")
  expect tab.value(slider) == "100" and tab.is_disabled("Redo")
}

test "two tabs keep each other's changes, and neither can undo the other's" {
  first = open_small()
  second = open_tab("/")
  first.type("Pull of Anna Adler", "-5")
  second.type("Pull of Bernd Busch", "9")
  expect first.texts(css(".pull-row .reading")) == ["−5", "+9"]
  expect first.is_disabled("Undo")
  second.click("Undo")
  expect first.texts(css(".pull-row .reading")) == ["−5", "0"]
}

test "Balance evens the workloads in one step, and says so when it can do no more" {
  tab = open_small()
  tab.click("Balance")
  wait(2s)
  expect tab.texts(css(".pull-row .load")) == ["90%", "88%"]
  expect tab.is_visible("Workloads are now 88–90%.")
  tab.click("Balance")
  expect tab.is_visible("No better pulls were found with these weights.")
  tab.click("Undo")
  expect tab.texts(css(".pull-row .reading")) == ["0", "0"] and tab.is_disabled("Undo")
}

fn pulls(tab: BrowserTab) -> Text { tab.texts(css(".pull-row .reading")).join(" ") }

fn balance_and_wait(tab: BrowserTab) {
  tab.click("Balance")
  wait(2s)
}

test "Balance sets the sample's pulls, and a second press leaves them, with nothing more to undo" {
  set_time_limit(120s)
  tab = open_tab("/")
  balance_and_wait(tab)
  expect (pulls(tab), loads(tab)) == ("−12 −15 +23 −24 +17 +13", "86% 92% 90% 85% 87% 98%")
  balance_and_wait(tab)
  expect tab.is_visible("No better pulls were found with these weights.")
  expect pulls(tab) == "−12 −15 +23 −24 +17 +13"
  tab.click("Undo")
  expect loads(tab) == "76% 126% 63% 111% 77% 72%"
}

test "Balance reaches the same loads by other pulls when a site of the sample is placed" {
  set_time_limit(120s)
  tab = open_tab("/")
  place(tab, "Lang Fördertechnik", "Jonas Weber")
  balance_and_wait(tab)
  expect (pulls(tab), loads(tab)) == ("−2 −20 +18 −20 +12 +17", "86% 92% 90% 85% 87% 98%")
}

test "Balance follows the weights" {
  set_time_limit(120s)
  tab = open_tab("/")
  tab.type("Weight of familiarity", "0")
  balance_and_wait(tab)
  expect (pulls(tab), loads(tab)) == ("−14 −5 +22 −21 +13 +11", "91% 88% 81% 90% 94% 88%")
}

test "an Undo while the borders are still moving isn't overwritten" {
  tab = open_small()
  tab.click("Balance")
  wait(400ms)
  tab.click("Undo")
  expect tab.texts(css(".pull-row .reading")) == ["0", "0"]
  wait(2s)
  expect tab.texts(css(".pull-row .reading")) == ["0", "0"]
}

test "Reset pulls leaves the weights alone" {
  tab = open_small()
  tab.type("Pull of Bernd Busch", "31")
  tab.type("Weight of distance", "1.5")
  tab.click("Reset pulls")
  wait(2s)
  expect tab.texts(css(".reading")) == ["0", "0", "1.5 a minute", "2.0 a year"]
}

test "a plan that's carried out becomes what later plans are compared with" {
  tab = open_small()
  expect tab.is_disabled("Carry out this plan")
  tab.type("Pull of Bernd Busch", "13")
  carry_out_plan(tab)
  expect tab.texts(css(".figure")) == ["88–90%", "0 of 2", "315 h", "0 of 6", "1"]
  expect tab.texts(css(".figures .note"))[..3] == ["today 88–90%", "today 0", "same as today"]
}

test "two moves of the same slider are two steps to undo" {
  tab = open_small()
  tab.press_in("Pull of Bernd Busch", "right")
  tab.press("right")
  tab.click("Undo")
  expect tab.value("Pull of Bernd Busch") == "1"
}

test "a yes doesn't carry out a plan that another tab has made since the question" {
  set_time_limit(120s)
  tab = open_small()
  tab.type("Pull of Bernd Busch", "13")
  tab.click("Carry out this plan")
  open_tab("/").type("Pull of Bernd Busch", "100")
  tab.click("Carry it out")
  expect stored_region(tab)?.site(loyal.id) == loyal
}

// In the sample, Beck & Söhne have had Miriam Vogt for 19 years, and nobody knows a Welder.
fn carry_out_with_beck_uncovered() -> BrowserTab {
  tab = open_tab("/")
  edit_site(tab, "Beck & Söhne")
  tab.click(pin_box)
  tab.type("Machine types", "Welder,")
  tab.press_in("Name", "enter")
  tab.type("Pull of Anke Brandt", "5")
  carry_out_plan(tab)
  tab
}

test "a customer who's uncovered keeps their engineer, years and pin when a plan is carried out" {
  set_time_limit(120s)
  tab = carry_out_with_beck_uncovered()
  expect record_of(tab, "Lang Fördertechnik") == ("Anke Brandt", 0, false)
  expect record_of(tab, "Beck & Söhne") == ("Miriam Vogt", 19, true)
  expect record_of(tab, "Zorn Leichtbau") is none
  expect tab.texts(css(".uncovered strong")) == ["Beck & Söhne", "Zorn Leichtbau"]
  expect rows(tab, ".handovers") == ["Beck & Söhne | Miriam Vogt | Uncovered | 19 | 120 h | −36 h"]
  expect tab.is_disabled("Carry out this plan")

  // Her 120 h there and 36 h of driving count today, but not in the plan.
  tab.click("Engineers")
  expect rows(tab, ".workloads")[2].ends_with("| 63% | 53%")
}

test "an uncovered customer stays with their engineer, once they and a nearer one are trained" {
  set_time_limit(120s)
  tab = carry_out_with_beck_uncovered()
  tab.reload()
  for name in ["Miriam Vogt", "Jonas Weber"] { train(tab, name, "Welder") }
  expect tab.is_visible("Beck & Söhne: Miriam Vogt")
  expect tab.is_visible(nobody_changes_hands)
  expect tab.texts(css(".uncovered strong")) == ["Zorn Leichtbau"]
}

test "an uncovered customer's history ends when another engineer takes them over" {
  set_time_limit(120s)
  tab = carry_out_with_beck_uncovered()
  train(tab, "Jonas Weber", "Welder")
  expect rows(tab, ".handovers")
    == ["Beck & Söhne | Miriam Vogt | Jonas Weber | 19 | 120 h | −18 h"]
  carry_out_plan(tab)
  expect record_of(tab, "Beck & Söhne") == ("Jonas Weber", 0, false)
}
