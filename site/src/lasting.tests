import json
import test_tabs { BrowserTab, css, open_blank_tab }
import ./rules/fixtures { bernd, small_region }
import ./rules/plan { Plan }

with test_tabs

fn tab_with_earlier_work() -> BrowserTab {
  region = small_region().with_pull(bernd.id, 13)
  plans: List<Plan> = [Plan { id: 1, name: "Spring", saved_at: Moment.epoch(), region }]
  tab = open_blank_tab()
  tab.store(:local, "region", json.encode(region))
  tab.store(:local, "plans", json.encode(plans))
  tab
}

fn shows_earlier_work(tab: BrowserTab) -> Bool {
  pull = tab.value("Pull of Bernd Busch")
  tab.click("Plans")
  pull == "13" and tab.texts(css(".plan-card strong")) == ["Spring"]
}

test "what an earlier version saved is shown, and is moved over as soon as there's room" {
  tab = tab_with_earlier_work()
  tab.set_storage_full(each(false, true))
  tab.visit("/")
  expect shows_earlier_work(tab)
  tab.set_storage_full(false)
  tab.reload()
  expect shows_earlier_work(tab)
  expect tab.stored_keys(:local).is_empty()
}

test "what an earlier version saves later on replaces nothing, and isn't erased" {
  tab = tab_with_earlier_work()
  tab.visit("/")
  tab.store(:local, "plans", "[]")
  tab.reload()
  expect shows_earlier_work(tab) and tab.stored(:local, "plans") == "[]"
}
