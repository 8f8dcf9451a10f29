import test_tabs
import ./pages { open_small, store_region, stored_region }
import ./rules/fixtures { bernd, near, small_region }

with test_tabs

test "whatever is asked about the region, a yes does nothing once another tab has changed it" {
  set_time_limit(120s)
  (clicks, yes): (List<Text>, Text) = each(
    (["Carry out this plan"], "Carry it out"),
    (["Files", "Start with an empty grid"], "Replace"),
    (["Files", "Start with the sample"], "Replace"),
    (["About Anna Adler", "Edit", "Remove"], "Remove engineer"),
  )
  asked_about = small_region().with_pull(bernd.id, 13)
  var with_new_site = asked_about
  with_new_site.put_site(region.Site { ..near, id: 99, name: "Neu" })
  tab = open_small()
  for theirs in [with_new_site, asked_about.with_weights(Weights { familiarity: 0.0 })] {
    store_region(tab, asked_about)
    for target in clicks { tab.click(target) }
    store_region(tab, theirs)
    tab.click(yes)
    expect stored_region(tab) == theirs
    expect tab.is_visible("Nothing was done, since another tab has made a change meanwhile.")
    tab.press("escape")  // An engineer's form is still open.
  }
}

test "a tab that once had no room doesn't erase what another has saved since" {
  tab = open_small()
  tab.set_storage_full(true)
  tab.type("Pull of Bernd Busch", "13")
  tab.set_storage_full(false)
  theirs = small_region().with_site_at(near.id, bernd.home)
  store_region(tab, theirs)
  tab.type("Pull of Bernd Busch", "14")
  expect stored_region(tab) == theirs
  expect tab.screen().contains("couldn't be saved")
}

test "whatever an arrow key moves, each time that it's held is one step to undo" {
  set_time_limit(120s)
  target = each(
    "Pull of Bernd Busch",
    "Weight of distance",
    "Weight of familiarity",
    "Near: Anna Adler",
    "Home of Anna Adler",
  )
  tab = open_small()
  var before = List<Region?>()
  for _ in 0..2 {
    before.push(stored_region(tab))
    tab.focus(target)
    tab.key_down("right")
    for _ in 0..3 { tab.key_repeat("right") }
    tab.key_up("right")
    expect not before.has(stored_region(tab))
  }

  for earlier in reverse before {
    tab.click("Undo")
    expect stored_region(tab) == earlier
  }

  expect tab.is_disabled("Undo")
}
