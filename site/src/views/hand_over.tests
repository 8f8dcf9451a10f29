// Handing an engineer's sites to a colleague, from the engineer's card.
import test_tabs { BrowserTab, css, open_tab, role, wait }
import ../pages {
  begin_engineer, edit_engineer, edit_site, loads, nobody_changes_hands, notices, open_small,
  open_with, pin_box, placements, record_of, rows, save_plan, stored_region,
}
import ../rules/fixtures { at, small_region }
import ../rules/region { Region }
import ../rules/sample { sample_region }

with test_tabs

const choice = "Colleague to stand in"

fn choose_colleague(tab: BrowserTab, giver: Str, colleague: Str) {
  tab.click("About {giver}")
  tab.type(choice, colleague)
}

fn press_hand_over(tab: BrowserTab, giver: Str, colleague: Str) {
  choose_colleague(tab, giver, colleague)
  tab.click("Hand over")
}

fn offered(tab: BrowserTab) -> List<Text> { tab.texts(css(".hand-over option:not([value=''])")) }

// The colleague's load as the card shows it, which is empty until one is chosen.
fn load_shown(tab: BrowserTab) -> Text {
  color = if tab.is_visible(css(".hand-over .alarm")) { " in red" } else { "" }
  tab.texts(css(".hand-over b")).join(" ") + color
}

fn count_placed_with(tab: BrowserTab, name: Str) -> Int {
  placements(tab).count(it => it.ends_with(": {name}"))
}

test "choosing a colleague shows their load, and Hand over places the sites in one step" {
  set_time_limit(120s)
  tab = open_tab("/")
  tab.click("About Dieter Hofmann")
  expect offered(tab)
    == ["Anke Brandt", "Jonas Weber", "Miriam Vogt", "Emre Yılmaz", "Katrin Seidel"]
  expect tab.is_disabled("Hand over") and load_shown(tab) == ""
  tab.type(choice, "Miriam Vogt")
  expect load_shown(tab) == "129% in red" and loads(tab) == "76% 126% 63% 111% 77% 72%"
  expect tab.is_visible("0 sites placed") and tab.is_disabled("Undo")
  tab.click("Hand over")
  expect tab.is_visible("8 sites were placed with Miriam Vogt.")
  expect loads(tab) == "76% 126% 129% 111% 77% 0%"
  expect tab.texts(css(".figure"))[2] == "1,509 h" and tab.is_visible("32 years at stake")
  expect rows(tab, ".handovers").map(it => it.contains("| Dieter Hofmann | Miriam Vogt placed |"))
    == List.filled(8, true)
  expect tab.is_disabled("Hand over")
  edit_site(tab, "Haas Wälzlager")
  expect (tab.value("Engineer today"), tab.value("Years with them")) == ("6", "19")
  expect record_of(tab, "Haas Wälzlager") == ("Dieter Hofmann", 19, false)
  tab.click("Cancel")
  tab.click("Undo")
  expect stored_region(tab) == sample_region() and tab.is_disabled("Undo")
}

test "a site that a pull drew in is handed over too, and the pull stays" {
  set_time_limit(120s)
  tab = open_tab("/")
  tab.type("Pull of Anke Brandt", "5")
  press_hand_over(tab, "Anke Brandt", "Miriam Vogt")
  expect tab.is_visible("8 sites placed") and loads(tab) == "0% 109% 197% 111% 77% 72%"
  expect rows(tab, ".handovers")
    .any(it => it.starts_with("Lang Fördertechnik | Jonas Weber | Miriam Vogt placed |"))
  expect tab.value("Pull of Anke Brandt") == "5"
}

test "a site that's placed with the engineer is handed over too" {
  set_time_limit(120s)
  tab = open_tab("/")
  tab.click("Relieve")
  expect placements(tab).size == 3 and placements(tab).has("Nagel Walzen: Dieter Hofmann")
  choose_colleague(tab, "Dieter Hofmann", "Emre Yılmaz")
  expect load_shown(tab) == "189% in red"
  tab.click("Hand over")
  expect tab.is_visible("9 sites were placed with Emre Yılmaz.")
  expect tab.is_visible("11 sites placed") and placements(tab).has("Nagel Walzen: Emre Yılmaz")
  listed = rows(tab, ".handovers")
  expect listed.size == 10 and not listed.any(it => it.starts_with("Nagel Walzen"))
  expect loads(tab) == "94% 99% 75% 189% 77% 0%" and tab.is_visible("38 years at stake")
}

test "another card opens with no colleague chosen, and sites can be handed back" {
  set_time_limit(120s)
  tab = open_tab("/")
  press_hand_over(tab, "Jonas Weber", "Katrin Seidel")
  expect tab.is_visible("15 sites placed") and loads(tab) == "76% 0% 63% 111% 231% 72%"
  tab.click("About Katrin Seidel")
  expect tab.value(choice) == "" and load_shown(tab) == "" and tab.is_disabled("Hand over")
  tab.type(choice, "Jonas Weber")
  tab.click("Hand over")
  expect tab.is_visible("24 sites placed") and loads(tab) == "76% 211% 63% 111% 0% 72%"
  expect rows(tab, ".handovers").size == 9
  tab.click("Undo")
  expect tab.is_visible("15 sites placed") and loads(tab) == "76% 0% 63% 111% 231% 72%"
}

test "sites that were handed over are saved, released and brought back like any placed ones" {
  set_time_limit(120s)
  tab = open_tab("/")
  press_hand_over(tab, "Dieter Hofmann", "Miriam Vogt")
  save_plan(tab)
  tab.reload()
  tab.click(role(:tab, "Map"))
  expect tab.is_visible("8 sites placed")
  tab.click("Release all")
  expect tab.is_visible(nobody_changes_hands) and placements(tab).is_empty()
  for target in ["Plans", "Use this plan"] { tab.click(target) }
  wait(2s)
  expect tab.is_visible("8 sites placed") and count_placed_with(tab, "Miriam Vogt") == 8
}

test "it takes a second engineer to offer Hand over, and a site to enable it" {
  set_time_limit(120s)
  tab = open_with(Region.empty())
  begin_engineer(tab, "Ada", at(100, 80))
  tab.click("Save")
  tab.click("About Ada")
  expect tab.texts(css(".inspector h2")) == ["Ada"]
  expect not tab.is_visible(css(".inspector select")) and not tab.is_visible("Hand over")
  begin_engineer(tab, "Ben", at(100, 80))
  tab.click("Save")
  choose_colleague(tab, "Ada", "Ben")
  expect offered(tab) == ["Ben"] and load_shown(tab) == "0%" and tab.is_disabled("Hand over")
}

test "the card and the notice say how many sites can't go, and the load leaves them out" {
  set_time_limit(120s)
  staying = "1 site that Bernd Busch isn't trained for and 1 pinned site can't be handed over."
  tab = open_small()
  edit_site(tab, "Near")
  for target in [pin_box, "Save"] { tab.click(target) }
  choose_colleague(tab, "Anna Adler", "Bernd Busch")
  expect load_shown(tab) == "106% in red" and tab.texts(css(".hand-over .warning")) == [staying]
  tab.click("Hand over")
  expect tab.is_visible("2 sites were placed with Bernd Busch. {staying}")
  expect placements(tab) == ["Border: Bernd Busch", "Loyal: Bernd Busch"]
  expect loads(tab) == "74% 106%" and record_of(tab, "Near") == ("Anna Adler", 3, true)
}

test "if no site can go, Hand over says so and leaves nothing to undo" {
  set_time_limit(120s)
  tab = open_small()
  press_hand_over(tab, "Bernd Busch", "Anna Adler")
  expect tab.is_visible(
    "0 sites were placed with Anna Adler. 1 site that Anna Adler isn't trained for can't be handed over."
  )
  expect stored_region(tab) == small_region() and tab.is_disabled("Undo")
}

test "the load that's shown is the one that results, even while the borders are gliding" {
  set_time_limit(120s)
  tab = open_tab("/")
  choose_colleague(tab, "Jonas Weber", "Katrin Seidel")
  tab.click("Balance")
  (shown, loads_meanwhile) = (load_shown(tab), loads(tab))
  wait(2s)
  expect loads(tab) != loads_meanwhile and load_shown(tab) == shown and shown != "231% in red"
  tab.click("Reset pulls")
  expect load_shown(tab) == "231% in red" and loads(tab) != "76% 126% 63% 111% 77% 72%"
  tab.click("Hand over")
  wait(2s)
  expect loads(tab) == "76% 0% 63% 111% 231% 72%"
}

test "the choice follows another tab's changes, and lapses while the colleague is out of the team" {
  set_time_limit(120s)
  tab = open_tab("/")
  choose_colleague(tab, "Dieter Hofmann", "Miriam Vogt")
  other = open_tab("/")
  press_hand_over(other, "Anke Brandt", "Dieter Hofmann")
  shown = load_shown(tab)
  tab.click("Hand over")
  expect shown != "129% in red" and shown == "{loads(other).words().list()[2]} in red"
  edit_engineer(other, "Miriam Vogt")
  for target in ["Remove", "Remove engineer"] { other.click(target) }
  expect tab.value(choice) == "" and load_shown(tab) == "" and tab.is_disabled("Hand over")
  other.click("Undo")
  expect tab.value(choice) == "3" and load_shown(tab) == shown
}

test "the keyboard can undo Hand over, though its button is disabled under the focus" {
  set_time_limit(120s)
  tab = open_tab("/")
  choose_colleague(tab, "Dieter Hofmann", "Miriam Vogt")
  tab.press_in("Hand over", "enter")
  expect tab.is_visible("8 sites placed")
  tab.press("ctrl+z")
  expect tab.is_visible("0 sites placed") and not tab.is_disabled("Hand over")
  tab.type(choice, "Choose…")
  expect load_shown(tab) == "" and tab.is_disabled("Hand over")
}

test "a pin to an untrained engineer holds nothing back, and stays on record with its years" {
  set_time_limit(120s)
  tab = open_tab("/")
  edit_site(tab, "Lenz Optik")
  tab.type("Engineer today", "Dieter Hofmann")
  tab.type("Years with them", "30")
  for target in [pin_box, "Save"] { tab.click(target) }
  expect loads(tab) == "76% 126% 63% 111% 77% 72%"
  expect tab.texts(css(".inspector .warning"))
    == ["The pin has no effect, since Dieter Hofmann isn't trained on Laser."]
  expect tab.texts(css(".bids .person, .bids .total"))[..2] == ["Jonas Weber", "−14.0 points"]
  expect tab.texts(css(".bids button")) == List.filled(4, "Place")
  press_hand_over(tab, "Jonas Weber", "Miriam Vogt")
  expect notices(tab) == [
    "13 sites were placed with Miriam Vogt. "
      + "2 sites that Miriam Vogt isn't trained for can't be handed over.",
  ]
  expect loads(tab) == "76% 13% 202% 111% 77% 72%"
    and placements(tab).has("Lenz Optik: Miriam Vogt")
  expect record_of(tab, "Lenz Optik") == ("Dieter Hofmann", 30, true)
}
