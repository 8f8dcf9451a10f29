// Placing sites by hand, across the card, the forms and the rest of the page.
import test_tabs { BrowserTab, css, open_tab, wait }
import ./pages {
  edit_engineer, edit_site, loads, nobody_changes_hands, notices, open_small, open_with, pick_site,
  pin_box, place, placements, record_of, rows, save_plan, stored_region,
}
import ./rules/fixtures { anna, bernd, border, near, small_region }
import ./rules/sample { sample_region }

with test_tabs

const kaiser = "Kaiser Bremsen"

fn open_with_kaiser_placed() -> BrowserTab {
  tab = open_tab("/")
  place(tab, kaiser, "Anke Brandt")
  tab
}

test "a site's card shows the load that each trained engineer would have with it" {
  set_time_limit(120s)
  tab = open_tab("/")
  expect loads(tab) == "76% 126% 63% 111% 77% 72%"
  pick_site(tab, kaiser)
  expect tab.texts(css(".bids .person, .bids .load b")).join(" ")
    == "Jonas Weber 126% Anke Brandt 94% Miriam Vogt 82% Emre Yılmaz 131% Katrin Seidel 98% "
      + "Dieter Hofmann 102%"
  expect tab.texts(css(".bids .alarm")) == ["126%", "131%", "102%"]
  expect tab.count(css(".inspector button", text: "Place")) == 6
  pick_site(tab, "Zorn Leichtbau")
  expect tab.count(css(".inspector button", text: "Place")) == 0
}

test "a placed site counts in the plan, and its record is left alone" {
  set_time_limit(120s)
  tab = open_with_kaiser_placed()
  expect loads(tab) == "94% 110% 63% 111% 77% 72%"
  expect rows(tab, ".handovers")
    == ["{kaiser} | Jonas Weber | Anke Brandt placed | 2 | 192 h | +20 h"]
  expect tab.texts(css(".bids .total"))[0] == "placed" and tab.is_focused("Release")
  expect tab.is_visible("1 site placed")
  tab.click("Edit")
  expect (tab.value("Engineer today"), tab.value("Years with them")) == ("2", "2")
  expect record_of(tab, kaiser) == ("Jonas Weber", 2, false)
}

test "a placement outlasts pulls, Balance and a reload, until it's released" {
  set_time_limit(120s)
  tab = open_with_kaiser_placed()
  is_with_anke = css("#map [aria-label^='{kaiser}: Anke Brandt']")
  tab.click("About Jonas Weber")
  expect tab.count(css(".joining span")) == 3 and not tab.has_text(css(".inspector"), kaiser)
  tab.type("Pull of Jonas Weber", "100")
  expect tab.is_visible(is_with_anke)
  for button in ["Balance", "Reset pulls"] {
    tab.click(button)
    wait(2s)
    expect tab.is_visible(is_with_anke)
  }

  tab.reload()
  expect loads(tab) == "94% 110% 63% 111% 77% 72%"
  pick_site(tab, kaiser)
  tab.click("Release")
  expect tab.is_visible(nobody_changes_hands) and tab.is_visible("0 sites placed")
}

test "a pinned site's card says why it can't be placed" {
  set_time_limit(120s)
  tab = open_small()
  edit_site(tab, "Border")
  expect not tab.is_visible(css(".unplaceable"))
  tab.click(pin_box)
  tab.click("Save")
  expect tab.count(css(".bids button")) == 0
  expect tab.has_text(css(".unplaceable"), "It's pinned, so it can't be placed.")
}

test "each placing or release is one step to undo, and so is Release all" {
  set_time_limit(120s)
  tab = open_small()
  expect tab.is_disabled("Release all")
  place(tab, "Border", "Anna Adler")
  expect tab.is_visible(nobody_changes_hands)
  tab.click("Place with Bernd Busch")
  place(tab, "Loyal", "Bernd Busch")
  tab.click("Release")
  tab.click("Place with Anna Adler")
  expect tab.is_visible("2 sites placed")
  tab.click("Release all")
  var seen = List<Text>()
  while not tab.is_disabled("Undo") {
    seen.push(placements(tab).join(", "))
    tab.click("Undo")
  }

  expect seen == [
    "",
    "Border: Bernd Busch, Loyal: Anna Adler",
    "Border: Bernd Busch",
    "Border: Bernd Busch, Loyal: Bernd Busch",
    "Border: Bernd Busch",
    "Border: Anna Adler",
  ]
}

test "a form keeps the latest placement, even one that another tab has made meanwhile" {
  set_time_limit(120s)
  tab = open_small()
  place(tab, "Border", "Anna Adler")
  tab.click("Edit")
  place(open_tab("/"), "Border", "Bernd Busch")
  tab.type("Years with them", "9")
  tab.click("Save")
  expect placements(tab) == ["Border: Bernd Busch"]
  expect record_of(tab, "Border") == ("Anna Adler", 9, false)
}

// Border is placed with Bernd and Near is held with Anna, while Loyal only follows Bernd's pull.
fn open_with_marks() -> BrowserTab {
  area = small_region().with_pull(bernd.id, 31)
  open_with(area.with_placement(border.id, bernd.id).with_placement(near.id, anna.id))
}

const marked_reassignments: List<Text> = [
  "Loyal | Anna Adler | Bernd Busch | 25 | 120 h | −13 h",
  "Border | Anna Adler | Bernd Busch placed | 1 | 300 h | +17 h",
]

test "the map, the card, the reassignments and the list of sites mark just the placed sites" {
  set_time_limit(120s)
  tab = open_with_marks()
  expect tab.count(css("#map .placed")) == 2 and rows(tab, ".handovers") == marked_reassignments
  for label in ["Border: Bernd Busch, placed", "Near: Anna Adler, placed"] {
    expect tab.count(css("[aria-label='{label}'] .placed")) == 1
  }

  for (name, is_placed) in [("Near", true), ("Loyal", false)] {
    pick_site(tab, name)
    expect tab.has_text(css(".verdict"), "It's placed") == is_placed
  }

  tab.click("Sites")
  expect rows(tab, ".sites").filter(row => row.contains("placed")) == [
    "Border | Lathe | Anna Adler | Bernd Busch placed | 1 | 300 h | 92 h",
    "Near | Lathe | Anna Adler | Anna Adler placed | 3 | 600 h | 100 h",
  ]
}

test "a saved plan marks its placed sites on paper, but not in its CSV file" {
  set_time_limit(120s)
  tab = open_with_marks()
  save_plan(tab)
  for target in ["View", "Handovers as CSV"] { tab.click(target) }
  expect tab.downloads()[0].text().lines()[1] == "Border;Anna Adler;Bernd Busch;1;300;17"
  tab.set_printing(true)
  expect rows(tab, ".handovers") == marked_reassignments
    and tab.is_visible(css(".handovers .badge"))
  expect tab.count(css(".report .site .placed")) == 2
}

fn says_ended(tab: BrowserTab, reason: Str) -> Bool {
  tab.is_visible("The placement of {kaiser} has ended, since {reason}.")
}

fn give_press(tab: BrowserTab) {
  edit_site(tab, kaiser)
  tab.type("Machine types", "Press,")
  tab.press_in("Name", "enter")
}

test "a machine that its engineer doesn't know ends a placement, and only Undo brings it back" {
  set_time_limit(120s)
  untrained = "the chosen engineer isn't trained for it"
  tab = open_with_kaiser_placed()
  before = stored_region(tab)
  give_press(tab)
  expect says_ended(tab, untrained) and tab.is_visible("{kaiser}: Jonas Weber")
  wait(20s)
  tab.click("Undo")
  expect stored_region(tab) == before and not says_ended(tab, untrained)
  tab.click("Redo")
  expect says_ended(tab, untrained)
  tab.click("Undo")
  give_press(tab)
  tab.click("Edit")
  tab.click("Remove: Press")
  tab.press_in("Name", "enter")
  expect stored_region(tab) == sample_region()
}

test "pinning a site ends its placement" {
  set_time_limit(120s)
  tab = open_with_kaiser_placed()
  tab.click("Edit")
  tab.click(pin_box)
  tab.click("Save")
  expect says_ended(tab, "it's pinned") and placements(tab).is_empty()
  expect tab.is_visible("{kaiser}: Jonas Weber")
}

test "removing an engineer ends their placements" {
  set_time_limit(120s)
  tab = open_with_kaiser_placed()
  edit_engineer(tab, "Anke Brandt")
  tab.click("Remove")
  tab.click("Remove engineer")
  expect says_ended(tab, "the chosen engineer isn't in the team")
  expect tab.is_visible("0 sites placed") and tab.is_visible("{kaiser}: Jonas Weber")
}

test "removing a placed site says only that it was removed, and Undo brings its placement back" {
  set_time_limit(120s)
  tab = open_with_kaiser_placed()
  tab.click("Edit")
  tab.click("Remove")
  expect notices(tab) == ["Removed {kaiser}. Undo brings it back."]
  expect tab.is_visible("0 sites placed") and loads(tab) == "76% 110% 63% 111% 77% 72%"
  tab.click("Undo")
  expect tab.is_visible("1 site placed") and loads(tab) == "94% 110% 63% 111% 77% 72%"
}
