import test_tabs { BrowserTab, css, open_tab }
import ../pages { open_small }

with test_tabs

fn choose(tab: BrowserTab, item: Str) {
  tab.click("Files")
  tab.click(item)
}

fn drop_in(tab: BrowserTab, name: Str, contents: [u8]) {
  tab.add_file(name, "text/plain", contents)
  tab.drop_files(css(".drop-zone"), [name])
}

test "a bad file changes nothing, and a good one is a single step to undo" {
  good = "customer;east;north;machines;visit_hours\nNeu;150;80;press;30\nNear;40;110;Lathe;60\n"
  tab = open_small()
  choose(tab, "Import sites or a backup…")
  drop_in(tab, "bad.csv", "{good}Far;999;0;Lathe;6")
  expect tab.has_text(css("dialog .alert"), "must be from 0 to 240")
  drop_in(tab, "latin.csv", [0x4d, 0xfc])
  expect tab.has_text(css("dialog .alert"), "CSV UTF-8")
  drop_in(tab, "other.json", `{}`)
  expect tab.has_text(css("dialog .alert"), "isn't a backup") and tab.count(css("#map .site")) == 6
  drop_in(tab, "good.csv", good)
  expect tab.is_visible("Added 1 site, and changed 1.") and tab.is_visible("Neu: Bernd Busch")
  tab.click("Undo")
  expect tab.count(css("#map .site")) == 6 and tab.is_disabled("Undo")
}

test "a backup carries the region and its plans to another browser, and can be restored twice" {
  tab = open_small()
  tab.type("Pull of Bernd Busch", "13")
  tab.click("Save plan")
  tab.click("Save")
  choose(tab, "Download a backup")
  other = open_tab("/", browser: "laptop")
  for name in ["first.json", "again.json"] {
    choose(other, "Import sites or a backup…")
    drop_in(other, name, tab.downloads()[0].text())
  }

  expect other.texts(css(".pull-row .load")) == ["90%", "88%"]
  other.click("Plans")
  expect other.texts(css(".plan-card strong")) == ["Plan 1"]
}

test "the sites are exported as they are now, and a plan's handovers as they were saved" {
  tab = open_small()
  tab.type("Pull of Bernd Busch", "13")
  tab.click("Save plan")
  tab.click("Save")
  tab.click("Undo")
  choose(tab, "Export sites as CSV")
  tab.click("Plans")
  tab.click("Handovers as CSV")
  expect tab.downloads()[0].text().contains("Border;85;80;Lathe;300;Anna Adler;1;Anna Adler")
  expect tab.downloads()[1].text().lines()[1..] == ["Border;Anna Adler;Bernd Busch;1;300;17"]
}

test "clearing the grid asks first, and then every screen says what to do" {
  tab = open_small()
  choose(tab, "Start with an empty grid")
  tab.click("Cancel")
  expect tab.count(css("#map .site")) == 6
  choose(tab, "Start with an empty grid")
  tab.click("Replace")
  expect tab.is_visible("Add an engineer, and their territory appears on the grid.")
  expect tab.is_disabled("Balance")
  tab.click("Sites")
  expect tab.is_visible("There are no sites yet. Add one to begin.")
  tab.click("Engineers")
  expect tab.is_visible("There are no engineers yet. Add one to begin.")
}
