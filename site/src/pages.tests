// What the page tests share.
import json
import test_tabs { BrowserTab, css, open_blank_tab }
import ./rules/fixtures { small_region }
import ./rules/grid { Spot }
import ./rules/reassignments { current_engineer }
import ./rules/names { site_named }
import ./rules/region { Region }

// A blank tab can't reach :unsent, so this leaves the region for the page to move there.
pub fn open_with(region: Region) -> BrowserTab {
  tab = open_blank_tab()
  tab.store(:local, "region", json.encode(region))
  tab.visit("/")
  tab
}

pub fn open_small() -> BrowserTab { open_with(small_region()) }

// Each row of a table, with its cells between bars.
pub fn rows(tab: BrowserTab, table: Str) -> List<Text> {
  width = tab.count(css("{table} thead th"))
  cells = tab.texts(css("{table} tbody td, {table} tbody th"))
  List.filled_by(cells.size / width, row => cells[row * width..(row + 1) * width].join(" | "))
}

// An open page takes this for another tab's change.
pub fn store_region(tab: BrowserTab, region: Region) {
  tab.store(:unsent, "region", json.encode(region))
}

// The region that a reload would show.
pub fn stored_region(tab: BrowserTab) -> Region? {
  json.try_decode<Region>(try tab.stored(:unsent, "region"))
}

// A site's engineer, years and pin, as they're stored.
pub fn record_of(tab: BrowserTab, name: Str) -> (Text, Int, Bool)? {
  region = stored_region(tab) else panic("nothing is stored")
  site = site_named(region, name) else panic("there's no such site")
  relationship = try site.relationship
  (try current_engineer(region, site)?.name, relationship.years, relationship.is_pinned)
}

pub const pin_box = "Pin it to them, whatever the sliders say"
pub const nobody_changes_hands = "Every customer keeps the engineer they have today."

// The dialog that asks for a yes. It may open over a form, which is a dialog too.
pub const question = "dialog.confirm"

pub fn pick_site(tab: BrowserTab, name: Str) {
  tab.press_in(css("#map [aria-label^='{name}:']"), "enter")
}

// These two leave the form open, with a name and a spot in it.
pub fn begin_site(tab: BrowserTab, name: Str, spot: Spot) {
  tab.click("Add site")
  type_name_and_spot(tab, name, spot)
}

pub fn begin_engineer(tab: BrowserTab, name: Str, spot: Spot) {
  tab.click("Add engineer")
  type_name_and_spot(tab, name, spot)
}

fn type_name_and_spot(tab: BrowserTab, name: Str, spot: Spot) {
  tab.type("Name", name)
  tab.type("East, km", "{spot.east}")
  tab.type("North, km", "{spot.north}")
}

pub fn edit_site(tab: BrowserTab, name: Str) {
  pick_site(tab, name)
  tab.click("Edit")
}

pub fn edit_engineer(tab: BrowserTab, name: Str) {
  tab.click("About {name}")
  tab.click("Edit")
}

pub fn train(tab: BrowserTab, name: Str, machine: Str) {
  edit_engineer(tab, name)
  tab.type("Trained on", "{machine},")
  tab.press_in("Name", "enter")
}

pub fn place(tab: BrowserTab, name: Str, engineer: Str) {
  pick_site(tab, name)
  tab.click("Place with {engineer}")
}

// With no name, the page makes one up.
pub fn save_plan(tab: BrowserTab, name: Str? = none) {
  tab.click("Save plan")
  if name is some(typed) { tab.type("Name", typed) }
  tab.click("Save")
}

pub fn carry_out_plan(tab: BrowserTab) {
  tab.click("Carry out this plan")
  tab.click("Carry it out")
}

// Each placed site and its chosen engineer, as they're stored.
pub fn placements(tab: BrowserTab) -> List<Text> {
  region = stored_region(tab) else panic("nothing is stored")
  region.sites.filter_map(it => "{it.name}: {try region.engineer(try it.placed_with)?.name}")
}

// The notices that are showing, without their buttons.
pub fn notices(tab: BrowserTab) -> List<Text> {
  tab.texts(css(".toast")).map(it => it.replace(" ×", ""))
}

// The workloads beside the map, in the engineers' order.
pub fn loads(tab: BrowserTab) -> Text { tab.texts(css(".pull-row .load")).join(" ") }
