// What the tests of files share.
import test_tabs { BrowserTab, css }

// The columns that a CSV file has to have.
pub const five_headings = "customer;east;north;machines;visit_hours"

pub fn choose_from_menu(tab: BrowserTab, item: Str) {
  tab.click("Files")
  tab.click(item)
}

pub fn drop_in(tab: BrowserTab, name: Str, contents: [u8]) {
  tab.add_file(name, "text/plain", contents)
  tab.drop_files(css(".drop-zone"), [name])
}

pub fn import_csv(tab: BrowserTab, text: Str) {
  choose_from_menu(tab, "Import sites or a backup…")
  drop_in(tab, "sites{Random.below(1 << 30)}.csv", text)
}
