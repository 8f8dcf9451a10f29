// What has to hold for both forms.
import test_tabs { BrowserTab, css, role }
import ../pages { open_small, stored_region }
import ../rules/fixtures { small_region }

with test_tabs

table Form | screen: Str | button: Str {
  site     | "Sites"     | "Edit Border"
  engineer | "Engineers" | "Edit Anna Adler"
}

fn open_form(tab: BrowserTab, form: Form) {
  tab.click(role(:tab, form.screen))
  tab.click(form.button)
}

test "whichever number can't be read, nothing is saved and the form says so" {
  set_time_limit(120s)
  (form, fields): (Form, List<Text>) = each(
    (:site, ["Visit hours a year", "East, km", "North, km", "Years with them"]),
    (:engineer, ["Hours a year", "East, km", "North, km"]),
  )
  tab = open_small()
  for field in fields {
    for typed in ["", " ", "many", "-1", "1.5", "9999"] {
      open_form(tab, form)
      tab.type(field, typed)
      tab.click("Save")
      expect stored_region(tab) == small_region()
      expect tab.count(css("dialog input:invalid, dialog .alert")) == 1
      tab.click("Cancel")
    }
  }
}
