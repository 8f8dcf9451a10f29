// What the tests that try both forms share.
import test_tabs { BrowserTab }
import ../pages { edit_engineer, edit_site }

// The last two columns name whom to open the form for, in the small region and in the sample.
pub table Form | machines_field: Str | in_small: Str | in_sample: Str {
  site         | "Machine types"     | "Border"      | "Albrecht Drehteile"
  engineer     | "Trained on"        | "Anna Adler"  | "Dieter Hofmann"
}

pub fn open_form(tab: BrowserTab, form: Form, name: Str) {
  match form {
    :site => edit_site(tab, name)
    :engineer => edit_engineer(tab, name)
  }
}
