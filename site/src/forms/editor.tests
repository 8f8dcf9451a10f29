// What has to hold for both forms.
import test_tabs { css }
import ../pages { open_small, store_region, stored_region }
import ../rules/fixtures { anna, bernd, border, near, small_region }
import ../rules/region { Engineer, Region, Relationship, Site }
import ./either_form { Form, open_form }

with test_tabs

test "whichever number can't be read, nothing is saved and the form says so" {
  set_time_limit(120s)
  (form, fields): (Form, List<Text>) = each(
    (:site, ["Visit hours a year", "East, km", "North, km", "Years with them"]),
    (:engineer, ["Hours a year", "East, km", "North, km"]),
  )
  tab = open_small()
  for field in fields {
    for typed in ["", " ", "many", "-1", "1.5", "9999"] {
      open_form(tab, form, form.in_small)
      tab.type(field, typed)
      tab.click("Save")
      expect stored_region(tab) == small_region()
      expect tab.count(css("dialog input:invalid, dialog .alert")) == 1
      tab.click("Cancel")
    }
  }
}

fn with_site(site: Site) -> Region {
  var area = small_region()
  area.put_site(site)
  area
}

fn with_engineer(engineer: Engineer) -> Region {
  var area = small_region()
  area.put_engineer(engineer)
  area
}

// A change to each thing that the form shows, and then the removal of its subject.
fn changes_under(form: Form) -> List<Region> {
  var without = small_region()
  match form {
    :site => {
      without.remove_site(border.id)
      [
        with_site(Site { ..border, name: "Frontier" }),
        with_site(Site { ..border, spot: near.spot }),
        with_site(Site { ..border, machines: ["Press"] }),
        with_site(Site { ..border, visit_hours: 5 }),
        with_site(Site { ..border, relationship: Relationship { engineer_id: anna.id, years: 9 } }),
        without,
      ]
    }
    :engineer => {
      without.remove_engineer(anna.id)
      [
        with_engineer(Engineer { ..anna, name: "Anna Amsel" }),
        with_engineer(Engineer { ..anna, home: near.spot }),
        with_engineer(Engineer { ..anna, training: ["Lathe"] }),
        with_engineer(Engineer { ..anna, capacity: 500 }),
        without,
      ]
    }
  }
}

test "whatever another tab does to a form's subject, Save leaves that alone and says why" {
  set_time_limit(120s)
  form = each(Form.site, Form.engineer)
  tab = open_small()
  for theirs in changes_under(form) {
    store_region(tab, small_region())
    open_form(tab, form, form.in_small)
    store_region(tab, theirs)
    tab.click("Save")
    expect stored_region(tab) == theirs
    expect tab.has_text(css("dialog .alert"), "Another tab")
    tab.click("Cancel")
  }
}

test "a form is saved along with another tab's changes to what it doesn't show" {
  set_time_limit(120s)
  (form, field, expected) = each(
    (Form.site, "Visit hours a year", with_site(Site { ..border, visit_hours: 77 })),
    (Form.engineer, "Hours a year", with_engineer(Engineer { ..anna, capacity: 77 })),
  )
  tab = open_small()
  open_form(tab, form, form.in_small)
  store_region(tab, small_region().with_pulls([5, 9]).with_site_at(near.id, bernd.home))
  tab.type(field, "77")
  tab.click("Save")
  expect stored_region(tab) == expected.with_pulls([5, 9]).with_site_at(near.id, bernd.home)
}

test "another tab's change is reported before a missing name, and that before a missing number" {
  set_time_limit(120s)
  (form, no_name) =
    each((Form.site, "Give the site a name."), (Form.engineer, "Give the engineer a name."))
  tab = open_small()
  open_form(tab, form, form.in_small)
  for field in ["Name", "East, km"] { tab.type(field, " ") }
  tab.click("Save")
  expect tab.texts(css("dialog .alert")) == [no_name]
  store_region(tab, changes_under(form)[0])
  tab.click("Save")
  expect tab.texts(css("dialog .alert"))
    == ["Another tab has changed this since you opened it. Cancel, and open it again."]
  tab.click("Cancel")
  tab.click("Edit")
  expect tab.count(css("dialog .alert")) == 0
}
