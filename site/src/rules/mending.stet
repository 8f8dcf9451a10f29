// The page's first version took in any backup, so a browser may hold a region that's now refused.
// That's mended as it's read, since one flaw would otherwise cost the manager every saved plan.
import unicode
import ./draft { Draft }
import ./placement { rechecked }

// It leaves a repeated id, which no version has ever saved.
pub fn mended(saved: Draft) -> Draft {
  var entered = saved.tidied()
  var engineer_names = Names(saved.engineers.map(it => it.name))
  for edit engineer in entered.engineers { engineer.name = engineer_names.give(engineer.name) }

  var site_names = Names(saved.sites.map(it => it.name))
  for edit site in entered.sites {
    site.name = site_names.give(site.name)

    // This flags the site as uncovered, until the manager says what stands there.
    if site.machines.is_empty() { site.machines = ["Unknown"] }
    if not saved.engineers.any(it => site.is_customer_of(it.id)) { site.relationship = none }
    site = rechecked(entered.engineers, site)
  }

  entered
}

// These hold the keys of the names that were saved, and of those that have been given out.
data Names { saved: Set<Text>, given: Set<Text> = Set() }

fn Names.new(saved: [Text]) -> Names {
  Names { saved: Set.of(saved.map(it => unicode.name_key(it))) }
}

// The first to ask for a name keeps it. The others get a number, which nobody was saved with.
fn Names.give(edit self, wanted: Str) -> Text {
  is_blank = unicode.trim(wanted).is_empty()
  if not is_blank and @given.add(unicode.name_key(wanted)) { return wanted }
  var number = if is_blank { 1 } else { 2 }
  loop {
    name = "{if is_blank { "Unnamed" } else { wanted }} ({number})"
    if not @saved.has(unicode.name_key(name)) and @given.add(unicode.name_key(name)) { return name }
    number += 1
  }
}
