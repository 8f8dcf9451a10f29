// What either form hands in when Save is pressed, and the checks that it has to pass.
import unicode
import ../rules/draft { Flaw }
import ../rules/names { engineer_named, site_named }
import ../rules/region { Engineer, Region, Site }
import ../selection { Subject }

pub type Entry = site(Site) | engineer(Engineer)

// `entry` is none if a number is missing. The browser stops a number that's wrong or left out, but
// lets a space pass for one.
pub data Submission {
  subject: Subject,
  name: Text,
  is_changed_elsewhere: Bool,
  lacks_machines: Bool = false,
  entry: Entry?,
}

// Fails with the first problem that it finds, so this sets the order of both forms' messages.
pub fn Submission.put_into(self, edit region: Region) {
  // A form saves all its fields, which would erase such a change.
  if @is_changed_elsewhere {
    fail Flaw {
      reason: "Another tab has changed this since you opened it. Cancel, and open it again.",
    }
  }

  (noun, article) = match @subject {
    :site(_) => ("site", "a")
    :engineer(_) => ("engineer", "an")
  }

  if unicode.trim(@name).is_empty() { fail Flaw { reason: "Give the {noun} a name." } }
  if @namesake(region) is some(name) {
    fail Flaw { reason: "There's already {article} {noun} called {name}." }
  }

  if @lacks_machines { fail Flaw { reason: "Add at least one machine type." } }
  entered = @entry else fail Flaw { reason: "Fill in every number." }
  match entered {
    :site(site) => region.put_site(site)
    :engineer(engineer) => region.put_engineer(engineer)
  }
}

// The name as another of the same kind already has it.
fn Submission.namesake(self, region: Region) -> Text? {
  match @subject {
    :site(id) => if site_named(region, @name) is some(it) and it.id != id { return it.name }
    :engineer(id) => if engineer_named(region, @name) is some(it) and it.id != id { return it.name }
  }

  none
}
