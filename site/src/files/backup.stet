// The file that holds a whole region and its saved plans.
import json { Json }
import ../rules/draft { Draft }
import ../rules/plan { Plan }
import ../rules/region { Region }
import ./unreadable { Unreadable }

pub data Backup { region: Region, plans: List<Plan> }
Backup is Json { is_saved = true }

// A backup just as it's written. Reading it as a Backup would mend its flaws without a word.
data DraftBackup { region: Draft, plans: List<DraftPlan> }
data DraftPlan { name: Text, region: Draft }
DraftBackup is Json

pub fn write_backup(region: Region, plans: [Plan]) -> Text { json.encode(Backup { region, plans }) }

// A file's name plays no part, since it may have been changed.
pub fn looks_like_backup(text: Str) -> Bool { text.trim().starts_with("\{") }

// One flaw, in the region or in any plan, refuses the whole file.
pub fn read_backup(text: Str) -> Backup {
  damaged = Unreadable { reason: "That isn't a backup from this page, or it's damaged." }
  written = json.try_decode<DraftBackup>(text) else fail damaged
  _ = Region.from_draft(written.region) catch flaw { fail Unreadable { reason: flaw.reason } }
  for plan in written.plans {
    _ = Region.from_draft(plan.region) catch flaw {
      fail Unreadable { reason: "In “{plan.name}”: {flaw.reason}" }
    }
  }

  json.try_decode<Backup>(text) else fail damaged
}
