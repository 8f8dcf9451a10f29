// A CSV file that's been read, but not yet taken in. Other modules can only get the new region from
// `accepted`, so that app.stet can say when they may.
import unicode
import ../rules/grid { Spot }
import ../rules/history { ended_histories, ends_no_history }
import ../rules/names { machine_types_of, tidy_machines }
import ../rules/region { Id, Machine, Region, Relationship, Site, put_among }
import ./known_names { KnownNames, spaced_like }
import ./site_sheet { SiteLine, SiteSheet }
import ./unreadable { Unreadable }

part merging

pub type Import { before: Region, after: Region, pub readonly unread_columns: List<Text> }

pub fn Import.new(region: Region, text: Str, first_id: Id) -> Import {
  sheet = SiteSheet(text)
  after = merged(region, sheet.lines(), first_id)
  Import { before: region, after, unread_columns: sheet.unread_columns() }
}

pub spec fn Import.keeps_all_history(self) -> Bool { ends_no_history(@before, @after) }

pub fn Import.losses(self) -> List<Relationship> { ended_histories(@before, @after) }

pub fn Import.accepted(self) -> Region { @after }
