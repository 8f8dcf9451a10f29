// The region that's being worked on, which is saved in the browser.
import storage
import ./rules/division
import ./rules/sample { sample_region }

live store = storage.slot("region", sample_region())

pub live region = @store.value
pub live plan = division.planned(@region)
