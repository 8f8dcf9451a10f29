// The automatic balancing pass. A search proposes pulls, and they're checked against the real rules
// before they're used.
import ./division { planned }
import ./pull_search
import ./region { Engineer, Region }
import ./workload { Summary }

fn highest_load(region: Region) -> Int { Summary.of(planned(region)).highest_load }

// Returns the region as it was if no better pulls were found.
pub fn balanced(region: Region) -> Region {
  // Nothing changes but the pulls.
  claim result.sites == region.sites and result.weights == region.weights
  claim result.engineers.size == region.engineers.size
  claim every i, engineer in result.engineers {
    engineer == Engineer { ..region.engineers[i], pull: engineer.pull }
  }

  claim highest_load(result) <= highest_load(region)

  proposal = region.with_pulls(pull_search.even_pulls(region))
  if highest_load(proposal) <= highest_load(region) { proposal } else { region }
}
