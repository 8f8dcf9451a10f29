import json { Json }
import ./placement { placed_or_released }
import ./region { Engineer, Id, Pull, Region }

// A saved plan has its own copy of the whole region, so later edits never change what it lists.
pub data Plan { key id: Id, name: Text, saved_at: Moment, region: Region }
pub Plan is Json

// Whether they're the same in all but their ids.
pub fn Plan.is_copy_of(self, other: Plan) -> Bool {
  @name == other.name and @saved_at == other.saved_at and @region == other.region
}

// Sets a region's sliders and placements as they are in the plan. An engineer who has joined since
// gets no pull, and a placement that can no longer be made is left out.
pub fn Plan.applied_to(self, region: Region) -> Region {
  claim result.sites.size == region.sites.size and result.weights == @region.weights
  claim every i, site in region.sites {
    result.sites[i]
      == placed_or_released(region.engineers, site, @region.site(site.id)?.placed_with)
  }

  claim result.engineers.size == region.engineers.size
  claim every i, engineer in result.engineers {
    engineer == Engineer { ..region.engineers[i], pull: engineer.pull }
      and every saved in @region.engineers {
        saved.id != engineer.id or saved.pull == engineer.pull
      }
  }

  pulls: List<Pull> = region.engineers.map(engineer => @region.engineer(engineer.id)?.pull else 0)
  region.with_placements_of(@region).with_pulls(pulls).with_weights(@region.weights)
}

// Whether the region differs from the plan's in anything but its sliders and placements.
pub fn Plan.is_outdated(self, region: Region) -> Bool { @applied_to(region) != @region }

// Placements alone never make a plan out of date.
pub proof fn placements_leave_a_plan_current(plan: Plan, wanted: [Id?]) {
  require wanted.size == plan.region.sites.size
  claim not plan.is_outdated(plan.region.with_placements(wanted))
}
