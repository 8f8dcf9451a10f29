import json { Json }
import ./region { Id, Pull, Region }

// A saved plan has its own copy of the whole region, so later edits never change what it lists.
pub data Plan { key id: Id, name: Text, saved_at: Moment, region: Region }
pub Plan is Json

// Sets a region's sliders as they are in the plan. An engineer who has joined since gets no pull.
pub fn Plan.applied_to(self, region: Region) -> Region {
  pulls: List<Pull> = region.engineers.map(engineer => @region.engineer(engineer.id)?.pull else 0)
  region.with_pulls(pulls).with_weights(@region.weights)
}

// Whether the region differs from the plan's in anything but its sliders.
pub fn Plan.is_outdated(self, region: Region) -> Bool { @applied_to(region) != @region }
