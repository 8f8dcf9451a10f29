import json
import ./balancing { balanced }
import ./draft { Draft }
import ./fixtures { anna, bernd, border, loyal, near, optics, pinned_to, small_region }
import ./reassignments { carried_out, reassignments, planned_engineer }
import ./region { Region, Relationship }
import ./tipping { border_of }

// Who has the region's own copy of this site.
fn planned_id_of(area: Region, site: Site) -> Id? {
  planned_engineer(area, try area.site(site.id))?.id
}

fn placed_names(area: Region) -> Text {
  area.sites.filter(it => it.placed_with is not none).map(it => it.name).join(" ")
}

test "a placed site goes to its engineer against any pull, until it's released" {
  (chosen, other) = each((anna, bernd), (bernd, anna))
  free = small_region().with_pull(chosen.id, -100).with_pull(other.id, 100)
  area = free.with_placement(border.id, chosen.id)
  expect (planned_id_of(free, border), planned_id_of(area, border)) == (other.id, chosen.id)
  expect area.site(border.id) == Site { ..border, placed_with: chosen.id }
  expect area.with_placement(border.id, none) == free and area.without_placements() == free
}

test "placing needs a trained engineer, and a site whose pin has no effect" {
  team = [anna, bernd]
  expect obstacle(team, border, bernd.id) is none
  expect obstacle(team, border, 99) == :unknown_engineer
  expect obstacle(team, optics, bernd.id) == :untrained
  expect obstacle(team, pinned_to(anna, border), each(anna.id, bernd.id)) == :pinned
  expect obstacle(team, pinned_to(bernd, optics), anna.id) is none
}

test "a placement ends with its engineer or their training, and doesn't return" {
  var area = small_region().with_placement(border.id, bernd.id).with_placement(near.id, anna.id)
  area.put_engineer(Engineer { ..bernd, name: "Bernd Baum", training: ["lathe"] })
  expect placed_names(area) == "Near Border"
  match each(0..3) {
    0 => area.remove_engineer(bernd.id)
    1 => area.put_engineer(Engineer { ..bernd, training: ["Press"] })
    else => area.put_site(Site { ..optics, id: border.id, name: "Border", placed_with: bernd.id })
  }

  expect placed_names(area) == "Near"
  area.put_engineer(Engineer { ..bernd, training: ["Lathe", "Laser"] })
  expect placed_names(area) == "Near"
}

test "a placement ends when a pin takes effect, by training or by a change of machines" {
  site = Site { ..pinned_to(bernd, optics), placed_with: anna.id }
  var area = Region([anna, bernd], [site])
  if each(true, false) {
    area.put_engineer(Engineer { ..bernd, training: ["Lathe", "Laser"] })
  } else {
    area.put_site(Site { ..site, machines: ["Lathe"] })
  }

  expect placed_names(area) == "" and planned_id_of(area, site) == bernd.id
}

test "a draft with a placement that can't be made is refused, with the reason" {
  (site, reason) = each(
    (Site { ..near, placed_with: 99 }, "the chosen engineer isn't in the team"),
    (Site { ..optics, placed_with: bernd.id }, "the chosen engineer isn't trained for it"),
    (Site { ..pinned_to(anna, near), placed_with: anna.id }, "it's pinned"),
  )
  var given = ""
  _ = Region([anna, bernd], [site]) catch flaw { given = flaw.reason }
  expect given == "{site.name} can't be placed, since {reason}."
}

test "a placement is judged once the spelling has been tidied" {
  site = Site { ..near, machines: ["lathe"], placed_with: bernd.id }
  expect placed_names(Region.from_draft(Draft { engineers: [anna, bernd], sites: [site] }))
    == "Near"
}

test "a region with no placements is saved just as it was before there were any" {
  expect not json.encode(small_region()).contains("placed")
}

test "Balance works round a placed site" {
  after = balanced(small_region().with_placement(border.id, anna.id))
  expect reassignments(after).map(it => it.site.name) == ["Loyal"]
  expect placed_names(after) == "Border"
}

test "a placement outlasts carrying the plan out" {
  after = carried_out(small_region().with_placement(loyal.id, bernd.id))
  expect after.site(loyal.id)?.relationship == Relationship { engineer_id: bernd.id, years: 0 }
  expect placed_names(after) == "Loyal" and reassignments(after).is_empty()
}

test "a placed site neither joins nor leaves at any pull" {
  area = small_region().with_placement(border.id, each(anna.id, bernd.id))
  for engineer in area.engineers {
    tips = border_of(area, engineer)
    expect (tips.joining + tips.leaving).map(it => it.site.name) == ["Loyal", "Near"]
  }
}
