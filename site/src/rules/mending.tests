import json
import ./division { planned }
import ./fixtures { anna, bernd, border, near, optics }
import ./region { Engineer, Region, Relationship, Site }

fn read_back(saved: Draft) -> Region { json.decode<Region>(json.encode(saved)) }

test "a repeated or missing name gets a number, and takes nobody else's" {
  names = ["Near", "near", "Near (2)", " ", ""]
  sites = List.filled_by(names.size, id => Site { ..near, id, name: names[id] })
  engineers = [anna, Engineer { ..bernd, name: anna.name }]
  area = read_back(Draft { engineers, sites })
  expect area.sites.map(it => it.name)
    == ["Near", "near (3)", "Near (2)", "Unnamed (1)", "Unnamed (2)"]
  expect area.engineers == [anna, Engineer { ..bernd, name: "Anna Adler (2)" }]
}

test "a site with no machines is given to nobody" {
  area = read_back(Draft { engineers: [anna], sites: [Site { ..near, machines: [] }] })
  expect planned(area).uncovered == [Site { ..near, machines: ["Unknown"] }]
}

test "a placement that can't be made is ended, and the others are kept" {
  sites = [near, optics, border].map(site => Site { ..site, placed_with: bernd.id })
  area = read_back(Draft { engineers: [anna, bernd], sites })
  expect area.sites == [sites[0], optics, sites[2]]
}

test "whatever the first version saved is read, and loses no site, hours or history" (
  team: List<Engineer>,
  customers: List<Site>,
) {
  engineers = List.filled_by(team.size, id => Engineer { ..team[id], id })
  sites = List.filled_by(customers.size, id => Site { ..customers[id], id })
  area = read_back(Draft { engineers, sites })
  expect (area.engineers.size, area.sites.size) == (team.size, customers.size)
  for i, engineer in area.engineers {
    expect engineer == Engineer { ..engineers[i], name: engineer.name, training: engineer.training }
  }

  for i, site in area.sites {
    is_engineer_known = 0 <= (sites[i].relationship?.engineer_id else -1) < team.size
    relationship: Relationship? = if is_engineer_known { sites[i].relationship } else { none }
    as_mended = Site { ..sites[i], name: site.name, machines: site.machines, relationship }
    expect site == rechecked(area.engineers, as_mended)
  }

  expect json.decode<Region>(json.encode(area)) == area
}
