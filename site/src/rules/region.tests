import json
import ./fixtures { anna, bernd, border, small_region, stamping }

test "a site that's put twice is replaced, and keeps its place" {
  var region = small_region()
  region.put_site(Site { ..border, name: "Frontier" })
  expect region.sites.map(site => site.name)
    == ["Near", "Frontier", "Loyal", "Optics", "Stamping", "Mixed"]
}

test "removing an engineer ends their relationships and no others" {
  var region = small_region()
  region.remove_engineer(anna.id)
  expect region.engineers == [bernd]
  expect region.sites.size == 6
  expect region.sites.filter(site => site.relationship is not none) == [stamping]
}

test "removing a site twice removes only that site" {
  var region = small_region()
  region.remove_site(border.id)
  region.remove_site(border.id)
  expect region.sites.map(site => site.id) == [11, 13, 14, 15, 16]
}

test "a saved region reads back, unless it breaks a limit or repeats an id" {
  saved = json.encode(small_region())
  expect json.try_decode<Region>(saved) == small_region()
  expect json.try_decode<Region>(saved.replace(`"east":200`, `"east":241`)) is none
  expect json.try_decode<Region>(saved.replace(`"id":12`, `"id":11`)) is none
}
