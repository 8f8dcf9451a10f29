import json
import ./bidding { is_trained }
import ./fixtures { anna, bernd, border, mixed, optics, random_region, small_region, stamping }

test "a site that's put twice is replaced, and keeps its place" {
  var region = small_region()
  region.put_site(Site { ..border, name: "Frontier" })
  expect region.sites.map(site => site.name)
    == ["Near", "Frontier", "Loyal", "Optics", "Stamping", "Mixed"]
}

test "removing an engineer ends their relationships and no others" {
  var region = small_region()
  region.remove_engineer(anna.id)
  expect region.engineers == [bernd]
  expect region.sites.size == 6
  expect region.sites.filter(site => site.relationship is not none) == [stamping]
}

test "removing a site twice removes only that site" {
  var region = small_region()
  region.remove_site(border.id)
  region.remove_site(border.id)
  expect region.sites.map(site => site.id) == [11, 13, 14, 15, 16]
}

test "a saved region reads back, unless it breaks a limit or repeats an id" {
  saved = json.encode(small_region())
  expect json.try_decode<Region>(saved) == small_region()
  expect json.try_decode<Region>(saved.replace(`"east":200`, `"east":241`)) is none
  expect json.try_decode<Region>(saved.replace(`"id":12`, `"id":11`)) is none
}

test "any region reads back as it was saved" (seed: u64) {
  area = random_region(seed)
  expect json.try_decode<Region>(json.encode(area)) == area
}

test "a draft that a form would have refused is refused, with the reason" {
  (was, edited, reason) = each(
    (`"engineer_id":2`, `"engineer_id":3`, "The engineer of Stamping doesn't exist."),
    (`["Press"]`, `[]`, "Stamping has no machines."),
    (`["Press"]`, `[" ", ","]`, "Stamping has no machines."),
    (`"Mixed"`, `"NEAR"`, "Two sites are called NEAR."),
    (`"Mixed"`, `" "`, "A site has no name."),
    (`"id":16`, `"id":11`, "Mixed has another site's id."),
    (`"Bernd Busch"`, `"anna adler"`, "Two engineers are called anna adler."),
    (`"Bernd Busch"`, `""`, "An engineer has no name."),
    (`"id":2`, `"id":1`, "Bernd Busch has another engineer's id."),
  )
  saved = json.encode(small_region()).replace(was, edited)
  entered = json.decode<Draft>(saved)
  var given = ""
  _ = Region.from_draft(entered) catch flaw { given = flaw.reason }
  expect given == reason
}

test "machine types that were saved untidily are read as a form would have taken them" {
  (was, edited) = each(
    (`"machines":["Lathe"]`, `"machines":["lathe"]`),
    (`["Lathe","Press"]`, `["LATHE ","Press"]`),
    (`["Laser","Press"]`, `["laser, press","","Laser"]`),
  )
  saved = json.encode(small_region())
  expect saved.contains(was)
  expect json.try_decode<Region>(saved.replace(was, edited)) == small_region()
}

test "what's put in takes the spelling that the region has" {
  var region = Region([], [mixed])
  region.put_engineer(Engineer { ..anna, training: ["Lathe", "LASER"] })
  region.put_site(Site { ..optics, machines: ["lathe", "laser"] })
  expect region == Region([anna], [mixed, optics])
}

// There are few of each thing, so that steps often collide. Words with one meaning are one name.
table Word      | spelling: Str  | meaning: Int {
  blank         | " "            | 0
  mill          | "Fräse"        | 1
  loud_mill     | "FRÄSE"        | 1
  mill_in_parts | "fra\u{308}se" | 1
  saw           | "Säge"         | 2
  quiet_saw     | "säge"         | 2
  press         | "Presse"       | 3
}

type SmallId = Int where 0 <= it <= 2

type Step =
  | put_engineer(id: SmallId, name: Word, training: List<Word>)
  | put_site(id: SmallId, name: Word, machines: List<Word>, engineer_id: SmallId?)
  | remove_engineer(SmallId)
  | remove_site(SmallId)

data Entry { name: Word, machines: List<Word> }

fn is_free(entries: Map<Int, Entry>, id: Id, name: Word) -> Bool {
  name != :blank
    and entries.all((other, entry) => other == id or entry.name.meaning != name.meaning)
}

test "an edit is refused only if it breaks a rule, and spelling never decides who's trained" (
  steps: List<Step>,
) {
  var region = Region.empty()
  var engineers = Map<Int, Entry>(), sites = Map<Int, Entry>()
  for step in steps {
    match step {
      :put_engineer(id, name, words) => {
        training = words.map(it => "{it.spelling}")
        engineer = Engineer { ..anna, id, name: name.spelling, training }
        if is_free(engineers, id, name) {
          region.put_engineer(engineer)
          engineers[id] = Entry { name, machines: words }
        } else {
          expect region.put_engineer(engineer) fails Flaw { .. }
        }
      }
      :put_site(id, name, words, engineer_id) => {
        machines = words.map(it => "{it.spelling}")
        relationship = engineer_id.map(it => Relationship { engineer_id: it, years: 1 })
        site = Site { ..border, id, name: name.spelling, machines, relationship }
        is_engineer_known = engineer_id.map(it => engineers.has(it)) else true
        if is_free(sites, id, name) and words.any(it => it != :blank) and is_engineer_known {
          region.put_site(site)
          sites[id] = Entry { name, machines: words }
        } else {
          expect region.put_site(site) fails Flaw { .. }
        }
      }
      :remove_engineer(id) => {
        region.remove_engineer(id)
        _ = engineers.swap_remove(id)
      }
      :remove_site(id) => {
        region.remove_site(id)
        _ = sites.swap_remove(id)
      }
    }

    expect (region.engineers.size, region.sites.size) == (engineers.size, sites.size)
    used = (engineers.values() + sites.values()).flat_map(it => meanings(it))
    expect machine_types(region).size == Set.of(used).size
    for site in region.sites {
      for engineer in region.engineers {
        taught = meanings(engineers[engineer.id])
        expect is_trained(engineer, site) == meanings(sites[site.id]).all(it => taught.has(it))
      }
    }

    expect json.try_decode<Region>(json.encode(region)) == region
  }
}

fn meanings(entry: Entry) -> List<Int> {
  entry.machines.filter(word => word != :blank).map(word => word.meaning)
}
