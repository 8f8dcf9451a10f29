// The rules that every region keeps, whether it came from a form, a CSV file or a backup.
import json { Json }
import unicode
import ./names { are_same, machine_types_of, tidy_machines }
import ./placement { may_place, obstacle }
import ./region { Engineer, Machine, Site, Weights }

// What a region is made of, before it's been checked.
pub data Draft {
  engineers: List<Engineer> = [],
  sites: List<Site> = [],
  weights: Weights = Weights {},
}

pub Draft is Json

// The reason is a sentence for the manager.
pub data Flaw { reason: Text }

pub spec fn is_sound(engineers: [Engineer], sites: [Site]) -> Bool {
  is_sound_team(engineers)
    and are_sound_sites(sites)
    and are_all_engineers_known(engineers, sites)
    and has_one_spelling(engineers, sites)
    and are_sound_placements(engineers, sites)
}

pub spec fn is_sound_team(engineers: [Engineer]) -> Bool {
  engineers.all_distinct(it => it.id)
    and engineers.all_distinct(it => unicode.name_key(it.name))
    and every engineer in engineers { unicode.trim(engineer.name) != "" }
}

pub spec fn are_sound_sites(sites: [Site]) -> Bool {
  sites.all_distinct(it => it.id)
    and sites.all_distinct(it => unicode.name_key(it.name))
    and every site in sites { unicode.trim(site.name) != "" and site.machines.size > 0 }
}

pub spec fn are_all_engineers_known(engineers: [Engineer], sites: [Site]) -> Bool {
  every site in sites {
    if site.relationship is some(it) {
      any engineer in engineers { engineer.id == it.engineer_id }
    }
  }
}

// Bids compare machine types letter for letter, which is only fair while this holds.
pub spec fn has_one_spelling(engineers: [Engineer], sites: [Site]) -> Bool {
  every engineer in engineers {
    every site in sites { are_spelled_alike(engineer.training, site.machines) }
  }
}

spec fn are_spelled_alike(training: [Machine], machines: [Machine]) -> Bool {
  every known in training {
    every machine in machines {
      if are_same(known, machine) { known == machine }
    }
  }
}

pub spec fn are_sound_placements(engineers: [Engineer], sites: [Site]) -> Bool {
  every site in sites {
    if site.placed_with is some(id) { may_place(engineers, site, id) }
  }
}

// Fails with the first flaw that it finds.
pub fn inspect(engineers: [Engineer], sites: [Site]) {
  claim succeeds == is_sound(engineers, sites)

  inspect_team(engineers)
  inspect_sites(sites)
  inspect_relationships(engineers, sites)
  inspect_spelling(engineers, sites)
  inspect_placements(engineers, sites)
}

fn inspect_team(engineers: [Engineer]) {
  claim succeeds == is_sound_team(engineers)

  if engineers.any(it => unicode.trim(it.name).is_empty()) {
    fail Flaw { reason: "An engineer has no name." }
  }

  if find_repeat(engineers.map(it => it.id)) is some(i) {
    fail Flaw { reason: "{engineers[i].name} has another engineer's id." }
  }

  if find_repeat(engineers.map(it => unicode.name_key(it.name))) is some(i) {
    fail Flaw { reason: "Two engineers are called {engineers[i].name}." }
  }
}

fn inspect_sites(sites: [Site]) {
  claim succeeds == are_sound_sites(sites)

  for site in sites {
    if unicode.trim(site.name).is_empty() { fail Flaw { reason: "A site has no name." } }
    if site.machines.is_empty() { fail Flaw { reason: "{site.name} has no machines." } }
  }

  if find_repeat(sites.map(it => it.id)) is some(i) {
    fail Flaw { reason: "{sites[i].name} has another site's id." }
  }

  if find_repeat(sites.map(it => unicode.name_key(it.name))) is some(i) {
    fail Flaw { reason: "Two sites are called {sites[i].name}." }
  }
}

fn inspect_relationships(engineers: [Engineer], sites: [Site]) {
  claim succeeds == are_all_engineers_known(engineers, sites)

  for site in sites {
    if site.relationship is not none and not engineers.any(it => site.is_customer_of(it.id)) {
      fail Flaw { reason: "The engineer of {site.name} doesn't exist." }
    }
  }
}

fn inspect_spelling(engineers: [Engineer], sites: [Site]) {
  claim succeeds == has_one_spelling(engineers, sites)

  taught = machine_types_of(engineers, [])
  for machine in machine_types_of([], sites) {
    if taught.any(known => known != machine and are_same(known, machine)) {
      fail Flaw { reason: "{machine} is spelled in two ways." }
    }
  }
}

fn inspect_placements(engineers: [Engineer], sites: [Site]) {
  claim succeeds == are_sound_placements(engineers, sites)

  for site in sites {
    if site.placed_with is some(id) and obstacle(engineers, site, id) is some(it) {
      fail Flaw { reason: "{site.name} can't be placed, since {it.reason}." }
    }
  }
}

// The position of a key that equals an earlier one.
fn find_repeat<K: Key + Copy>(keys: [K]) -> Size? {
  claim (result is none) == keys.all_distinct(key => key)

  var seen = Set<K>()
  for position, key in keys {
    if not seen.add(key) { return position }
  }

  none
}

// Tidies every list of machines as a form would. Each type is spelled as it first appears.
pub fn Draft.tidied(self) -> Draft {
  known = tidy_machines(machine_types_of(@engineers, @sites), [])
  Draft {
    ..self,
    engineers: @engineers.map(it => Engineer { ..it, training: tidy_machines(it.training, known) }),
    sites: @sites.map(it => Site { ..it, machines: tidy_machines(it.machines, known) }),
  }
}
