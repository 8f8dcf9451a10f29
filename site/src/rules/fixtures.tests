// Regions that the other tests share: one that is small enough to work out by hand, and random
// ones.
import random
import ./grid { East, North, Spot }
import ./region { Engineer, Machine, Points, Region, Relationship, Site, Weights }

pub const anna = Engineer {
  id: 1,
  name: "Anna Adler",
  home: Spot { east: 40, north: 80 },
  training: ["Lathe", "Laser"],
  capacity: 1000,
  color: 0,
}

pub const bernd = Engineer {
  id: 2,
  name: "Bernd Busch",
  home: Spot { east: 140, north: 80 },
  training: ["Lathe", "Press"],
  capacity: 800,
  color: 1,
}

// This is 30 minutes from Anna and 104 from Bernd.
pub const near = Site {
  id: 11,
  name: "Near",
  spot: Spot { east: 40, north: 110 },
  machines: ["Lathe"],
  visit_hours: 600,
  relationship: Relationship { engineer_id: 1, years: 3 },
}

// This is 45 minutes from Anna and 55 from Bernd.
pub const border = Site {
  id: 12,
  name: "Border",
  spot: Spot { east: 85, north: 80 },
  machines: ["Lathe"],
  visit_hours: 300,
  relationship: Relationship { engineer_id: 1, years: 1 },
}

// This is 60 minutes from Anna and 40 from Bernd, but has known Anna for a long time.
pub const loyal = Site {
  id: 13,
  name: "Loyal",
  spot: Spot { east: 100, north: 80 },
  machines: ["Lathe"],
  visit_hours: 120,
  relationship: Relationship { engineer_id: 1, years: 25 },
}

// This is 120 minutes from Anna and 20 from Bernd, who isn't trained on its laser.
pub const optics = Site {
  id: 14,
  name: "Optics",
  spot: Spot { east: 160, north: 80 },
  machines: ["Lathe", "Laser"],
  visit_hours: 20,
  relationship: Relationship { engineer_id: 1, years: 2 },
}

// This is 50 minutes from Bernd, and only he is trained for it.
pub const stamping = Site {
  id: 15,
  name: "Stamping",
  spot: Spot { east: 170, north: 40 },
  machines: ["Press"],
  visit_hours: 240,
  relationship: Relationship { engineer_id: 2, years: 8 },
}

// Each of them knows one of its machines, and neither knows both.
pub const mixed = Site {
  id: 16,
  name: "Mixed",
  spot: Spot { east: 200, north: 130 },
  machines: ["Laser", "Press"],
  visit_hours: 70,
}

pub fn small_region() -> Region {
  Region([anna, bernd], [near, border, loyal, optics, stamping, mixed])
}

pub fn at(east: East, north: North) -> Spot { Spot { east, north } }

pub fn pinned_to(engineer: Engineer, site: Site) -> Site {
  Site {
    ..site,
    relationship: Relationship { engineer_id: engineer.id, years: 4, is_pinned: true },
  }
}

fn random_spot(edit rng: random.Rng) -> Spot {
  Spot { east: rng.below(grid.width + 1), north: rng.below(grid.height + 1) }
}

const kinds: List<Machine> = ["Lathe", "Laser", "Press"]

fn random_training(edit rng: random.Rng) -> List<Machine> { kinds.filter(_ => rng.below(4) > 0) }

fn random_machines(edit rng: random.Rng) -> List<Machine> {
  certain = kinds[rng.below(kinds.size)]
  kinds.filter(kind => kind == certain or rng.below(4) == 0)
}

// In a generated Region, the ids and the machines would seldom match each other, so this builds one
// where they do. One in four is of a size that a real team might have, and half have placements.
pub fn random_region(seed: u64) -> Region {
  var rng = random.new(seed)
  (most_engineers, most_sites) = if rng.below(4) == 0 { (20, 500) } else { (5, 15) }
  (engineer_count, site_count) = (1 + rng.below(most_engineers), rng.below(most_sites + 1))
  drawn = draw_region(edit rng, engineer_count, site_count)
  if rng.below(2) == 0 { drawn } else { with_random_placements(edit rng, drawn) }
}

pub fn with_random_placements(edit rng: random.Rng, drawn: Region) -> Region {
  drawn.with_placements(drawn.sites.map(_ => if rng.below(4) == 0 {
    some(drawn.engineers[rng.below(drawn.engineers.size)].id)
  } else {
    none
  }))
}

pub fn draw_region(edit rng: random.Rng, engineer_count: Size, site_count: Size) -> Region {
  engineers = List.filled_by(engineer_count, id => Engineer {
    id,
    name: "Engineer {id}",
    home: random_spot(edit rng),
    training: random_training(edit rng),
    capacity: 200 + rng.below(1500),
    pull: rng.below(201) - 100,
  })

  sites = List.filled_by(site_count, id => {
    relationship = Relationship {
      engineer_id: rng.below(engineers.size),
      years: rng.below(30),
      is_pinned: rng.below(8) == 0,
    }

    Site {
      id,
      name: "Site {id}",
      spot: random_spot(edit rng),
      machines: random_machines(edit rng),
      visit_hours: 1 + rng.below(400),
      relationship: if rng.below(5) > 0 { relationship } else { none },
    }
  })

  weights = Weights {
    distance: Points.units(rng.below(31)),
    familiarity: Points.units(rng.below(61)),
  }

  Region(engineers, sites).with_weights(weights)
}
