// A region that's small enough to work out by hand, which the other tests share.
import ./grid { Spot }
import ./region { Engineer, Region, Relationship, Site }

pub const anna = Engineer {
  id: 1,
  name: "Anna Adler",
  home: Spot { east: 40, north: 80 },
  training: ["Lathe", "Laser"],
  capacity: 1000,
  color: 0,
}

pub const bernd = Engineer {
  id: 2,
  name: "Bernd Busch",
  home: Spot { east: 140, north: 80 },
  training: ["Lathe", "Press"],
  capacity: 800,
  color: 1,
}

// This is 30 minutes from Anna and 104 from Bernd.
pub const near = Site {
  id: 11,
  name: "Near",
  spot: Spot { east: 40, north: 110 },
  machines: ["Lathe"],
  visit_hours: 600,
  relationship: Relationship { engineer_id: 1, years: 3 },
}

// This is 45 minutes from Anna and 55 from Bernd.
pub const border = Site {
  id: 12,
  name: "Border",
  spot: Spot { east: 85, north: 80 },
  machines: ["Lathe"],
  visit_hours: 300,
  relationship: Relationship { engineer_id: 1, years: 1 },
}

// This is 60 minutes from Anna and 40 from Bernd, but has known Anna for a long time.
pub const loyal = Site {
  id: 13,
  name: "Loyal",
  spot: Spot { east: 100, north: 80 },
  machines: ["Lathe"],
  visit_hours: 120,
  relationship: Relationship { engineer_id: 1, years: 25 },
}

// This is 120 minutes from Anna and 20 from Bernd, who isn't trained on its laser.
pub const optics = Site {
  id: 14,
  name: "Optics",
  spot: Spot { east: 160, north: 80 },
  machines: ["Lathe", "Laser"],
  visit_hours: 20,
  relationship: Relationship { engineer_id: 1, years: 2 },
}

// This is 50 minutes from Bernd, and only he is trained for it.
pub const stamping = Site {
  id: 15,
  name: "Stamping",
  spot: Spot { east: 170, north: 40 },
  machines: ["Press"],
  visit_hours: 240,
  relationship: Relationship { engineer_id: 2, years: 8 },
}

// Each of them knows one of its machines, and neither knows both.
pub const mixed = Site {
  id: 16,
  name: "Mixed",
  spot: Spot { east: 200, north: 130 },
  machines: ["Laser", "Press"],
  visit_hours: 70,
}

pub fn small_region() -> Region {
  Region([anna, bernd], [near, border, loyal, optics, stamping, mixed])
}
