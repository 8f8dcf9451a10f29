// The layers and marks of a map. The drawing's units are kilometers, but its y runs from north to
// south.
import ../rules/division { Division, Territory }
import ../rules/grid { Spot }
import ../rules/region { Engineer, Site, Weights }
import ../rules/workload { Workload }
import ../views/people { initials, tint }
import ./borders

// The margin leaves room for the scale, and for marks on the edge of the grid.
const margin = 7
const cell = 20

// What a centered label needs on each side. A long name needs more, most of all on a phone.
const least_room = 15
const room_per_letter = 2

pub view Sheet(children: view(), ...svg) {
  <svg
    class="sheet"
    viewBox="{-margin} {-margin} {grid.width + 2 * margin} {grid.height + 2 * margin}"
    ...
  >
    children()
  </svg>
}

pub fn y(spot: Spot) -> Int { grid.height - spot.north }

// The spot that's nearest to the pointer, for an event that a Sheet heard.
pub fn spot_at(event: PointerEvent) -> Spot {
  scale = F64(grid.width + 2 * margin) / event.width
  east = event.x * scale - F64(margin)
  north = F64(grid.height + margin) - event.y * scale
  Spot {
    east: east.round().to_int_clamped(0, grid.width),
    north: north.round().to_int_clamped(0, grid.height),
  }
}

pub view Ground(engineers: [Engineer], weights: Weights) {
  for position, engineer in engineers {
    outline = borders.outline(engineers, position, weights)
    <polygon class="ground tint-{tint(engineer)}" points={outline.map(coordinates).join(" ")}/>
  }
}

fn coordinates(point: borders.Point) -> Text {
  "{point.east.to_fixed(2)},{(F64(grid.height) - point.north).to_fixed(2)}"
}

pub view GridLines() {
  <g class="grid" aria-hidden="true">
    for east in 0..=grid.width by cell {
      <line x1={east} x2={east} y1="0" y2={grid.height}/>
      <text x={east} y={grid.height + 4}>
        if east == grid.width { "{east} km" } else { "{east}" }
      </text>
    }
    for north in 0..=grid.height by cell {
      <line x1="0" x2={grid.width} y1={grid.height - north} y2={grid.height - north}/>
      if north > 0 { <text x="-3.5" y={grid.height - north}>"{north}"</text> }
    }
  </g>
}

// A line from an engineer's home to each of their sites.
pub view Routes(territory: Territory, is_bold: Bool = false) {
  home = territory.engineer.home

  <g class="routes tint-{tint(territory.engineer)}" class.bold={is_bold}>
    for site in territory.sites {
      <line x1={home.east} y1={y(home)} x2={site.spot.east} y2={y(site.spot)}/>
    }
  </g>
}

pub fn dot_radius(site: Site) -> F64 { (F64(site.visit_hours).sqrt() / 5.0).clamp(1.2, 5.0) }

// A dot whose area grows with the site's hours. If the site would change hands, it has a ring in
// the color of the engineer that it would leave. If it's placed, it stands in a square.
pub view SiteMark(site: Site, engineer: read Engineer?, leaves: read Engineer?) {
  radius = dot_radius(site)

  <g class="site" transform="translate({site.spot.east} {y(site.spot)})">
    if site.placed_with is not none {
      reach = radius + if leaves is none { 0.9 } else { 2.0 }
      <rect class="placed" x={-reach} y={-reach} width={2.0 * reach} height={2.0 * reach}/>
    }
    if leaves is some(former) {
      <circle class="ring tint-{tint(former)}" r={radius + 1.2}/>
    }
    if engineer is some(owner) {
      <circle class="dot tint-{tint(owner)}" r={radius}/>
    } else {
      <path class="flag" d="M0,-3.4 L3.3,2.3 L-3.3,2.3 Z"/>
      <path class="exclamation" d="M0,-1.4 V0.2 M0,1.35 V1.4"/>
    }
  </g>
}

// Near the left or right edge, a label runs inward so that it isn't cut off.
fn anchor(spot: Spot, room: Int = least_room) -> Literal {
  if spot.east < room { "start" } else if spot.east > grid.width - room { "end" } else { "middle" }
}

pub view NameTag(site: Site) {
  <text class="label tag" x={site.spot.east} y={y(site.spot) - 5} text-anchor={anchor(site.spot)}>
    {site.name}
  </text>
}

pub view HomeMark(territory: Territory, name: Str) {
  engineer = territory.engineer
  work = Workload.of(territory)

  <g
    class="home tint-{tint(engineer)}"
    transform="translate({engineer.home.east} {y(engineer.home)})"
  >
    <path class="house" d="M0,-5.4 L4.6,-1.8 V4 H-4.6 V-1.8 Z"/>
    <text class="initials" y="0.6">{initials(engineer)}</text>
    <text
      class="label"
      text-anchor={anchor(
        engineer.home,
        room: max(least_room, room_per_letter * name.char_count()),
      )}
      y={if engineer.home.north < 10 { -8.5 } else { 7.6 }}
    >
      "{name} "
      <tspan class.overloaded={work.is_overloaded()}>"{work.load()}%"</tspan>
    </text>
  </g>
}

pub view Crosshair(spot: Spot) {
  <g class="crosshair" transform="translate({spot.east} {y(spot)})">
    <circle r="5"/>
    <path d="M-9,0 H9 M0,-9 V9"/>
  </g>
}
