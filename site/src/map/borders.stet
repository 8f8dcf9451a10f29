// The ground that's colored for each engineer, which is where they would win a new customer. It's
// only for drawing, and no site is assigned by it.
import math { tau }
import ../rules/region { Engineer, Weights }

const ray_count = 720

// This is longer than the grid's diagonal, so a ray of this length always leaves the map.
const horizon = 320.0

pub data Point { east: F64, north: F64 }

// Where another engineer lives, measured from one's own home. `lead` is how many kilometers the
// difference between the two pulls is worth.
data Rival { across: F64, up: F64, lead: F64 }

fn Rival.distance(self) -> F64 { @across.hypot(@up) }

// The border with a rival is the hyperbola where one's own distance, less the lead, equals theirs.
// This solves that for the distance along a ray from home.
fn Rival.border_along(self, cosine: F64, sine: F64) -> F64 {
  approach = @across * cosine + @up * sine - @lead
  if approach <= 0.0 { return horizon }
  min(horizon, (@across * @across + @up * @up - @lead * @lead) / (2.0 * approach))
}

// Whoever wins a point also wins the whole way home from it, so rays from home trace the outline.
// It's empty for an engineer who is outbid even at their own door.
pub fn outline(engineers: [Engineer], position: Size, weights: Weights) -> List<Point> {
  home = engineers[position].home
  rivals = rivals_of(engineers, position, weights) else return []
  List.filled_by(ray_count, ray => {
    angle = tau * F64(ray) / F64(ray_count)
    (cosine, sine) = (angle.cos(), angle.sin())
    var reach = horizon
    for rival in rivals { reach = min(reach, rival.border_along(cosine, sine)) }
    Point { east: F64(home.east) + reach * cosine, north: F64(home.north) + reach * sine }
  })
}

// Returns those who win some ground from this engineer, or none if one of them wins it all.
fn rivals_of(engineers: [Engineer], position: Size, weights: Weights) -> List<Rival>? {
  engineer = engineers[position]

  // When distance counts for nothing, it still breaks ties, as the faintest weight would.
  points_per_kilometer = max(F64(weights.distance.units) / 10.0, 0.001)
  var rivals = List<Rival>()
  for other_position, other in engineers {
    if other_position == position { continue }
    rival = Rival {
      across: F64(other.home.east - engineer.home.east),
      up: F64(other.home.north - engineer.home.north),
      lead: F64(engineer.pull - other.pull) / points_per_kilometer,
    }

    is_tied = other.home == engineer.home and other.pull == engineer.pull
    if is_tied and position < other_position { continue }
    if rival.lead <= -rival.distance() { return none }
    if rival.lead < rival.distance() { rivals.push(rival) }
  }

  rivals
}
