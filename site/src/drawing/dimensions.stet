// Dimension lines, with their arrows and figures.
import ../rules/inches
import ./route { Point, Route, path }

// How much a figure's frame has to grow to hold them.
pub const room = 6.0

// And how much more if one is stacked on another, with the larger figures that a phone needs.
pub const stacked_room = 11.0

const tier_height = 9.0
const standoff = 3.5

// An upright dimension's label is turned to read along it.
pub data Dimension { lines: Text, label: Text, label_at: Point, is_upright: Bool }

// Measures a run of this length and radius. A bent one gets a figure for each leg.
pub fn measure(route: Route, length: Int, radius: F64) -> List<Dimension> {
  :bent(corner, _) = route else return [leg(length, radius, none)]
  across = corner.to_int() else panic("a corner is at a whole sixteenth")
  [leg(across, radius, none), leg(length - across, radius, corner)]
}

// Marks a stretch of a straight run that may not be drawn to scale. Each `tier` is further out.
pub fn mark(near: F64, far: F64, label: Str, radius: F64, tier: Int) -> Dimension {
  between(near, far, label, radius, radius + standoff + F64(tier) * tier_height, none)
}

// A leg runs to the right from the origin, or else down from its `corner`.
fn leg(length: Int, radius: F64, corner: F64?) -> Dimension {
  between(0.0, F64(length), inches.from_sixteenths(length), radius, radius + standoff, corner)
}

fn between(near: F64, far: F64, label: Str, radius: F64, out: F64, corner: F64?) -> Dimension {
  strokes: List<List<(F64, F64)>> = [
    [(near, out), (far, out)],
    [(near, radius * 0.85), (near, out + 1.2)],
    [(far, radius * 0.85), (far, out + 1.2)],
    [(near + 2.0, out + 0.55), (near, out), (near + 2.0, out - 0.55)],
    [(far - 2.0, out + 0.55), (far, out), (far - 2.0, out - 0.55)],
  ]

  Dimension {
    lines: strokes.map(stroke => path(stroke.map(at => on_leg(at.0, at.1, corner)))).join(""),
    label,
    label_at: on_leg((near + far) / 2.0, out + 1.2, corner),
    is_upright: corner is not none,
  }
}

fn on_leg(along: F64, out: F64, corner: F64?) -> Point {
  if corner is some(x) { Point { x: x + out, y: along } } else { Point { x: along, y: -out } }
}
