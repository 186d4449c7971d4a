// Dimension lines, with their arrows and figures.
import ../rules/inches
import ./route { Point, Route, path }

// How much a figure's frame has to grow to hold them.
pub const room = 6.0

const standoff = 3.5

// An upright dimension's label is turned to read along it.
pub data Dimension { lines: Text, label: Text, label_at: Point, is_upright: Bool }

// Measures a run that's `length` long and `reach` in radius. A bent one gets a figure for each leg.
pub fn measure(route: Route, length: Int, reach: F64) -> List<Dimension> {
  :bent(corner, _) = route else return [leg(length, reach, none)]
  across = corner.to_int() else panic("a corner is at a whole sixteenth")
  [leg(across, reach, none), leg(length - across, reach, corner)]
}

// A leg runs to the right from the origin, or else down from its `corner`.
fn leg(length: Int, reach: F64, corner: F64?) -> Dimension {
  (far, out) = (F64(length), reach + standoff)
  strokes: List<List<(F64, F64)>> = [
    [(0.0, out), (far, out)],
    [(0.0, reach * 0.85), (0.0, out + 1.2)],
    [(far, reach * 0.85), (far, out + 1.2)],
    [(2.0, out + 0.55), (0.0, out), (2.0, out - 0.55)],
    [(far - 2.0, out + 0.55), (far, out), (far - 2.0, out - 0.55)],
  ]

  Dimension {
    lines: strokes.map(stroke => path(stroke.map(at => on_leg(at.0, at.1, corner)))).join(""),
    label: inches.from_sixteenths(length),
    label_at: on_leg(far / 2.0, out + 1.2, corner),
    is_upright: corner is not none,
  }
}

fn on_leg(along: F64, out: F64, corner: F64?) -> Point {
  if corner is some(x) { Point { x: x + out, y: along } } else { Point { x: along, y: -out } }
}
