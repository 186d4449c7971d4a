// The center line of a drawing. Shapes are worked out as if it were straight, and a route bends
// them round its elbow, if it has one. It runs to the right from the origin, and then downward.

const quarter_turn = 1.5707963267948966
const steps_in_a_bend = 12

// A place that's `along` the center line and `out` from it. The side that's cut away is positive.
pub data Spot { along: F64, out: F64 }

pub data Point { x: F64, y: F64 }

// The two legs' center lines cross at `corner`, and the curve starts `radius` before it.
pub type Route = straight | bent(corner: F64, radius: F64)

pub fn spot(along: F64, out: F64) -> Spot { Spot { along, out } }

pub fn Route.place(self, at: Spot) -> Point {
  :bent(corner, radius) = self else return Point { x: at.along, y: -at.out }
  start = corner - radius
  if at.along <= start { return Point { x: at.along, y: -at.out } }
  if at.along >= corner + radius { return Point { x: corner + at.out, y: at.along - corner } }

  angle = (at.along - start) / (2.0 * radius) * quarter_turn
  Point { x: start + (radius + at.out) * angle.sin(), y: radius - (radius + at.out) * angle.cos() }
}

// An SVG path through the spots.
pub fn Route.line(self, spots: [Spot]) -> Text {
  var points = [@place(spots[0])].list()
  for i in 1..spots.size {
    (from, to) = (spots[i - 1], spots[i])
    for step in @curve_between(from, to) { points.push(@place(step)) }
    points.push(@place(to))
  }

  path(points)
}

pub fn Route.outline(self, spots: [Spot]) -> Text { "{@line(spots)}Z" }

pub fn path(points: [Point]) -> Text {
  "M" + points.map(point => "{point.x.to_fixed(2)} {point.y.to_fixed(2)}").join("L")
}

// The extra spots that a straight line needs in order to follow the bend.
fn Route.curve_between(self, from: Spot, to: Spot) -> List<Spot> {
  :bent(corner, radius) = self else return []
  var spots = List<Spot>()
  for step in 0..=steps_in_a_bend {
    along = corner - radius + 2.0 * radius * F64(step) / F64(steps_in_a_bend)
    if min(from.along, to.along) < along < max(from.along, to.along) {
      share = (along - from.along) / (to.along - from.along)
      spots.push(spot(along, from.out + share * (to.out - from.out)))
    }
  }

  if from.along < to.along { spots } else { spots.reversed() }
}

test "a bend turns the far leg downward, measured from the corner" {
  route = Route.bent(corner: 20.0, radius: 10.0)
  expect route.place(spot(5.0, 2.0)) == Point { x: 5.0, y: -2.0 }
  expect route.place(spot(35.0, 2.0)) == Point { x: 22.0, y: 15.0 }
  expect route.line([spot(20.0, 0.0)]) == "M17.07 2.93"
}
