// Lays out whole drawings, in sixteenths of an inch.
import ../rules/ends { End }
import ../rules/facets { Side }
import ../rules/fitting { Fitting, Piece }
import ../rules/patterns { Material }
import ./cutaway { Cutaway, engrave }
import ./dimensions { Dimension }
import ./profile
import ./route { Point, Route, spot }

const margin = 3.0

pub data Frame { left: F64, top: F64, width: F64, height: F64 }

// A pipe has no material, since the plumber doesn't say what it's made of.
pub data Part { material: Material?, cutaway: Cutaway }

// A slice that's left blank, to show that a tube is longer than it's drawn.
pub data Break { blank: Text, edges: Text }

// A balloon is a circled number, which ties a piece to its line in the list of parts.
pub data Figure {
  frame: Frame,
  parts: List<Part>,
  axis: Text,
  dimensions: List<Dimension> = [],
  balloons: List<Point> = [],
  tube_break: Break? = none,
}

pub fn of_piece(piece: Piece) -> Figure {
  route = route_through([piece])
  bands = profile.of_piece(piece, false)
  length = F64(piece.fitting.length())
  Figure {
    frame: frame_round(route, 0.0, length, profile.widest(bands)),
    parts: [Part { material: piece.fitting.pattern.material, cutaway: engrave(bands, 0.0, route) }],
    axis: center_line(route, 0.0, length),
  }
}

// A fitting as its entry shows it, with its dimensions.
pub fn measured(fitting: Fitting) -> Figure {
  piece = Piece { fitting }
  (route, radius) = (route_through([piece]), profile.widest(profile.of_piece(piece, false)))
  var figure = of_piece(piece)
  figure.dimensions = dimensions.measure(route, fitting.length(), radius)
  figure.frame.top -= dimensions.room
  figure.frame.height += dimensions.room
  if piece.is_elbow() { figure.frame.width += dimensions.room }
  figure
}

// A pipe by itself, with its open end toward the other pipe.
pub fn of_pipe(end: End, side: Side) -> Figure {
  var bands = profile.of_pipe(end, false)
  if side == :wall { bands = profile.flipped(bands) }
  length = bands.sum(band => band.length)
  Figure {
    frame: frame_round(:straight, 0.0, length, profile.widest(bands)),
    parts: [Part { material: none, cutaway: engrave(bands, 0.0, :straight) }],
    axis: center_line(:straight, 0.0, length),
  }
}

// How far along a row of pieces one of them starts. Each starts inside the one before.
pub fn start_of(pieces: [Piece], index: Int) -> Int {
  pieces[..index].sum(piece => piece.inlet().depth() + piece.fitting.body)
}

pub fn route_through(pieces: [Piece]) -> Route {
  index = pieces.find_where(piece => piece.is_elbow()) else return :straight
  radius = pieces[index].fitting.body / 2
  corner = start_of(pieces, index) + pieces[index].inlet().depth() + radius
  :bent(corner: F64(corner), radius: F64(radius))
}

pub fn center_line(route: Route, from: F64, to: F64) -> Text {
  route.line([spot(from - margin, 0.0), spot(to + margin, 0.0)])
}

// The frame for a stretch of the route, and for all that's within `radius` of it.
pub fn frame_round(route: Route, from: F64, to: F64, radius: F64) -> Frame {
  (right, bottom) = match route {
    :straight => (to, radius)
    :bent(corner, _) => (corner + radius, to - corner)
  }

  (left, top) = (from - margin, -radius - margin)
  Frame { left, top, width: right + margin - left, height: bottom + margin - top }
}
