// Lays out a chain or a bridge as it's assembled between its two pipes, with its dimensions.
import ../rules/bridge { Bridge }
import ../rules/chain { Chain }
import ../rules/inches
import ./cutaway { engrave }
import ./dimensions
import ./figure { Break, Figure, Part, center_line, frame_round, route_through, start_of }
import ./profile { Band, pipe_shank }
import ./route { Point, Route, spot }

const balloon_clearance = 4.6

// No more than this much bare tube is drawn, so that a long one doesn't shrink the fittings.
const most_bare_tube = 20

pub fn of_chain(chain: Chain) -> Figure {
  route = route_through(chain.pieces)
  length = F64(chain.length())
  wall = profile.flipped(profile.of_pipe(chain.inlet().partner(), true))
  far = profile.of_pipe(chain.outlet().partner(), true)

  var parts: List<Part> = [pipe(wall, -pipe_shank, route)]
  radius = radius_of(chain)
  for i, piece in chain.pieces {
    bands = profile.of_piece(piece, true)
    cutaway = engrave(bands, F64(start_of(chain.pieces, i)), route)
    parts.push(Part { material: piece.fitting.pattern.material, cutaway })
  }

  parts.push(pipe(far, F64(start_of(chain.pieces, chain.pieces.size)), route))
  Figure {
    frame: frame_round(route, -pipe_shank, length + pipe_shank, radius + dimensions.room),
    parts,
    axis: center_line(route, -pipe_shank, length + pipe_shank),
    dimensions: dimensions.measure(route, chain.length(), radius),
    balloons: balloons(chain, route, radius + balloon_clearance),
  }
}

// The fittings are drawn to scale, and the dimensions give the true lengths.
pub fn of_bridge(bridge: Bridge) -> Figure {
  (stub, at) = (bridge.stub(), bridge.stub_at)
  bare = bridge.cut - stub.first.depth() - stub.second.depth()
  var pieces = bridge.chain.pieces
  pieces[at].fitting.body = min(bare, most_bare_tube)
  drawn = Chain.of(pieces) else panic("cutting a stub doesn't change its ends")

  (tube, radius) = (profile.of_tube(pieces[at].fitting), radius_of(drawn))
  near = F64(start_of(pieces, at))
  far = near + F64(pieces[at].fitting.length())
  var figure = of_chain(drawn)
  figure.parts[at + 1].cutaway = engrave(tube, near, :straight)
  figure.dimensions = [
    dimensions.mark(near, far, "cut {inches.from_sixteenths(bridge.cut)}", radius, 0),
    dimensions.mark(0.0, F64(drawn.length()), inches.from_sixteenths(bridge.length()), radius, 1),
  ]

  figure.frame.top -= dimensions.stacked_room
  figure.frame.height += dimensions.stacked_room
  if bare > most_bare_tube {
    figure.tube_break = jagged_slice((near + far) / 2.0, profile.widest(tube))
  }

  figure
}

// A slice across a tube of this radius, with a zigzag for each of its edges.
fn jagged_slice(middle: F64, radius: F64) -> Break {
  zigzag = [(0.0, 1.2), (0.0, 0.4), (1.6, 0.15), (-1.6, -0.15), (0.0, -0.4), (0.0, -1.2)]
  left = zigzag.map(((along, out)) => spot(middle - 1.5 + along, out * radius))
  right = left.reversed().map(at => spot(at.along + 3.0, at.out))
  route = Route.straight
  Break { blank: route.outline(left + right), edges: route.line(left) + route.line(right) }
}

// The greatest radius of a chain and its two pipes.
fn radius_of(chain: Chain) -> F64 {
  pipes = [chain.inlet(), chain.outlet()].flat_map(end => profile.of_pipe(end.partner(), true))
  profile.widest(pipes + chain.pieces.flat_map(piece => profile.of_piece(piece, true)))
}

fn pipe(bands: [Band], start: F64, route: Route) -> Part {
  Part { material: none, cutaway: engrave(bands, start, route) }
}

// A balloon goes under the middle of each piece. An elbow's goes outside its bend, where there's
// room for it.
fn balloons(chain: Chain, route: Route, distance: F64) -> List<Point> {
  if chain.pieces.size == 1 { return [] }
  List.filled_by(chain.pieces.size, i => {
    piece = chain.pieces[i]
    middle = F64(start_of(chain.pieces, i) + piece.inlet().depth()) + F64(piece.fitting.body) / 2.0
    route.place(spot(middle, if piece.is_elbow() { distance } else { -distance }))
  })
}
