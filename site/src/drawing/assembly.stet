// Lays out a chain as it's assembled between its two pipes, with its dimensions.
import ../rules/chain { Chain }
import ./cutaway { engrave }
import ./dimensions
import ./figure { Figure, Part, center_line, frame_round, route_through, start_of }
import ./profile { Band, pipe_shank }
import ./route { Point, Route, spot }

const balloon_clearance = 4.6

pub fn of_chain(chain: Chain) -> Figure {
  route = route_through(chain.pieces)
  length = F64(chain.length())
  wall = profile.flipped(profile.of_pipe(chain.inlet().partner(), true))
  far = profile.of_pipe(chain.outlet().partner(), true)

  var parts: List<Part> = [pipe(wall, -pipe_shank, route)]
  var reach = profile.widest(wall + far)
  for i, piece in chain.pieces {
    bands = profile.of_piece(piece, true)
    cutaway = engrave(bands, F64(start_of(chain.pieces, i)), route)
    parts.push(Part { material: piece.fitting.pattern.material, cutaway })
    reach = max(reach, profile.widest(bands))
  }

  parts.push(pipe(far, F64(start_of(chain.pieces, chain.pieces.size)), route))
  Figure {
    frame: frame_round(route, -pipe_shank, length + pipe_shank, reach + dimensions.room),
    parts,
    axis: center_line(route, -pipe_shank, length + pipe_shank),
    dimensions: dimensions.measure(route, chain.length(), reach),
    balloons: balloons(chain, route, reach + balloon_clearance),
  }
}

fn pipe(bands: [Band], start: F64, route: Route) -> Part {
  Part { material: none, cutaway: engrave(bands, start, route) }
}

// A balloon goes under the middle of each piece. An elbow's goes outside its bend, where there's
// room for it.
fn balloons(chain: Chain, route: Route, distance: F64) -> List<Point> {
  if chain.pieces.size == 1 { return [] }
  List.filled_by(chain.pieces.size, i => {
    piece = chain.pieces[i]
    middle = F64(start_of(chain.pieces, i) + piece.inlet().depth()) + F64(piece.fitting.body) / 2.0
    route.place(spot(middle, if piece.is_elbow() { distance } else { -distance }))
  })
}
