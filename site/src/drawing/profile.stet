// A fitting as a lathe would turn it: a row of bands, each with an outside and a bore.
import ../rules/ends { End }
import ../rules/fitting { Fitting, Piece }
import ./joints { Stretch, Surface, bore, radius, stretches }

// How much pipe is drawn beyond its joint.
pub const pipe_shank = 14.0

// One face of a band, with its radius where the band starts and where it finishes.
pub data Face { start: F64, finish: F64, surface: Surface = :smooth, is_hidden: Bool = false }

pub data Band { length: F64, outside: Face, inside: Face }

fn level(height: F64, surface: Surface = :smooth) -> Face {
  Face { start: height, finish: height, surface }
}

fn Face.flipped(self) -> Face { Face { ..self, start: @finish, finish: @start } }

pub fn flipped(bands: [Band]) -> List<Band> {
  bands.reversed()
    .map(band => Band { ..band, outside: band.outside.flipped(), inside: band.inside.flipped() })
}

pub fn widest(bands: [Band]) -> F64 {
  var most = 0.0
  for band in bands {
    most = max(most, max(band.outside.start, band.outside.finish))
  }

  most
}

// The bands of a piece, from its inlet. Once it's joined, the faces that meet can't be seen.
pub fn of_piece(piece: Piece, is_joined: Bool) -> List<Band> {
  fitting = piece.fitting
  is_cast = fitting.pattern.material == :galvanized
  first = of_end(fitting.first, is_cast, is_joined)
  second = of_end(fitting.second, is_cast, is_joined)
  bands = first + of_body(fitting, shoulder(first), shoulder(second)) + flipped(second)
  if piece.is_flipped { flipped(bands) } else { bands }
}

// The bands of a stub that has been cut and joined. It's bare tube, with no collar.
pub fn of_tube(stub: Fitting) -> List<Band> {
  end = of_end(stub.first, false, true)
  bare = Band {
    length: F64(stub.body),
    outside: level(shoulder(end)),
    inside: level(bore(stub.first)),
  }

  end + [bare] + flipped(end)
}

// The bands of a short length of pipe, from its open end.
pub fn of_pipe(end: End, is_joined: Bool) -> List<Band> {
  joint = of_end(end, true, is_joined)
  girth = if end.kind == :pex { radius(end) + 1.3 } else { radius(end) }
  inside = level(bore(end))
  joint + [
    Band { length: 3.0, outside: Face { start: shoulder(joint), finish: girth }, inside },
    Band { length: pipe_shank - 3.0, outside: level(girth), inside },
  ]
}

// The bands of an end, from its tip to where it meets the body.
fn of_end(end: End, is_cast: Bool, is_joined: Bool) -> List<Band> {
  bands = stretches(end, is_cast).map(stretch => of_stretch(stretch, end, is_joined))
  if end.gender == :male { flipped(bands) } else { bands }
}

fn of_stretch(stretch: Stretch, end: End, is_joined: Bool) -> Band {
  length = stretch.share * F64(end.depth())
  fit = Face {
    start: radius(end) - stretch.taper.0,
    finish: radius(end) - stretch.taper.1,
    // A seal sits in the female.
    surface: if stretch.fit == :seal and end.gender == :male { :smooth } else { stretch.fit },
    is_hidden: is_joined,
  }

  match end.gender {
    :male => Band { length, outside: fit, inside: level(bore(end)) }
    :female => Band {
      length,
      outside: level(radius(end) + stretch.wall, surface: stretch.finish),
      inside: fit,
    }
  }
}

fn shoulder(end: [Band]) -> F64 { end[end.size - 1].outside.finish }

// The body runs from a shoulder whose radius is `start` to one whose radius is `finish`.
fn of_body(fitting: Fitting, start: F64, finish: F64) -> List<Band> {
  length = F64(fitting.body)
  inside = Face { start: bore(fitting.first), finish: bore(fitting.second) }
  if fitting.pattern.shape != :union {
    return [Band { length, outside: body_face(fitting, start, finish), inside }]
  }

  nut = level(max(start, finish) + 3.2, surface: :flats)
  [
    Band { length: 3.0, outside: level(start), inside: level(inside.start) },
    Band { length: length - 6.0, outside: nut, inside: Face { ..inside, surface: :seal } },
    Band { length: 3.0, outside: level(finish), inside: level(inside.finish) },
  ]
}

// A male thread needs flats behind it for a wrench, and a barb needs a collar to stop the tube.
fn body_face(fitting: Fitting, start: F64, finish: F64) -> Face {
  if fitting.pattern.shape == :elbow or fitting.pattern.material == :galvanized {
    return Face { start, finish }
  }

  males = [fitting.first, fitting.second].filter(end => end.gender == :male)
  var collar = max(start, finish)
  for end in males { collar = max(collar, radius(end) + 1.7) }
  if males.any(end => end.kind.is_threaded) { return level(collar, surface: :flats) }
  if males.any(end => end.kind is :pex | :pvc) { level(collar) } else { Face { start, finish } }
}
