// Engraves a profile as a half section: cut open above its center line, and whole below it.
import ./profile { Band, Face }
import ./route { Route, Spot, spot }

// Each field is an SVG path, and they're painted in this order.
pub data Cutaway {
  bore: Text,
  skin: Text,
  gleam: Text,
  shade: Text,
  engraving: Text,
  edges: Text,
  wall: Text,
  seals: Text,
}

// A face, with the stretch of the center line that it covers.
data Span { from: F64, to: F64, face: Face }

pub fn engrave(bands: [Band], start: F64, route: Route) -> Cutaway {
  outsides = spans(bands, start, band => band.outside)
  insides = spans(bands, start, band => band.inside)
  skin = outsides.filter(span => not span.face.is_hidden)
  bore = insides.filter(span => not span.face.is_hidden)
  Cutaway {
    bore: route.outline(half(bore, 1.0)),
    skin: route.outline(half(skin, -1.0)),
    gleam: outlines(skin.map(span => span.strip(-0.08, -0.3)), route),
    shade: outlines(skin.flat_map(shadows) + bore.map(span => span.strip(0.62, 1.0)), route),
    engraving: lines(skin.flat_map(hatching) + bore.flat_map(span => span.ridges(1.0)), route),
    edges: lines(steps(skin, -1.0) + steps(bore, 1.0) + skin.flat_map(flat_edges), route),
    wall: route.outline(silhouette(outsides, 1.0) + silhouette(insides, 1.0).reversed()),
    seals: outlines(insides.flat_map(seal) + skin.flat_map(crimp_ring), route),
  }
}

fn lines(strokes: [List<Spot>], route: Route) -> Text {
  strokes.map(spots => route.line(spots)).join("")
}

fn outlines(shapes: [List<Spot>], route: Route) -> Text {
  shapes.map(spots => route.outline(spots)).join("")
}

fn spans(bands: [Band], start: F64, face_of: fn(Band) -> Face) -> List<Span> {
  var placed = List<Span>(), from = start
  for band in bands {
    var span = Span { from, to: from + band.length, face: face_of(band) }

    // Flats of one width are a single hexagon, though they run over two bands.
    if span.face.surface == :flats and placed.last()?.face == span.face {
      span.from = placed.remove(placed.size - 1).from
    }

    placed.push(span)
    from += band.length
  }

  placed
}

// The spot that's a share of the way along the span, at a multiple of its radius there.
fn Span.at(self, share: F64, height: F64) -> Spot {
  radius = @face.start + share * (@face.finish - @face.start)
  spot(@from + share * (@to - @from), radius * height)
}

fn Span.strip(self, near: F64, far: F64) -> List<Spot> {
  [@at(0.0, near), @at(1.0, near), @at(1.0, far), @at(0.0, far)]
}

fn Span.ridge_count(self) -> Int {
  :ridged(pitch, _) = @face.surface else return 0
  ((@to - @from) / pitch + 0.501).floor().to_int_clamped(1, 99)
}

// The edge of some spans, ridges and all. `side` is 1 above the center line and -1 below it.
fn silhouette(row: [Span], side: F64) -> List<Spot> {
  row.flat_map(span => {
    turns = 2 * span.ridge_count()
    if turns == 0 { return [span.at(0.0, side), span.at(1.0, side)].list() }
    List.filled_by(turns + 1, turn => {
      crest = span.at(F64(turn) / F64(turns), side)
      if turn % 2 == 1 { crest } else { spot(crest.along, crest.out - 0.65 * side) }
    })
  })
}

fn half(row: [Span], side: F64) -> List<Spot> {
  silhouette(row, side) + [spot(row[row.size - 1].to, 0.0), spot(row[0].from, 0.0)]
}

// A line across the fitting wherever its radius or its surface changes.
fn steps(row: [Span], side: F64) -> List<List<Spot>> {
  var found = List<List<Spot>>()
  for i in 1..row.size {
    (before, after) = (row[i - 1].face, row[i].face)
    if before.finish == after.start and before.surface == after.surface { continue }
    found.push([spot(row[i].from, 0.0), spot(row[i].from, side * min(before.finish, after.start))])
  }

  found
}

fn Span.ridges(self, side: F64) -> List<List<Spot>> {
  :ridged(_, lean) = @face.surface else return []
  List.filled_by(@ridge_count(), ridge => {
    crest = @at((F64(ridge) + 0.5) / F64(@ridge_count()), side)
    [crest, spot(crest.along + lean, 0.0)].list()
  })
}

// An engraver shows a round surface by lines that crowd together toward its edge.
fn hatching(span: Span) -> List<List<Spot>> {
  heights: List<F64> = match span.face.surface {
    :ridged(_, _) => return span.ridges(-1.0)
    :flats | :ring => []
    :knurl => List.filled_by(12, groove => (F64(groove + 1) * 0.11).sin())
    :smooth | :seal => [0.56, 0.7, 0.8, 0.88, 0.94]
  }

  heights.map(height => [span.at(0.0, -height), span.at(1.0, -height)].list())
}

fn shadows(span: Span) -> List<List<Spot>> {
  match span.face.surface {
    :flats => [span.strip(-0.52, -1.0)]
    :ridged(_, _) => [span.strip(-0.62, -0.9)]
    :smooth | :seal | :knurl | :ring => [span.strip(-0.7, -1.0)]
  }
}

// The corner between two flats of a hexagon, and the chamfers at its ends.
fn flat_edges(span: Span) -> List<List<Spot>> {
  if span.face.surface != :flats { return [] }
  chamfer = 0.7 / (span.to - span.from)
  (left, right) = (span.at(chamfer, -0.52), span.at(1.0 - chamfer, -0.52))
  [
    [left, right],
    [span.at(0.0, -0.25), left, span.at(0.0, -0.74)],
    [span.at(1.0, -0.25), right, span.at(1.0, -0.74)],
  ]
}

fn seal(span: Span) -> List<List<Spot>> {
  if span.face.surface == :seal { [span.strip(1.0, 1.17)] } else { [] }
}

fn crimp_ring(span: Span) -> List<List<Spot>> {
  if span.face.surface == :ring { [span.strip(0.0, -1.0), span.strip(0.87, 1.0)] } else { [] }
}
