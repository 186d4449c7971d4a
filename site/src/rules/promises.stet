// What the book promises of its answers, spelled out for the claims. None of this runs. It calls
// none of the code that picks the answers, and mustn't, or one slip could change both.
import ./ends { End }
import ./fitting { Fitting, Piece }
import ./query { Pipe, Query }
import ./van { Van }

// The end mates with the pipe in all that's known of it.
pub spec fn goes_on(end: End, pipe: Pipe) -> Bool {
  (if pipe.kind is some(kind) { end.kind == kind })
    and (if pipe.size is some(size) { end.size == size })
    and (if pipe.gender is some(gender) { end.gender != gender })
}

pub spec fn spans_the_pipes(row: [Piece], query: Query) -> Bool {
  row.size >= 1
    and goes_on(row[0].inlet(), query.wall)
    and goes_on(row[row.size - 1].outlet(), query.reach)
}

pub spec fn is_all_of_the_material(row: [Piece], query: Query) -> Bool {
  if query.material is some(material) {
    every piece in row { piece.fitting.pattern.material == material }
  }
}

pub spec fn has_the_shape(row: [Piece], query: Query) -> Bool {
  if query.shape is some(shape) {
    any piece in row { piece.fitting.pattern.shape == shape }
  }
}

// No entry is used more often than the van holds it.
pub spec fn is_aboard(row: [Piece], van: Van) -> Bool {
  every piece in row {
    number = piece.fitting.number
    row.count(other => other.fitting.number == number) <= van.holding(number)
  }
}

pub spec fn does_the_job(row: [Piece], query: Query, van: Van) -> Bool {
  spans_the_pipes(row, query)
    and is_all_of_the_material(row, query)
    and has_the_shape(row, query)
    and (if query.is_van_only { is_aboard(row, van) })
}

pub spec fn is_from(row: [Piece], catalog: [Fitting]) -> Bool {
  every piece in row { catalog.has(piece.fitting) }
}

// Whether one fitting would do the job, either way round.
pub spec fn will_do(fitting: Fitting, query: Query, van: Van) -> Bool {
  fits = (goes_on(fitting.first, query.wall) and goes_on(fitting.second, query.reach))
    or (goes_on(fitting.second, query.wall) and goes_on(fitting.first, query.reach))
  fits
    and (query.material is none or query.material == fitting.pattern.material)
    and (query.shape is none or query.shape == fitting.pattern.shape)
    and (not query.is_van_only or van.holding(fitting.number) >= 1)
}
