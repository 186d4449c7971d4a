// What the searches' proofs share. A search tries a fitting with like ends only one way round, and
// may start from either pipe. These lemmas show that neither changes what a row does.
part of rows

// A fitting whose ends are alike is never tried flipped.
pub spec fn as_tried(piece: Piece) -> Piece {
  Piece { ..piece, is_flipped: piece.is_flipped and piece.fitting.first != piece.fitting.second }
}

pub spec fn is_racked(piece: Piece, rack: Rack) -> Bool {
  rack.by_inlet.get(piece.inlet()) is some(pieces) and pieces.has(piece)
}

spec fn is_spare(fitting: Fitting, query: Query, catalog: [Fitting], van: Van) -> Bool {
  catalog.has(fitting) and not is_tube(fitting) and is_usable(fitting, query, van)
}

pub spec fn is_rack_for(rack: Rack, query: Query, catalog: [Fitting], van: Van) -> Bool {
  every piece: Piece {
    (if is_racked(piece, rack) { is_spare(piece.fitting, query, catalog, van) })
      and (if is_spare(piece.fitting, query, catalog, van) { is_racked(as_tried(piece), rack) })
  }
}

pub spec fn links(from: End, row: [Piece], to: End) -> Bool {
  if row.size == 0 { return from.mates(to) }
  from.mates(row[0].inlet()) and joints_mate(row) and row[row.size - 1].outlet().mates(to)
}

pub spec fn is_run(row: [Piece], from: End, to: End, rack: Rack) -> Bool {
  links(from, row, to) and every piece in row { is_racked(piece, rack) }
}

// Nothing that bridges and stopgaps are ranked by tells the two rows apart.
pub spec fn ranks_alike(a: [Piece], b: [Piece]) -> Bool {
  risks_corrosion(a) == risks_corrosion(b)
    and chokes(a) == chokes(b)
    and a.size == b.size
    and span(a) == span(b)
}

pub proof fn a_row_laid_alike_does_the_job(row: [Piece], other: [Piece], query: Query, van: Van) {
  require is_laid_alike(other, row) and does_the_job(row, query, van)
  claim does_the_job(other, query, van)
}

pub proof fn turning_suits_the_swap(row: [Piece], query: Query, van: Van) {
  require does_the_job(row, query, van)
  claim does_the_job(end_for_end(row), query.swapped(), van)

  prove every number: Int {
    end_for_end(row).count(piece => piece.fitting.number == number)
      == row.count(piece => piece.fitting.number == number)
  }
}

pub proof fn a_swap_accepts_the_reverse(query: Query, chain: Chain, van: Van) {
  require query.swapped().accepts(chain, van)
  claim query.accepts(chain.reversed(), van)

  turning_suits_the_swap(chain.pieces, query.swapped(), van)
}

pub proof fn turning_keeps_the_span(row: [Piece]) {
  require 1 <= row.size <= 5 and joints_mate(row)
  claim span(end_for_end(row)) == span(row)

  if row.size > 1 {
    turning_keeps_the_span(row[1..])
    prove end_for_end(row) == end_for_end(row[1..]) + [row[0].flipped()]
    prove row[0].outlet().depth() == row[1].inlet().depth()
    prove span(row) == row[0].fitting.body + row[1].inlet().depth() + span(row[1..])
    prove span(end_for_end(row))
      == span(end_for_end(row[1..])) + row[1].inlet().depth() + row[0].fitting.body
  }
}

pub proof fn turning_keeps_the_rank(row: [Piece]) {
  require 1 <= row.size <= 5 and joints_mate(row)
  claim ranks_alike(end_for_end(row), row)

  turning_keeps_the_span(row)
}
