// What the searches' proofs share.
part of rows

pub spec fn is_racked(piece: Piece, rack: Rack) -> Bool {
  rack.by_inlet.get(piece.inlet()) is some(pieces) and pieces.has(piece)
}

pub spec fn as_racked(piece: Piece) -> Piece {
  Piece { ..piece, is_flipped: piece.is_flipped and piece.fitting.first != piece.fitting.second }
}

spec fn is_spare(fitting: Fitting, query: Query, catalog: [Fitting], van: Van) -> Bool {
  catalog.has(fitting) and not is_tube(fitting) and is_usable(fitting, query, van)
}

pub spec fn is_rack_for(rack: Rack, query: Query, catalog: [Fitting], van: Van) -> Bool {
  every piece: Piece {
    (if is_racked(piece, rack) { is_spare(piece.fitting, query, catalog, van) })
      and (if is_spare(piece.fitting, query, catalog, van) { is_racked(as_racked(piece), rack) })
  }
}

pub spec fn links(from: End, row: [Piece], to: End) -> Bool {
  if row.size == 0 { return from.mates(to) }
  from.mates(row[0].inlet()) and joints_mate(row) and row[row.size - 1].outlet().mates(to)
}

pub spec fn is_run(row: [Piece], from: End, to: End, rack: Rack) -> Bool {
  links(from, row, to) and every piece in row { is_racked(piece, rack) }
}
