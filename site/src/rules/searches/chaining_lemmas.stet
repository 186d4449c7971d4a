// The proof that no chain is missed. One assembly can be written as several rows, since it may fit
// either way round, and so may a piece of it. These lemmas show that the search keeps one of them,
// and that they all have the same drawbacks.
part of chaining

spec fn is_tried(piece: Piece, catalog: [Fitting]) -> Bool {
  catalog.has(piece.fitting) and piece == as_tried(piece)
}

spec fn is_pair_from(row: [Piece], firsts: [Piece], lasts: [Piece]) -> Bool {
  row.size == 2 and firsts.has(row[0]) and lasts.has(row[1])
}

spec fn is_triple_from(row: [Piece], firsts: [Piece], middles: [Piece], lasts: [Piece]) -> Bool {
  row.size == 3 and firsts.has(row[0]) and middles.has(row[1]) and lasts.has(row[2])
}

spec fn spelled(row: [Piece]) -> [(Int, Bool)] {
  row.map(piece => (piece.fitting.number, piece.inlet() != piece.fitting.first))
}

// The row's reverse fits too, and is listed in its place.
spec fn gives_way(row: [Piece], query: Query) -> Bool {
  spans_the_pipes(row, query.swapped()) and spelled(end_for_end(row)) < spelled(row)
}

spec fn is_kept(row: [Piece], query: Query, van: Van) -> Bool {
  opaque
  is_good_chain(row, query, van) and not gives_way(row, query)
}

spec fn is_due(row: [Piece], query: Query, catalog: [Fitting], van: Van) -> Bool {
  is_kept(row, query, van) and every piece in row { is_tried(piece, catalog) }
}

spec fn covers(chain: Chain, row: [Piece]) -> Bool {
  chain.pieces == row
    or (row.size == 3
      and chain.pieces.size == 2
      and has_ends(chain, row[0].inlet(), row[2].outlet())
      and is_no_worse(chain.pieces, row))
}

spec fn covers_what_is_kept(listed: [Chain], query: Query, catalog: [Fitting], van: Van) -> Bool {
  every row: List<Piece> {
    if 2 <= row.size <= 3 and is_due(row, query, catalog, van) {
      any chain in listed { covers(chain, row) }
    }
  }
}

spec fn has_triples_from(
  rows: [[Piece; 3]],
  first: Piece,
  middles: [Piece],
  lasts: [Piece],
  settled: Set<(End, End)>,
) -> Bool {
  every middle in middles {
    every last in lasts {
      mates = first.outlet().mates(middle.inlet()) and middle.outlet().mates(last.inlet())
      if mates and not settled.has((first.inlet(), last.outlet())) {
        rows.has([first, middle, last])
      }
    }
  }
}

proof fn turning_keeps_the_drawbacks(row: [Piece]) {
  require 2 <= row.size <= 3 and joints_mate(row)
  claim drawbacks(end_for_end(row)) == drawbacks(row)
}

proof fn reversing_keeps_the_drawbacks(chain: Chain) {
  require 2 <= chain.pieces.size <= 3
  claim drawbacks(chain.reversed().pieces) == drawbacks(chain.pieces)

  turning_keeps_the_drawbacks(chain.pieces)
}

proof fn a_row_laid_alike_has_the_same_drawbacks(row: [Piece], other: [Piece]) {
  require 2 <= row.size <= 3
  claim if is_laid_alike(other, row) { drawbacks(other) == drawbacks(row) }
}

proof fn turning_keeps_a_chain_good(row: [Piece], query: Query, van: Van) {
  require 2 <= row.size <= 3 and is_good_chain(row, query, van)
  claim is_good_chain(end_for_end(row), query.swapped(), van)

  turning_suits_the_swap(row, query, van)
  turned = end_for_end(row)

  // The proof is unsteady without these two.
  prove risks_corrosion(turned) == risks_corrosion(row)
  prove every from in 0..row.size {
    every to in from..row.size {
      risks_corrosion(without(turned, from, to))
        == risks_corrosion(without(row, row.size - 1 - to, row.size - 1 - from))
    }
  }

  prove every from in 0..row.size {
    every to in from..row.size {
      not is_needless(row, row.size - 1 - to, row.size - 1 - from, query)
        and not is_needless(turned, from, to, query.swapped())
    }
  }
}

proof fn a_row_laid_alike_is_as_good(row: [Piece], other: [Piece], query: Query, van: Van) {
  require 2 <= row.size <= 3 and is_laid_alike(other, row) and is_kept(row, query, van)
  claim is_kept(other, query, van)

  prove every i in 0..row.size { other[i].outlet() == row[i].outlet() }

  // The proof is slow without these two.
  prove is_good_chain(row, query, van) and not gives_way(row, query)

  prove other.count(piece => piece.fitting.pattern.shape == :elbow)
    == row.count(piece => piece.fitting.pattern.shape == :elbow)

  prove spelled(other) == spelled(row)
  prove spelled(end_for_end(other)) == spelled(end_for_end(row))

  a_row_laid_alike_does_the_job(row, other, query, van)

  prove every from in 0..row.size {
    every to in from..row.size {
      is_needless(other, from, to, query) == is_needless(row, from, to, query)
    }
  }
}

proof fn one_way_round_is_kept(row: [Piece], query: Query, van: Van) {
  require 2 <= row.size <= 3 and is_good_chain(row, query, van)
  claim is_kept(row, query, van) or is_kept(end_for_end(row), query, van)

  turning_keeps_a_chain_good(row, query, van)
  prove end_for_end(end_for_end(row)) == row
  prove is_worth_making(end_for_end(row), query)
}

proof fn a_good_chain_is_covered(
  row: [Piece],
  listed: [Chain],
  query: Query,
  catalog: [Fitting],
  van: Van,
) {
  require 2 <= row.size <= 3 and is_from(row, catalog) and is_good_chain(row, query, van)
  require covers_what_is_kept(listed, query, catalog, van)
  claim any chain in listed { stands_for(chain.pieces, row) }

  one_way_round_is_kept(row, query, van)
  kept = if is_kept(row, query, van) { row } else { end_for_end(row) }
  tried = kept.map(as_tried)
  a_row_laid_alike_is_as_good(kept, tried, query, van)
  turning_keeps_the_drawbacks(row)
  a_row_laid_alike_has_the_same_drawbacks(kept, tried)
  prove is_due(tried, query, catalog, van)
  prove every chain in listed {
    if covers(chain, tried) { stands_for(chain.pieces, row) }
  }
}

proof fn the_reverse_does_as_well(chain: Chain, row: [Piece]) {
  require 2 <= row.size <= 3 and joints_mate(row)
  claim if does_as_well(chain.pieces, row) {
    does_as_well(chain.reversed().pieces, end_for_end(row))
  }

  if does_as_well(chain.pieces, row) {
    turning_keeps_the_drawbacks(row)
    reversing_keeps_the_drawbacks(chain)
  }
}

proof fn the_reverse_stands_for_it(chain: Chain, row: [Piece]) {
  require 2 <= row.size <= 3 and joints_mate(row) and stands_for(chain.pieces, end_for_end(row))
  claim stands_for(chain.reversed().pieces, row)

  the_reverse_does_as_well(chain, end_for_end(row))
  prove end_for_end(end_for_end(row)) == row
}

proof fn the_reverse_is_worth_making(chain: Chain, query: Query, van: Van) {
  require 2 <= chain.pieces.size <= 3 and is_good_chain(chain.pieces, query.swapped(), van)
  claim is_worth_making(chain.reversed().pieces, query)

  turning_keeps_a_chain_good(chain.pieces, query.swapped(), van)
}

pub proof fn a_good_chain_is_listed(row: [Piece], query: Query, catalog: [Fitting], van: Van) {
  require calls_for_chains(query)
  require 2 <= row.size <= 3 and is_from(row, catalog) and is_good_chain(row, query, van)
  claim any chain in chains(query, catalog, van) { stands_for(chain.pieces, row) }

  if query.is_backward() {
    found = search(query.swapped(), catalog, van)
    turning_keeps_a_chain_good(row, query, van)
    a_good_chain_is_covered(end_for_end(row), found, query.swapped(), catalog, van)
    prove every chain in found {
      if stands_for(chain.pieces, end_for_end(row)) { stands_for(chain.reversed().pieces, row) }
    } by {
      the_reverse_stands_for_it(chain, row)
    }
  } else {
    a_good_chain_is_covered(row, search(query, catalog, van), query, catalog, van)
  }
}

pub proof fn swapping_reverses_the_chains(query: Query, catalog: [Fitting], van: Van) {
  claim chains(query.swapped(), catalog, van)
    == chains(query, catalog, van).map(chain => chain.reversed())

  prove every chain: Chain { chain.reversed().reversed() == chain }
}
