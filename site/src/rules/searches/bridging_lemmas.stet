// The proof that no better bridge is missed.
part of bridging

spec fn is_stub_for(stub: Fitting, query: Query, catalog: [Fitting], van: Van) -> Bool {
  catalog.has(stub)
    and is_tube(stub)
    and suits_the_pipes(stub, query)
    and is_usable(stub, query, van)
}

spec fn stands_round(row: [Piece], at: Int, stub: Fitting, rack: Rack) -> Bool {
  0 <= at < row.size
    and row[at] == Piece { fitting: stub }
    and every i in 0..row.size { i == at or is_racked(row[i], rack) }
}

// The row is one that the search lays on this stub.
spec fn is_built(row: [Piece], at: Int, stub: Fitting, rack: Rack, query: Query, van: Van) -> Bool {
  opaque
  row.size <= 5
    and is_described(query.wall)
    and is_described(query.reach)
    and stands_round(row, at, stub, rack)
    and joints_mate(row)
    and does_the_job(row, query, van)
}

spec fn are_built(
  found: [Bridge],
  stub: Fitting,
  gap: Int,
  rack: Rack,
  query: Query,
  van: Van,
) -> Bool {
  every bridge in found {
    is_built(bridge.chain.pieces, bridge.stub_at, stub, rack, query, van)
      and span_as_cut(bridge) == gap
  }
}

// Every such row that fits is there, up to `most` pieces.
spec fn has_every_row(
  found: [Bridge],
  most: Int,
  stub: Fitting,
  gap: Int,
  rack: Rack,
  query: Query,
  van: Van,
) -> Bool {
  every row: List<Piece> {
    every at in 0..row.size {
      if row.size <= most and is_built(row, at, stub, rack, query, van) and span(row) <= gap {
        any bridge in found { bridge.chain.pieces == row }
      }
    }
  }
}

spec fn are_bridges(found: [Bridge], gap: Int, query: Query, catalog: [Fitting], van: Van) -> Bool {
  every bridge in found {
    is_bridge(bridge.chain.pieces, bridge.stub_at, query, catalog, van)
      and span_as_cut(bridge) == gap
  }
}

spec fn is_the_best(bridge: Bridge, gap: Int, query: Query, catalog: [Fitting], van: Van) -> Bool {
  opaque
  every row: List<Piece> {
    every at in 0..row.size {
      if bridge_fits(row, at, gap, query, catalog, van) and row[at].fitting == bridge.stub() {
        is_as_good(bridge.chain.pieces, row)
      }
    }
  }
}

// The stub has a bridge, and all that it has are as good as the row.
pub spec fn holds_the_best(found: [Bridge], stub: Fitting, row: [Piece]) -> Bool {
  (any bridge in found { bridge.stub() == stub }) and every bridge in found {
    if bridge.stub() == stub { is_as_good(bridge.chain.pieces, row) }
  }
}

proof fn what_is_built_is_a_bridge(
  found: [Bridge],
  stub: Fitting,
  gap: Int,
  rack: Rack,
  query: Query,
  catalog: [Fitting],
  van: Van,
) {
  require are_built(found, stub, gap, rack, query, van) and is_rack_for(rack, query, catalog, van)
  require is_stub_for(stub, query, catalog, van)
  claim are_bridges(found, gap, query, catalog, van)
  claim every bridge in found { bridge.stub() == stub }
}

proof fn a_bridge_is_tried(
  row: [Piece],
  at: Int,
  rack: Rack,
  query: Query,
  catalog: [Fitting],
  van: Van,
) {
  require has_a_gap(query)
    and is_bridge(row, at, query, catalog, van)
    and is_rack_for(rack, query, catalog, van)

  spec tried = row.map(as_tried)
  claim is_stub_for(row[at].fitting, query, catalog, van)
  claim is_built(tried, at, row[at].fitting, rack, query, van) and ranks_alike(tried, row)

  a_row_laid_alike_does_the_job(row, tried, query, van)
}

proof fn turning_keeps_a_bridge(row: [Piece], at: Int, query: Query, catalog: [Fitting], van: Van) {
  require is_bridge(row, at, query, catalog, van)
  claim is_bridge(end_for_end(row), row.size - 1 - at, query.swapped(), catalog, van)

  turning_suits_the_swap(row, query, van)
}

proof fn the_reverse_is_a_bridge(bridge: Bridge, query: Query, catalog: [Fitting], van: Van) {
  require is_bridge(bridge.chain.pieces, bridge.stub_at, query.swapped(), catalog, van)

  spec turned = bridge.reversed()
  claim is_bridge(turned.chain.pieces, turned.stub_at, query, catalog, van)
  claim span_as_cut(turned) == span_as_cut(bridge)
    and ranks_alike(turned.chain.pieces, bridge.chain.pieces)

  turning_keeps_a_bridge(bridge.chain.pieces, bridge.stub_at, query.swapped(), catalog, van)
  turning_keeps_the_rank(bridge.chain.pieces)
}

pub proof fn the_best_are_listed(
  row: [Piece],
  at: Int,
  query: Query,
  catalog: [Fitting],
  van: Van,
) {
  require bridge_fits(row, at, query.gap else 0, query, catalog, van)
  claim holds_the_best(bridges(query, catalog, van), row[at].fitting, row)

  if query.is_backward() {
    found = search(query.swapped(), catalog, van)
    turning_keeps_a_bridge(row, at, query, catalog, van)
    turning_keeps_the_rank(row)
    prove holds_the_best(found, row[at].fitting, end_for_end(row))
    prove every bridge in found {
      ranks_alike(bridge.reversed().chain.pieces, bridge.chain.pieces)
    } by {
      the_reverse_is_a_bridge(bridge, query, catalog, van)
    }
  }
}

pub proof fn swapping_reverses_the_bridges(query: Query, catalog: [Fitting], van: Van) {
  claim bridges(query.swapped(), catalog, van)
    == bridges(query, catalog, van).map(bridge => bridge.reversed())

  prove every bridge: Bridge { bridge.reversed().reversed() == bridge }
}
