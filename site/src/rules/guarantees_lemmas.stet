// Steps toward the proofs about the answers as a whole.
part of guarantees

proof fn the_rest_does_the_job(
  row: [Piece],
  from: Int,
  to: Int,
  query: Query,
  catalog: [Fitting],
  van: Van,
) {
  require query.wall.end() is some(wall)
    and query.reach.end() is some(reach)
    and not wall.mates(reach)
  require row.size <= 3
    and is_from(row, catalog)
    and joints_mate(row)
    and does_the_job(row, query, van)
  require is_needless(row, from, to, query)

  spec rest = without(row, from, to)
  claim is_from(rest, catalog) and joints_mate(rest) and does_the_job(rest, query, van)
  claim rest.count(piece => piece.fitting.pattern.shape == :elbow)
    <= row.count(piece => piece.fitting.pattern.shape == :elbow)
}

spec fn mirrors(turned: [Chain], chains: [Chain]) -> Bool {
  turned.size == chains.size
    and every i in 0..chains.size { turned[i].pieces == end_for_end(chains[i].pieces) }
}

spec fn thinned(chains: [Chain], gap: Int) -> [Chain] {
  chains.filter(chain => nearly_fills(chain.pieces, gap))
}

proof fn thinning_ignores_the_way_round(chains: [Chain], turned: [Chain], gap: Int) {
  require mirrors(turned, chains) and every chain in chains { chain.pieces.size <= 3 }
  claim mirrors(thinned(turned, gap), thinned(chains, gap))

  if chains.size > 0 {
    last = chains.size - 1
    thinning_ignores_the_way_round(chains[..last], turned[..last], gap)
    turning_keeps_the_span(chains[last].pieces)
    prove nearly_fills(turned[last].pieces, gap) == nearly_fills(chains[last].pieces, gap)
  }
}

// A swap can't change whether a stopgap is listed.
proof fn reversing_keeps_the_corrosion(found: Answers) {
  claim found.reversed().all_have_a_corrosion_warning() == found.all_have_a_corrosion_warning()

  prove every chain: Chain {
    risks_corrosion(chain.reversed().pieces) == risks_corrosion(chain.pieces)
  }
}

// The least gaps are found for the gap that he `asked` about, and the bridges for his new `gap`.
proof fn the_listed_bridges_are_the_best_that_fit(
  asked: Query,
  gap: Gap,
  catalog: [Fitting],
  van: Van,
) {
  require has_a_gap(asked)

  spec query = Query { ..asked, gap }
  spec listed = answers(query, catalog, van).bridges
  claim every bridge in listed {
    bridge_fits(bridge.chain.pieces, bridge.stub_at, gap, asked, catalog, van)
  }

  claim every other: Bridge {
    if bridge_fits(other.chain.pieces, other.stub_at, gap, asked, catalog, van) {
      any bridge in listed { is_as_good(bridge.chain.pieces, other.chain.pieces) }
    }
  } by {
    no_better_bridge_is_hidden(other.chain.pieces, other.stub_at, query, catalog, van)
  }
}
