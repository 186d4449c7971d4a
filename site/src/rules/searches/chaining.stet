// Finds the chains of two or three pieces that join the pipes, whatever the gap.
import ../chain { Chain }
import ../ends { End }
import ../fitting { Fitting, Piece }
import ../promises {
  calls_for_chains, does_as_well, drawbacks, end_for_end, has_ends, is_from, is_good_chain,
  is_laid_alike, is_needless, is_no_worse, is_worth_making, joints_mate, prefers_pairs,
  risks_corrosion, spans_the_pipes, stands_for, without,
}
import ../query { Query }
import ../van { Van }
import ./rows {
  a_row_laid_alike_does_the_job, a_swap_accepts_the_reverse, as_tried, both_ways_round, spelling,
  turning_suits_the_swap,
}

part chaining_lemmas

// A chain has two pieces, or three if no listed pair joins the same two ends and is no worse.
pub fn chains(query: Query, catalog: [Fitting], van: Van) -> List<Chain> {
  claim every chain in result { query.accepts(chain, van) and 2 <= chain.pieces.size <= 3 }
  claim every chain in result { is_from(chain.pieces, catalog) }

  // No chain is listed that shouldn't be.
  claim calls_for_chains(query) or result.is_empty()
  claim every chain in result { is_worth_making(chain.pieces, query) }
  claim prefers_pairs(result)

  if not query.wants_chains() { return [] }
  if not query.is_backward() { return search(query, catalog, van) }
  found = search(query.swapped(), catalog, van)

  // What answers the swapped query answers this one, once it's reversed.
  prove every chain in found { query.accepts(chain.reversed(), van) } by {
    a_swap_accepts_the_reverse(query, chain, van)
  }

  prove every chain in found { is_worth_making(chain.reversed().pieces, query) } by {
    the_reverse_is_worth_making(chain, query, van)
  }

  prove every chain in found {
    drawbacks(chain.reversed().pieces) == drawbacks(chain.pieces)
  } by {
    reversing_keeps_the_drawbacks(chain)
  }

  found.map(chain => chain.reversed())
}

fn search(query: Query, catalog: [Fitting], van: Van) -> List<Chain> {
  claim every chain in result { is_good_chain(chain.pieces, query, van) }
  claim covers_what_is_kept(result, query, catalog, van)
  claim prefers_pairs(result)

  pieces = both_ways_round(catalog)
  prove every piece: Piece {
    if is_tried(piece, catalog) { pieces.has(piece) }
  }

  firsts = pieces.filter(piece => query.wall.takes(piece.inlet()))
  lasts = pieces.filter(piece => query.reach.takes(piece.outlet()))
  shorter = chains_of_two(firsts, lasts, query, van)
  tried = chains_of_three(firsts, pieces, lasts, ends_settled_by(shorter), query, van)
  longer = not_superseded(tried, shorter)
  prove every chain in shorter { is_from(chain.pieces, catalog) }
  prove every chain in longer { is_from(chain.pieces, catalog) }
  var found = shorter + longer
  prove covers_what_is_kept(found, query, catalog, van)
  found.sort_by(merit)
  found
}

fn chains_of_two(firsts: [Piece], lasts: [Piece], query: Query, van: Van) -> List<Chain> {
  claim every chain in result { query.accepts(chain, van) and chain.pieces.size == 2 }
  claim every chain in result {
    is_pair_from(chain.pieces, firsts, lasts) and is_kept(chain.pieces, query, van)
  }

  claim every row: List<Piece> {
    if is_pair_from(row, firsts, lasts) and is_kept(row, query, van) {
      any chain in result { chain.pieces == row }
    }
  }

  rows = pairs(firsts, lasts)
  rows.filter_map(row => listing(row, query, van))
}

fn chains_of_three(
  firsts: [Piece],
  middles: [Piece],
  lasts: [Piece],
  settled: Set<(End, End)>,
  query: Query,
  van: Van,
) -> List<Chain> {
  claim every chain in result { query.accepts(chain, van) and chain.pieces.size == 3 }
  claim every chain in result { not settled.has((chain.inlet(), chain.outlet())) }
  claim every chain in result {
    is_triple_from(chain.pieces, firsts, middles, lasts) and is_kept(chain.pieces, query, van)
  }

  claim every row: List<Piece> {
    if is_triple_from(row, firsts, middles, lasts) and is_kept(row, query, van) {
      settled.has((row[0].inlet(), row[2].outlet())) or any chain in result { chain.pieces == row }
    }
  }

  rows = triples(firsts, middles, lasts, settled)
  prove every row: List<Piece> {
    if is_triple_from(row, firsts, middles, lasts) and is_kept(row, query, van) {
      settled.has((row[0].inlet(), row[2].outlet())) or rows.has([row[0], row[1], row[2]])
    }
  }

  rows.filter_map(row => listing(row, query, van))
}

fn not_superseded(longer: [Chain], shorter: [Chain]) -> List<Chain> {
  claim every chain in result { longer.has(chain) }
  claim every chain in result {
    every pair in shorter { not supersedes(pair, chain) }
  }

  claim every chain in longer {
    result.has(chain) or any pair in shorter { supersedes(pair, chain) }
  }

  longer.filter(chain => not shorter.any(pair => supersedes(pair, chain)))
}

fn supersedes(pair: Chain, longer: Chain) -> Bool {
  claim result
    == (has_ends(pair, longer.inlet(), longer.outlet()) and is_no_worse(pair.pieces, longer.pieces))

  ends = (longer.inlet(), longer.outlet())
  (ends == (pair.inlet(), pair.outlet()) or ends == (pair.outlet(), pair.inlet()))
    and pair.is_no_worse_than(longer)
}

// Chains that need no caution come first, then straight before bent, and then short before long.
fn merit(chain: Chain) -> (Bool, Int, Int) {
  (chain.is_choked() or chain.has_copper_on_iron(), chain.elbows(), chain.length())
}

fn pairs(firsts: [Piece], lasts: [Piece]) -> List<[Piece; 2]> {
  claim every row in result { firsts.has(row[0]) and lasts.has(row[1]) }
  claim every first in firsts {
    every last in lasts {
      if first.outlet().mates(last.inlet()) { result.has([first, last]) }
    }
  }

  var rows = List<[Piece; 2]>()
  for first in firsts {
    for last in lasts {
      if first.outlet().mates(last.inlet()) { rows.push([first, last]) }
    }
  }

  rows
}

// No three pieces can better a pair that has no drawback, so none need be tried between its ends.
fn ends_settled_by(shorter: [Chain]) -> Set<(End, End)> {
  claim every ends in result {
    any chain in shorter { has_ends(chain, ends.0, ends.1) and not chain.has_drawback() }
  }

  var settled = Set<(End, End)>()
  for chain in shorter {
    if chain.has_drawback() { continue }
    settled.add((chain.inlet(), chain.outlet()))
    settled.add((chain.outlet(), chain.inlet()))
  }

  settled
}

// The rows of three whose outer ends aren't `settled` already.
fn triples(
  firsts: [Piece],
  middles: [Piece],
  lasts: [Piece],
  settled: Set<(End, End)>,
) -> List<[Piece; 3]> {
  claim every row in result {
    firsts.has(row[0]) and middles.has(row[1]) and lasts.has(row[2])
  }

  claim every row in result { not settled.has((row[0].inlet(), row[2].outlet())) }
  claim every first in firsts { has_triples_from(result, first, middles, lasts, settled) }

  var rows = List<[Piece; 3]>()
  for at, first in firsts {
    invariant every done in firsts[..at] { has_triples_from(rows, done, middles, lasts, settled) }

    unreached = lasts.filter(last => not settled.has((first.inlet(), last.outlet())))
    if unreached.is_empty() { continue }
    seconds = middles.filter(middle => first.outlet().mates(middle.inlet()))
    more = pairs(seconds, unreached).map(rest => [first, rest[0], rest[1]])
    prove has_triples_from(more, first, middles, lasts, settled)
    rows.append(more)
  }

  rows
}

// The chain that these pieces make, if it answers the query and is worth listing.
fn listing(pieces: [Piece], query: Query, van: Van) -> Chain? {
  claim if result is some(chain) { query.accepts(chain, van) and chain.pieces == pieces }
  claim (result is not none) == is_kept(pieces, query, van)

  chain = try Chain.of(pieces)
  if not query.accepts(chain, van) or chain.elbows() > 1 { return none }
  if has_detour(chain, query) or is_listed_reversed(chain, query) { return none }
  chain
}

// A detour is a stretch of a chain that could be left out, since its neighbors would mate with each
// other. It's let off if the shape that was asked for is nowhere else, as a street elbow may be, or
// if it's what keeps the chain clear of corrosion.
fn has_detour(chain: Chain, query: Query) -> Bool {
  claim result == any from in 0..chain.pieces.size {
    any to in from..chain.pieces.size { is_needless(chain.pieces, from, to, query) }
  }

  pieces = chain.pieces
  for from in 0..pieces.size {
    for to in from..pieces.size {
      if not pieces[from].inlet().mates(pieces[to].outlet()) { continue }
      rest = pieces[..from] + pieces[to + 1..]
      if query.finds_shape_in(rest) and not keeps_copper_off_iron(chain, rest) { return true }
    }
  }

  false
}

// The chain has no corrosion warning, and the `rest` of it alone would have one.
fn keeps_copper_off_iron(chain: Chain, rest: [Piece]) -> Bool {
  not chain.has_corrosion_warning()
    and Chain.of(rest) is some(shorter)
    and shorter.has_corrosion_warning()
}

// An assembly that fits either way round is one answer, and is listed the way that sorts first.
fn is_listed_reversed(chain: Chain, query: Query) -> Bool {
  claim result == gives_way(chain.pieces, query)

  query.swapped().is_joined_by(chain) and spelling(chain.reversed()) < spelling(chain)
}
