// Finds the single pieces, the short chains, the bridges and the stopgap that answer a query.
import ./bridge { Bridge }
import ./chain { Chain }
import ./ends { End }
import ./fitting { Fitting, Piece }
import ./gap { Gap }
import ./promises {
  calls_for_chains, does_as_well, does_the_job, drawbacks, end_for_end, has_a_gap, has_ends,
  is_as_good, is_as_good_a_stopgap, is_bridge, is_from, is_good_chain, is_laid_alike, is_needless,
  is_no_worse, is_stopgap, is_worth_making, joints_mate, nearly_fills, prefers_pairs,
  risks_corrosion, span, span_as_cut, spans_the_pipes, stands_for, will_do, without, would_fill,
}
import ./query { Query, a_swap_accepts_the_reverse }
import ./searches/bridging { bridges }
import ./searches/rows { both_ways_round, fills, spelling }
import ./searches/stopgap
import ./van { Van }

part search_lemmas

// A chain has two pieces, or three if no listed pair joins the same two ends and is no worse.
pub data Answers {
  singles: List<Chain>,
  chains: List<Chain>,
  bridges: List<Bridge> = [],
  stopgap: Chain? = none,
}

pub fn Answers.count(self) -> Int { @singles.size + @short_chain_count() + @bridges.size }

pub fn Answers.short_chain_count(self) -> Int {
  @chains.size + if @stopgap is none { 0 } else { 1 }
}

fn Answers.are_all_corroding(self) -> Bool {
  @singles.all(single => single.has_corrosion_warning())
    and @chains.all(chain => chain.has_corrosion_warning())
    and @bridges.all(bridge => bridge.chain.has_corrosion_warning())
}

pub fn Answers.reversed(self) -> Answers {
  Answers {
    singles: @singles.map(chain => chain.reversed()),
    chains: @chains.map(chain => chain.reversed()),
    bridges: @bridges.map(bridge => bridge.reversed()),
    stopgap: @stopgap?.reversed(),
  }
}

// A gap thins out the pieces and chains that the job would otherwise have, and adds the bridges.
pub fn answers(query: Query, catalog: [Fitting], van: Van) -> Answers {
  claim every chain in result.singles { query.accepts(chain, van) and chain.pieces.size == 1 }
  claim every chain in result.chains { query.accepts(chain, van) and 2 <= chain.pieces.size <= 3 }
  claim every chain in result.singles { is_from(chain.pieces, catalog) }
  claim every chain in result.chains { is_from(chain.pieces, catalog) }
  claim every fitting in catalog {
    fits = not has_a_gap(query) or nearly_fills([Piece { fitting }], query.gap else 0)
    if fits and will_do(fitting, query, van) {
      any one in result.singles { one.pieces[0].fitting == fitting }
    }
  }

  // No chain is listed that shouldn't be.
  claim calls_for_chains(query) or result.chains.is_empty()
  claim every chain in result.chains { is_worth_making(chain.pieces, query) }
  claim prefers_pairs(result.chains)
  claim has_a_gap(query) or result.bridges.is_empty()
  claim if result.stopgap is some(chain) { is_stopgap(chain.pieces, query, catalog, van) }

  found = at_any_distance(Query { ..query, gap: none }, catalog, van)

  // The proof is unsteady without this.
  prove every chain in found.chains { is_worth_making(chain.pieces, query) }

  gap = query.gap_to_fill() else return found
  others = Answers {
    singles: those_that_fill(gap, found.singles),
    chains: those_that_fill(gap, found.chains),
    bridges: bridges(query, catalog, van),
  }

  Answers { ..others, stopgap: stopgap_beside(others, query, catalog, van) }
}

// A stopgap is listed only if the plumber is stuck, and only if it leaves him better off.
fn stopgap_beside(others: Answers, query: Query, catalog: [Fitting], van: Van) -> Chain? {
  if not others.are_all_corroding() { return none }
  best = try stopgap.best(query, catalog, van)
  if best.has_corrosion_warning() and others.count() > 0 { none } else { best }
}

fn those_that_fill(gap: Int, chains: [Chain]) -> List<Chain> {
  claim result == chains.filter(chain => nearly_fills(chain.pieces, gap))

  chains.filter(chain => fills(chain, gap))
}

// The search always starts from the same one of the two pipes, whichever of them is in the wall.
// So no tie that it breaks along the way can make a swap change the answers.
fn at_any_distance(query: Query, catalog: [Fitting], van: Van) -> Answers {
  claim every chain in result.singles { query.accepts(chain, van) and chain.pieces.size == 1 }
  claim every chain in result.chains { query.accepts(chain, van) and 2 <= chain.pieces.size <= 3 }
  claim every chain in result.singles { is_from(chain.pieces, catalog) }
  claim every chain in result.chains { is_from(chain.pieces, catalog) }
  claim every fitting in catalog {
    if will_do(fitting, query, van) {
      any one in result.singles { one.pieces[0].fitting == fitting }
    }
  }

  // No chain is listed that shouldn't be.
  claim calls_for_chains(query) or result.chains.is_empty()
  claim every chain in result.chains { is_worth_making(chain.pieces, query) }
  claim prefers_pairs(result.chains) and result.bridges.is_empty() and result.stopgap is none

  if not query.is_backward() { return search(query, catalog, van) }
  found = search(query.swapped(), catalog, van)

  // What answers the swapped query answers this one, once it's reversed.
  prove every chain in found.singles { query.accepts(chain.reversed(), van) } by {
    a_swap_accepts_the_reverse(query, chain, van)
  }

  // The same goes for the chains.
  prove every chain in found.chains { query.accepts(chain.reversed(), van) } by {
    a_swap_accepts_the_reverse(query, chain, van)
  }

  prove every chain in found.chains { is_worth_making(chain.reversed().pieces, query) } by {
    the_reverse_is_worth_making(chain, query, van)
  }

  prove every chain in found.chains {
    drawbacks(chain.reversed().pieces) == drawbacks(chain.pieces)
  } by {
    reversing_keeps_the_drawbacks(chain)
  }

  found.reversed()
}

pub proof fn swapping_reverses_the_answers(query: Query, catalog: [Fitting], van: Van) {
  claim answers(query.swapped(), catalog, van) == answers(query, catalog, van).reversed()

  usual = Query { ..query, gap: none }
  prove usual.swapped() == Query { ..query.swapped(), gap: none }
  swapping_reverses_them_at_any_distance(usual, catalog, van)
  if query.gap_to_fill() is some(gap) {
    found = at_any_distance(usual, catalog, van)
    turned = at_any_distance(usual.swapped(), catalog, van)
    thinning_ignores_the_way_round(found.singles, turned.singles, gap)
    thinning_ignores_the_way_round(found.chains, turned.chains, gap)
    bridging.swapping_reverses_the_bridges(query, catalog, van)
    (ours, theirs) = (answers(query, catalog, van), answers(query.swapped(), catalog, van))
    prove mirrors(theirs.singles, ours.singles) and mirrors(theirs.chains, ours.chains)
    prove theirs.singles == ours.reversed().singles
    prove theirs.chains == ours.reversed().chains
    prove theirs.bridges == ours.reversed().bridges
    stopgap.swapping_reverses_the_best(query, catalog, van)
    reversing_keeps_the_corrosion(ours)
    prove theirs.stopgap == ours.reversed().stopgap
  }
}

proof fn swapping_reverses_them_at_any_distance(query: Query, catalog: [Fitting], van: Van) {
  claim at_any_distance(query.swapped(), catalog, van)
    == at_any_distance(query, catalog, van).reversed()

  // A backward query's answers have been reversed once already. The proof is unsteady without this.
  prove query.swapped().swapped() == query

  if query.is_backward() {
    reversing_twice_restores(at_any_distance(query.swapped(), catalog, van))
  }
}

proof fn reversing_twice_restores(found: Answers) {
  require found.bridges.is_empty()
  claim found.reversed().reversed() == found

  // Each chain comes back as it was.
  prove every chain: Chain { chain.reversed().reversed() == chain }
}

// The claim above and the search both rest on `Answers.reversed`, so this says what that does.
pub proof fn reversing_keeps_the_order(found: Answers) {
  spec turned = found.reversed()
  claim turned.singles.size == found.singles.size and turned.chains.size == found.chains.size
  claim every i in 0..found.singles.size { turned.singles[i] == found.singles[i].reversed() }
  claim every i in 0..found.chains.size { turned.chains[i] == found.chains[i].reversed() }
  claim turned.bridges.size == found.bridges.size
  claim every i in 0..found.bridges.size {
    turned.bridges[i].chain == found.bridges[i].chain.reversed()
      and turned.bridges[i].cut == found.bridges[i].cut
  }

  claim turned.stopgap == found.stopgap?.reversed()
}

// The plumber is never sent for something that won't go on his pipes.
pub proof fn answers_mate_with_both_pipes(query: Query, catalog: [Fitting], van: Van) {
  spec found = answers(query, catalog, van)
  claim every chain in found.singles + found.chains {
    if query.wall.end() is some(pipe) { pipe.mates(chain.inlet()) }
  }

  claim every chain in found.singles + found.chains {
    if query.reach.end() is some(pipe) { pipe.mates(chain.outlet()) }
  }

  claim every bridge in found.bridges {
    query.wall.end() is some(wall)
      and wall.mates(bridge.chain.inlet())
      and query.reach.end() is some(reach)
      and reach.mates(bridge.chain.outlet())
  }

  claim if found.stopgap is some(chain) {
    query.wall.end() is some(wall)
      and wall.mates(chain.inlet())
      and query.reach.end() is some(reach)
      and reach.mates(chain.outlet())
  }
}

// Nor is he sent for a piece that isn't in the book, that he ruled out, or that he has too few of.
pub proof fn answers_are_what_was_asked_for(query: Query, catalog: [Fitting], van: Van) {
  spec found = answers(query, catalog, van)
  claim every chain in found.singles + found.chains {
    does_the_job(chain.pieces, query, van) and is_from(chain.pieces, catalog)
  }

  claim every bridge in found.bridges {
    is_bridge(bridge.chain.pieces, bridge.stub_at, query, catalog, van)
  }

  claim if found.stopgap is some(chain) {
    does_the_job(chain.pieces, query, van) and is_from(chain.pieces, catalog)
  }
}

// Every bridge, cut as shown, fills the gap exactly, and every other answer to within 1/8 in.
pub proof fn answers_fill_the_gap(query: Query, catalog: [Fitting], van: Van) {
  require has_a_gap(query)

  spec found = answers(query, catalog, van)
  spec gap = query.gap else 0
  claim every bridge in found.bridges { span_as_cut(bridge) == gap }
  claim every chain in found.singles + found.chains { nearly_fills(chain.pieces, gap) }
  claim if found.stopgap is some(chain) { nearly_fills(chain.pieces, gap) }
}

// A gap takes away just the usual answers that don't fill it, and does nothing until it applies.
pub proof fn a_gap_only_thins_the_usual_answers(query: Query, catalog: [Fitting], van: Van) {
  spec found = answers(query, catalog, van)
  spec usual = answers(Query { ..query, gap: none }, catalog, van)
  spec gap = query.gap else 0
  claim if not has_a_gap(query) { found == usual }
  claim if has_a_gap(query) {
    found.singles == usual.singles.filter(chain => nearly_fills(chain.pieces, gap))
      and found.chains == usual.chains.filter(chain => nearly_fills(chain.pieces, gap))
  }
}

// The plumber gets a stopgap only when he's stuck, and one that corrodes only if he has nothing
// else.
pub proof fn a_stopgap_is_a_last_resort(query: Query, catalog: [Fitting], van: Van) {
  spec found = answers(query, catalog, van)
  claim if found.stopgap is not none { not has_a_safe_answer(Answers { ..found, stopgap: none }) }
  claim if found.stopgap is some(chain) and risks_corrosion(chain.pieces) {
    found.singles.is_empty() and found.chains.is_empty() and found.bridges.is_empty()
  }
}

// Some answer has no corrosion warning.
spec fn has_a_safe_answer(found: Answers) -> Bool {
  (any chain in found.singles + found.chains { not risks_corrosion(chain.pieces) })
    or (any bridge in found.bridges { not risks_corrosion(bridge.chain.pieces) })
    or (found.stopgap is some(chain) and not risks_corrosion(chain.pieces))
}

pub proof fn no_better_stopgap_is_hidden(row: [Piece], query: Query, catalog: [Fitting], van: Van) {
  require is_stopgap(row, query, catalog, van)
  claim if answers(query, catalog, van).stopgap is some(listed) {
    is_as_good_a_stopgap(listed.pieces, row, query.gap else 0)
  }

  stopgap.the_best_is_found(row, query, catalog, van)
}

// If three allowed pieces or fewer would fill his gap, he's never left with no answer, nor with
// only answers that corrode when those pieces wouldn't.
pub proof fn no_filling_is_missed(row: [Piece], query: Query, catalog: [Fitting], van: Van) {
  require would_fill(row, query, catalog, van)

  spec found = answers(query, catalog, van)
  claim found.singles.size + found.chains.size + found.bridges.size > 0 or found.stopgap is not none
  claim risks_corrosion(row) or has_a_safe_answer(found)

  if row.size == 1 {
    fitting = row[0].fitting
    prove will_do(fitting, query, van) and nearly_fills([Piece { fitting }], query.gap else 0)
    prove any one in found.singles { one.pieces[0].fitting == fitting }
    prove every one in found.singles {
      if one.pieces[0].fitting == fitting { risks_corrosion(one.pieces) == risks_corrosion(row) }
    }
  } else {
    stopgap.the_best_is_found(row, query, catalog, van)
  }
}

// Take any allowed bridge that fits. Its stub has a listed bridge, and all that it has are as good.
pub proof fn no_better_bridge_is_hidden(
  row: [Piece],
  at: Int,
  query: Query,
  catalog: [Fitting],
  van: Van,
) {
  require has_a_gap(query)
    and is_bridge(row, at, query, catalog, van)
    and span(row) <= (query.gap else 0)

  spec listed = answers(query, catalog, van).bridges
  claim any bridge in listed { bridge.stub() == row[at].fitting }
  claim every bridge in listed {
    if bridge.stub() == row[at].fitting { is_as_good(bridge.chain.pieces, row) }
  }

  bridging.the_best_are_listed(row, at, query, catalog, van)
}

// The plumber is never left with only bridges that corrode, if one that he has allowed wouldn't.
pub proof fn no_bridge_forces_corrosion(
  row: [Piece],
  at: Int,
  query: Query,
  catalog: [Fitting],
  van: Van,
) {
  require has_a_gap(query)
    and is_bridge(row, at, query, catalog, van)
    and span(row) <= (query.gap else 0)
  require not risks_corrosion(row)
  claim any bridge in answers(query, catalog, van).bridges {
    not risks_corrosion(bridge.chain.pieces)
  }

  no_better_bridge_is_hidden(row, at, query, catalog, van)
}

// He never cuts back in vain, or further than he has to. Whatever gap he `asked` about, some bridge
// is listed at his new `gap` just when that's at least the one that he was told a bridge needs.
pub proof fn the_least_gap_is_just_enough(asked: Query, gap: Gap, catalog: [Fitting], van: Van) {
  require has_a_gap(asked)

  spec query = Query { ..asked, gap }
  claim answers(query, catalog, van).bridges.is_empty()
    != (bridging.least_gaps(asked, catalog, van).of_all is some(least) and least <= gap)

  if answers(query, catalog, van).bridges.first() is some(first) {
    prove is_bridge(first.chain.pieces, first.stub_at, asked, catalog, van)
      and span(first.chain.pieces) <= gap
  } else {
    prove every bridge: Bridge {
      not (is_bridge(bridge.chain.pieces, bridge.stub_at, asked, catalog, van)
        and span(bridge.chain.pieces) <= gap)
    } by {
      if is_bridge(bridge.chain.pieces, bridge.stub_at, asked, catalog, van)
          and span(bridge.chain.pieces) <= gap {
        no_better_bridge_is_hidden(bridge.chain.pieces, bridge.stub_at, query, catalog, van)
      }
    }
  }
}

// Nor does he cut back to a gap that he was told is free of corrosion, and find that it isn't. If
// he was told of no such gap, every bridge at every gap has a warning.
pub proof fn the_gap_without_corrosion_is_just_enough(
  asked: Query,
  gap: Gap,
  catalog: [Fitting],
  van: Van,
) {
  require has_a_gap(asked)

  spec query = Query { ..asked, gap }
  spec listed = answers(query, catalog, van).bridges
  claim (any bridge in listed { not risks_corrosion(bridge.chain.pieces) })
    == (bridging.least_gaps(asked, catalog, van).without_corrosion is some(least) and least <= gap)

  if listed.first_where(bridge => not risks_corrosion(bridge.chain.pieces)) is some(first) {
    prove is_bridge(first.chain.pieces, first.stub_at, asked, catalog, van)
      and span(first.chain.pieces) <= gap
  } else {
    prove every bridge: Bridge {
      if is_bridge(bridge.chain.pieces, bridge.stub_at, asked, catalog, van)
          and span(bridge.chain.pieces) <= gap {
        risks_corrosion(bridge.chain.pieces)
      }
    } by {
      if is_bridge(bridge.chain.pieces, bridge.stub_at, asked, catalog, van)
          and span(bridge.chain.pieces) <= gap {
        no_better_bridge_is_hidden(bridge.chain.pieces, bridge.stub_at, query, catalog, van)
      }
    }
  }
}

// With no gap to fill, no chain is missed. Take any two or three of the book's fittings that do the
// job and are worth making. They're listed, unless they're three, and a listed pair with the same
// ends is no worse.
pub proof fn no_chain_is_missed(row: [Piece], query: Query, catalog: [Fitting], van: Van) {
  require calls_for_chains(query) and not has_a_gap(query)
  require 2 <= row.size <= 3 and is_from(row, catalog) and is_good_chain(row, query, van)
  claim any chain in answers(query, catalog, van).chains { stands_for(chain.pieces, row) }

  usual = Query { ..query, gap: none }
  if usual.is_backward() {
    found = search(usual.swapped(), catalog, van).chains
    turning_suits_the_swap(row, usual, van)
    a_good_chain_is_covered(end_for_end(row), found, usual.swapped(), catalog, van)
    prove every chain in found {
      if stands_for(chain.pieces, end_for_end(row)) { stands_for(chain.reversed().pieces, row) }
    } by {
      the_reverse_stands_for_it(chain, row)
    }
  } else {
    a_good_chain_is_covered(row, search(usual, catalog, van).chains, usual, catalog, van)
  }
}

// The plumber never has to put up with a choke, corrosion or a bend that some chain worth making
// would spare him.
pub proof fn no_better_chain_is_hidden(row: [Piece], query: Query, catalog: [Fitting], van: Van) {
  require calls_for_chains(query) and not has_a_gap(query)
  require 2 <= row.size <= 3 and is_from(row, catalog) and is_good_chain(row, query, van)
  claim any chain in answers(query, catalog, van).chains { is_no_worse(chain.pieces, row) }

  no_chain_is_missed(row, query, catalog, van)
}

// The plumber is never left with only answers that corrode, if what he has allowed could join the
// pipes safely. This holds of any row, whatever the book thinks needless or worth making. With a
// gap, `no_filling_is_missed` and `no_bridge_forces_corrosion` say the same.
pub proof fn corrosion_is_never_forced(row: [Piece], query: Query, catalog: [Fitting], van: Van) {
  require query.wall.end() is some(wall)
    and query.reach.end() is some(reach)
    and not wall.mates(reach)
    and not has_a_gap(query)
  require row.size <= 3
    and is_from(row, catalog)
    and joints_mate(row)
    and does_the_job(row, query, van)
  require row.count(piece => piece.fitting.pattern.shape == :elbow) <= 1
    and not risks_corrosion(row)

  spec found = answers(query, catalog, van)
  claim any chain in found.singles + found.chains { not risks_corrosion(chain.pieces) }

  // Leave out needless pieces until there are none. What's left is listed, or one as good is.
  if row.size == 1 {
    prove will_do(row[0].fitting, query, van)
  } else if is_worth_making(row, query) {
    no_better_chain_is_hidden(row, query, catalog, van)
  } else {
    prove every from in 0..row.size {
      every to in from..row.size {
        if is_needless(row, from, to, query) {
          any chain in found.singles + found.chains { not risks_corrosion(chain.pieces) }
        }
      }
    } by {
      if is_needless(row, from, to, query) {
        the_rest_does_the_job(row, from, to, query, catalog, van)
        corrosion_is_never_forced(without(row, from, to), query, catalog, van)
      }
    }
  }
}

fn search(query: Query, catalog: [Fitting], van: Van) -> Answers {
  claim every chain in result.singles { query.accepts(chain, van) and chain.pieces.size == 1 }
  claim every chain in result.chains { query.accepts(chain, van) and 2 <= chain.pieces.size <= 3 }
  claim every chain in result.singles { is_from(chain.pieces, catalog) }
  claim every chain in result.chains { is_from(chain.pieces, catalog) }
  claim every fitting in catalog {
    if will_do(fitting, query, van) {
      any one in result.singles { one.pieces[0].fitting == fitting }
    }
  }

  claim if calls_for_chains(query) {
    covers_what_is_kept(result.chains, query, catalog, van)
  } else {
    result.chains.is_empty()
  }

  claim every chain in result.chains { is_good_chain(chain.pieces, query, van) }
  claim prefers_pairs(result.chains) and result.bridges.is_empty() and result.stopgap is none

  singles = catalog.filter_map(fitting => single(fitting, query, van))
  Answers {
    singles,
    chains: if query.wants_chains() { find_chains(query, catalog, van) } else { [] },
  }
}

fn find_chains(query: Query, catalog: [Fitting], van: Van) -> List<Chain> {
  claim every chain in result { query.accepts(chain, van) and 2 <= chain.pieces.size <= 3 }
  claim every chain in result { is_from(chain.pieces, catalog) }
  claim every chain in result { is_kept(chain.pieces, query, van) }
  claim covers_what_is_kept(result, query, catalog, van)
  claim prefers_pairs(result)

  pieces = both_ways_round(catalog)
  prove every piece: Piece {
    if is_tried(piece, catalog) { pieces.has(piece) }
  }

  firsts = pieces.filter(piece => query.wall.takes(piece.inlet()))
  lasts = pieces.filter(piece => query.reach.takes(piece.outlet()))
  shorter = chains_of_two(firsts, lasts, query, van)
  tried = chains_of_three(firsts, pieces, lasts, ends_settled_by(shorter), query, van)
  longer = not_superseded(tried, shorter)
  prove every chain in shorter { is_from(chain.pieces, catalog) }
  prove every chain in longer { is_from(chain.pieces, catalog) }
  var chains = shorter + longer
  prove covers_what_is_kept(chains, query, catalog, van)
  chains.sort_by(merit)
  chains
}

fn chains_of_two(firsts: [Piece], lasts: [Piece], query: Query, van: Van) -> List<Chain> {
  claim every chain in result { query.accepts(chain, van) and chain.pieces.size == 2 }
  claim every chain in result {
    is_pair_from(chain.pieces, firsts, lasts) and is_kept(chain.pieces, query, van)
  }

  claim every row: List<Piece> {
    if is_pair_from(row, firsts, lasts) and is_kept(row, query, van) {
      any chain in result { chain.pieces == row }
    }
  }

  rows = pairs(firsts, lasts)
  rows.filter_map(row => listing(row, query, van))
}

fn chains_of_three(
  firsts: [Piece],
  middles: [Piece],
  lasts: [Piece],
  settled: Set<(End, End)>,
  query: Query,
  van: Van,
) -> List<Chain> {
  claim every chain in result { query.accepts(chain, van) and chain.pieces.size == 3 }
  claim every chain in result { not settled.has((chain.inlet(), chain.outlet())) }
  claim every chain in result {
    is_triple_from(chain.pieces, firsts, middles, lasts) and is_kept(chain.pieces, query, van)
  }

  claim every row: List<Piece> {
    if is_triple_from(row, firsts, middles, lasts) and is_kept(row, query, van) {
      settled.has((row[0].inlet(), row[2].outlet())) or any chain in result { chain.pieces == row }
    }
  }

  rows = triples(firsts, middles, lasts, settled)
  prove every row: List<Piece> {
    if is_triple_from(row, firsts, middles, lasts) and is_kept(row, query, van) {
      settled.has((row[0].inlet(), row[2].outlet())) or rows.has([row[0], row[1], row[2]])
    }
  }

  rows.filter_map(row => listing(row, query, van))
}

fn not_superseded(longer: [Chain], shorter: [Chain]) -> List<Chain> {
  claim every chain in result { longer.has(chain) }
  claim every chain in result {
    every pair in shorter { not supersedes(pair, chain) }
  }

  claim every chain in longer {
    result.has(chain) or any pair in shorter { supersedes(pair, chain) }
  }

  longer.filter(chain => not shorter.any(pair => supersedes(pair, chain)))
}

fn supersedes(pair: Chain, longer: Chain) -> Bool {
  claim result
    == (has_ends(pair, longer.inlet(), longer.outlet()) and is_no_worse(pair.pieces, longer.pieces))

  ends = (longer.inlet(), longer.outlet())
  (ends == (pair.inlet(), pair.outlet()) or ends == (pair.outlet(), pair.inlet()))
    and pair.is_no_worse_than(longer)
}

// A fitting is shown as it's printed, unless it fits only the other way round.
fn single(fitting: Fitting, query: Query, van: Van) -> Chain? {
  claim (result is not none) == will_do(fitting, query, van)
  claim if result is some(one) {
    query.accepts(one, van) and one.pieces.size == 1 and one.pieces[0].fitting == fitting
  }

  is_flipped = not (query.wall.takes(fitting.first) and query.reach.takes(fitting.second))
  one = try Chain.of([Piece { fitting, is_flipped }])
  if query.accepts(one, van) { one } else { none }
}

// Chains that need no caution come first, then straight before bent, and then short before long.
fn merit(chain: Chain) -> (Bool, Int, Int) {
  (chain.is_choked() or chain.has_copper_on_iron(), chain.elbows(), chain.length())
}

fn pairs(firsts: [Piece], lasts: [Piece]) -> List<[Piece; 2]> {
  claim every row in result { firsts.has(row[0]) and lasts.has(row[1]) }
  claim every first in firsts {
    every last in lasts {
      if first.outlet().mates(last.inlet()) { result.has([first, last]) }
    }
  }

  var rows = List<[Piece; 2]>()
  for first in firsts {
    for last in lasts {
      if first.outlet().mates(last.inlet()) { rows.push([first, last]) }
    }
  }

  rows
}

// No three pieces can better a pair that has no drawback, so none need be tried between its ends.
fn ends_settled_by(chains: [Chain]) -> Set<(End, End)> {
  claim every ends in result {
    any chain in chains { has_ends(chain, ends.0, ends.1) and not chain.has_drawback() }
  }

  var settled = Set<(End, End)>()
  for chain in chains {
    if chain.has_drawback() { continue }
    settled.add((chain.inlet(), chain.outlet()))
    settled.add((chain.outlet(), chain.inlet()))
  }

  settled
}

// The rows of three whose outer ends aren't `settled` already.
fn triples(
  firsts: [Piece],
  middles: [Piece],
  lasts: [Piece],
  settled: Set<(End, End)>,
) -> List<[Piece; 3]> {
  claim every row in result {
    firsts.has(row[0]) and middles.has(row[1]) and lasts.has(row[2])
  }

  claim every row in result { not settled.has((row[0].inlet(), row[2].outlet())) }
  claim every first in firsts { has_triples_from(result, first, middles, lasts, settled) }

  var rows = List<[Piece; 3]>()
  for at, first in firsts {
    invariant every done in firsts[..at] { has_triples_from(rows, done, middles, lasts, settled) }

    unreached = lasts.filter(last => not settled.has((first.inlet(), last.outlet())))
    if unreached.is_empty() { continue }
    seconds = middles.filter(middle => first.outlet().mates(middle.inlet()))
    more = pairs(seconds, unreached).map(rest => [first, rest[0], rest[1]])
    prove has_triples_from(more, first, middles, lasts, settled)
    rows.append(more)
  }

  rows
}

// The chain that these pieces make, if it answers the query and is worth listing.
fn listing(pieces: [Piece], query: Query, van: Van) -> Chain? {
  claim if result is some(chain) { query.accepts(chain, van) and chain.pieces == pieces }
  claim (result is not none) == is_kept(pieces, query, van)

  chain = try Chain.of(pieces)
  if not query.accepts(chain, van) or chain.elbows() > 1 { return none }
  if has_detour(chain, query) or is_listed_reversed(chain, query) { return none }
  chain
}

// A detour is a stretch of a chain that could be left out, since its neighbors would mate with each
// other. It's let off if the shape that was asked for is nowhere else, as a street elbow may be, or
// if it's what keeps the chain clear of corrosion.
fn has_detour(chain: Chain, query: Query) -> Bool {
  claim result == any from in 0..chain.pieces.size {
    any to in from..chain.pieces.size { is_needless(chain.pieces, from, to, query) }
  }

  pieces = chain.pieces
  for from in 0..pieces.size {
    for to in from..pieces.size {
      if not pieces[from].inlet().mates(pieces[to].outlet()) { continue }
      rest = pieces[..from] + pieces[to + 1..]
      if query.finds_shape_in(rest) and not keeps_copper_off_iron(chain, rest) { return true }
    }
  }

  false
}

// The chain has no corrosion warning, and the `rest` of it alone would have one.
fn keeps_copper_off_iron(chain: Chain, rest: [Piece]) -> Bool {
  not chain.has_corrosion_warning()
    and Chain.of(rest) is some(shorter)
    and shorter.has_corrosion_warning()
}

// An assembly that fits either way round is one answer, and is listed the way that sorts first.
fn is_listed_reversed(chain: Chain, query: Query) -> Bool {
  claim result == gives_way(chain.pieces, query)

  query.swapped().is_joined_by(chain) and spelling(chain.reversed()) < spelling(chain)
}
