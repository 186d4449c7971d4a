// The promises about answers that README.md lists, each proved for any job, catalog and van. First
// come those for every job, then those with no gap, and then those across a gap. promises.stet
// defines the words that they use. None of this runs.
import ./bridge { Bridge }
import ./chain { Chain }
import ./fitting { Fitting, Piece }
import ./gap { Gap }
import ./promises {
  bridge_fits, calls_for_chains, does_the_job, end_for_end, has_a_gap, is_as_good,
  is_as_good_a_stopgap, is_bridge, is_from, is_good_chain, is_needless, is_no_worse, is_stopgap,
  is_worth_making, joints_mate, nearly_fills, prefers_pairs, risks_corrosion, span_as_cut,
  stands_for, will_do, without, would_fill,
}
import ./query { Query }
import ./search { Answers, answers }
import ./searches/bridging
import ./searches/chaining
import ./searches/rows { turning_keeps_the_span }
import ./searches/single_pieces
import ./searches/stopgap
import ./van { Van }

part guarantees_lemmas

// Some answer has no corrosion warning.
spec fn has_an_answer_without_corrosion(found: Answers) -> Bool {
  (any chain in found.singles + found.chains { not risks_corrosion(chain.pieces) })
    or (any bridge in found.bridges { not risks_corrosion(bridge.chain.pieces) })
    or (found.stopgap is some(chain) and not risks_corrosion(chain.pieces))
}

// The plumber is never sent for something that won't go on his pipes.
pub proof fn answers_mate_with_both_pipes(query: Query, catalog: [Fitting], van: Van) {
  spec found = answers(query, catalog, van)
  claim every chain in found.singles + found.chains {
    if query.wall.end() is some(pipe) { pipe.mates(chain.inlet()) }
  }

  claim every chain in found.singles + found.chains {
    if query.reach.end() is some(pipe) { pipe.mates(chain.outlet()) }
  }

  claim every bridge in found.bridges {
    query.wall.end() is some(wall)
      and wall.mates(bridge.chain.inlet())
      and query.reach.end() is some(reach)
      and reach.mates(bridge.chain.outlet())
  }

  claim if found.stopgap is some(chain) {
    query.wall.end() is some(wall)
      and wall.mates(chain.inlet())
      and query.reach.end() is some(reach)
      and reach.mates(chain.outlet())
  }
}

// Nor is he sent for a piece that isn't in the book, that he ruled out, or that he has too few of.
pub proof fn answers_are_what_was_asked_for(query: Query, catalog: [Fitting], van: Van) {
  spec found = answers(query, catalog, van)
  claim every chain in found.singles + found.chains {
    does_the_job(chain.pieces, query, van) and is_from(chain.pieces, catalog)
  }

  claim every bridge in found.bridges {
    is_bridge(bridge.chain.pieces, bridge.stub_at, query, catalog, van)
  }

  claim if found.stopgap is some(chain) {
    does_the_job(chain.pieces, query, van) and is_from(chain.pieces, catalog)
  }

  prove every chain in found.singles { does_the_job(chain.pieces, query, van) }
  prove every chain in found.chains { does_the_job(chain.pieces, query, van) }
}

// Each answer is what its heading calls it, and none comes before the job calls for it.
pub proof fn answers_are_under_the_right_heading(query: Query, catalog: [Fitting], van: Van) {
  spec found = answers(query, catalog, van)
  claim every chain in found.singles { chain.pieces.size == 1 }
  claim every chain in found.chains { 2 <= chain.pieces.size <= 3 }
  claim calls_for_chains(query) or found.chains.is_empty()
  claim has_a_gap(query) or found.bridges.is_empty()
  claim if found.stopgap is some(chain) { is_stopgap(chain.pieces, query, catalog, van) }
}

// Every fitting that would do the job by itself is listed, if it fills any gap that's given.
pub proof fn no_single_piece_is_missed(query: Query, catalog: [Fitting], van: Van) {
  claim every fitting in catalog {
    fits = not has_a_gap(query) or nearly_fills([Piece { fitting }], query.gap else 0)
    if fits and will_do(fitting, query, van) {
      any one in answers(query, catalog, van).singles { one.pieces[0].fitting == fitting }
    }
  }
}

// Apart from a stopgap, no chain has a needless piece or two elbows, or has three pieces where a
// listed pair does as well.
pub proof fn every_chain_is_worth_listing(query: Query, catalog: [Fitting], van: Van) {
  spec listed = answers(query, catalog, van).chains
  claim every chain in listed { is_worth_making(chain.pieces, query) }
  claim prefers_pairs(listed)
}

pub proof fn swapping_reverses_the_answers(query: Query, catalog: [Fitting], van: Van) {
  claim answers(query.swapped(), catalog, van) == answers(query, catalog, van).reversed()

  usual = Query { ..query, gap: none }
  prove usual.swapped() == Query { ..query.swapped(), gap: none }
  single_pieces.swapping_reverses_the_singles(usual, catalog, van)
  chaining.swapping_reverses_the_chains(usual, catalog, van)
  if query.gap_to_fill() is some(gap) {
    found = answers(usual, catalog, van)
    turned = answers(usual.swapped(), catalog, van)
    thinning_ignores_the_way_round(found.singles, turned.singles, gap)
    thinning_ignores_the_way_round(found.chains, turned.chains, gap)
    bridging.swapping_reverses_the_bridges(query, catalog, van)
    (ours, theirs) = (answers(query, catalog, van), answers(query.swapped(), catalog, van))
    prove mirrors(theirs.singles, ours.singles) and mirrors(theirs.chains, ours.chains)
    prove theirs.singles == ours.reversed().singles
    prove theirs.chains == ours.reversed().chains
    prove theirs.bridges == ours.reversed().bridges
    stopgap.swapping_reverses_the_best(query, catalog, van)
    reversing_keeps_the_corrosion(ours)
    prove theirs.stopgap == ours.reversed().stopgap
  }
}

// The claim above rests on `Answers.reversed`, so this says what that does.
pub proof fn reversing_keeps_the_order(found: Answers) {
  spec turned = found.reversed()
  claim turned.singles.size == found.singles.size and turned.chains.size == found.chains.size
  claim every i in 0..found.singles.size { turned.singles[i] == found.singles[i].reversed() }
  claim every i in 0..found.chains.size { turned.chains[i] == found.chains[i].reversed() }
  claim turned.bridges.size == found.bridges.size
  claim every i in 0..found.bridges.size {
    turned.bridges[i].chain == found.bridges[i].chain.reversed()
      and turned.bridges[i].cut == found.bridges[i].cut
  }

  claim turned.stopgap == found.stopgap?.reversed()
}

// With no gap to fill, no chain is missed. Take any two or three of the book's fittings that do the
// job and are worth making. They're listed, unless they're three, and a listed pair with the same
// ends is no worse.
pub proof fn no_chain_is_missed(row: [Piece], query: Query, catalog: [Fitting], van: Van) {
  require calls_for_chains(query) and not has_a_gap(query)
  require 2 <= row.size <= 3 and is_from(row, catalog) and is_good_chain(row, query, van)
  claim any chain in answers(query, catalog, van).chains { stands_for(chain.pieces, row) }

  chaining.a_good_chain_is_listed(row, Query { ..query, gap: none }, catalog, van)
}

// The plumber never has to put up with a choke, corrosion or a bend that some chain worth making
// would spare him.
pub proof fn no_better_chain_is_hidden(row: [Piece], query: Query, catalog: [Fitting], van: Van) {
  require calls_for_chains(query) and not has_a_gap(query)
  require 2 <= row.size <= 3 and is_from(row, catalog) and is_good_chain(row, query, van)
  claim any chain in answers(query, catalog, van).chains { is_no_worse(chain.pieces, row) }

  no_chain_is_missed(row, query, catalog, van)
}

// The plumber is never left with only answers that corrode, if what he has allowed could join the
// pipes without corrosion. This holds of any row, whatever the book thinks needless or worth
// making. With a gap, `no_filling_is_missed` and `no_bridge_forces_corrosion` say the same.
pub proof fn corrosion_is_never_forced(row: [Piece], query: Query, catalog: [Fitting], van: Van) {
  require query.wall.end() is some(wall)
    and query.reach.end() is some(reach)
    and not wall.mates(reach)
    and not has_a_gap(query)
  require row.size <= 3
    and is_from(row, catalog)
    and joints_mate(row)
    and does_the_job(row, query, van)
  require row.count(piece => piece.fitting.pattern.shape == :elbow) <= 1
    and not risks_corrosion(row)

  spec found = answers(query, catalog, van)
  claim any chain in found.singles + found.chains { not risks_corrosion(chain.pieces) }

  // Leave out needless pieces until there are none. What's left is listed, or one as good is.
  if row.size == 1 {
    prove will_do(row[0].fitting, query, van)
  } else if is_worth_making(row, query) {
    no_better_chain_is_hidden(row, query, catalog, van)
  } else {
    prove every from in 0..row.size {
      every to in from..row.size {
        if is_needless(row, from, to, query) {
          any chain in found.singles + found.chains { not risks_corrosion(chain.pieces) }
        }
      }
    } by {
      if is_needless(row, from, to, query) {
        the_rest_does_the_job(row, from, to, query, catalog, van)
        corrosion_is_never_forced(without(row, from, to), query, catalog, van)
      }
    }
  }
}

// Every bridge, cut as shown, fills the gap exactly, and every other answer to within 1/8 in.
pub proof fn answers_fill_the_gap(query: Query, catalog: [Fitting], van: Van) {
  require has_a_gap(query)

  spec found = answers(query, catalog, van)
  spec gap = query.gap else 0
  claim every bridge in found.bridges { span_as_cut(bridge) == gap }
  claim every chain in found.singles + found.chains { nearly_fills(chain.pieces, gap) }
  claim if found.stopgap is some(chain) { nearly_fills(chain.pieces, gap) }
}

// A gap takes away just the usual answers that don't fill it, and does nothing until it applies.
pub proof fn a_gap_only_thins_the_usual_answers(query: Query, catalog: [Fitting], van: Van) {
  spec found = answers(query, catalog, van)
  spec usual = answers(Query { ..query, gap: none }, catalog, van)
  spec gap = query.gap else 0
  claim if not has_a_gap(query) { found == usual }
  claim if has_a_gap(query) {
    found.singles == usual.singles.filter(chain => nearly_fills(chain.pieces, gap))
      and found.chains == usual.chains.filter(chain => nearly_fills(chain.pieces, gap))
  }
}

// If three allowed pieces or fewer would fill his gap, he's never left with no answer, nor with
// only answers that corrode when those pieces wouldn't.
pub proof fn no_filling_is_missed(row: [Piece], query: Query, catalog: [Fitting], van: Van) {
  require would_fill(row, query, catalog, van)

  spec found = answers(query, catalog, van)
  claim found.singles.size + found.chains.size + found.bridges.size > 0 or found.stopgap is not none
  claim risks_corrosion(row) or has_an_answer_without_corrosion(found)

  if row.size == 1 {
    no_single_piece_is_missed(query, catalog, van)
    fitting = row[0].fitting
    prove will_do(fitting, query, van) and nearly_fills([Piece { fitting }], query.gap else 0)
    prove any one in found.singles { one.pieces[0].fitting == fitting }
  } else {
    stopgap.the_best_is_found(row, query, catalog, van)
  }
}

// The plumber gets a stopgap only when he's stuck, and one that corrodes only if he has nothing
// else.
pub proof fn a_stopgap_is_a_last_resort(query: Query, catalog: [Fitting], van: Van) {
  spec found = answers(query, catalog, van)
  claim if found.stopgap is not none {
    not has_an_answer_without_corrosion(Answers { ..found, stopgap: none })
  }

  claim if found.stopgap is some(chain) and risks_corrosion(chain.pieces) {
    found.singles.is_empty() and found.chains.is_empty() and found.bridges.is_empty()
  }
}

pub proof fn no_better_stopgap_is_hidden(row: [Piece], query: Query, catalog: [Fitting], van: Van) {
  require is_stopgap(row, query, catalog, van)
  claim if answers(query, catalog, van).stopgap is some(listed) {
    is_as_good_a_stopgap(listed.pieces, row, query.gap else 0)
  }

  stopgap.the_best_is_found(row, query, catalog, van)
}

// Take any allowed bridge that fits. Its stub has a listed bridge, and all that it has are as good.
pub proof fn no_better_bridge_is_hidden(
  row: [Piece],
  at: Int,
  query: Query,
  catalog: [Fitting],
  van: Van,
) {
  require bridge_fits(row, at, query.gap else 0, query, catalog, van)

  spec listed = answers(query, catalog, van).bridges
  claim any bridge in listed { bridge.stub() == row[at].fitting }
  claim every bridge in listed {
    if bridge.stub() == row[at].fitting { is_as_good(bridge.chain.pieces, row) }
  }

  bridging.the_best_are_listed(row, at, query, catalog, van)
}

// The plumber is never left with only bridges that corrode, if one that he has allowed wouldn't.
pub proof fn no_bridge_forces_corrosion(
  row: [Piece],
  at: Int,
  query: Query,
  catalog: [Fitting],
  van: Van,
) {
  require bridge_fits(row, at, query.gap else 0, query, catalog, van)
  require not risks_corrosion(row)
  claim any bridge in answers(query, catalog, van).bridges {
    not risks_corrosion(bridge.chain.pieces)
  }

  no_better_bridge_is_hidden(row, at, query, catalog, van)
}

// He never cuts back in vain, or further than he has to. Whatever gap he `asked` about, some bridge
// is listed at his new `gap` just when that's at least the one that he was told a bridge needs.
pub proof fn the_least_gap_is_just_enough(asked: Query, gap: Gap, catalog: [Fitting], van: Van) {
  require has_a_gap(asked)

  spec query = Query { ..asked, gap }
  claim answers(query, catalog, van).bridges.is_empty()
    != (bridging.least_gaps(asked, catalog, van).of_all is some(least) and least <= gap)

  the_listed_bridges_are_the_best_that_fit(asked, gap, catalog, van)

  // The proof is slow unless it's pointed to one of them.
  if answers(query, catalog, van).bridges.first() is some(first) {
    prove bridge_fits(first.chain.pieces, first.stub_at, gap, asked, catalog, van)
  }
}

// Nor does he cut back to a gap that he was told is free of corrosion, and find that it isn't. If
// he was told of no such gap, every bridge at every gap has a warning.
pub proof fn the_gap_without_corrosion_is_just_enough(
  asked: Query,
  gap: Gap,
  catalog: [Fitting],
  van: Van,
) {
  require has_a_gap(asked)

  spec query = Query { ..asked, gap }
  spec listed = answers(query, catalog, van).bridges
  claim (any bridge in listed { not risks_corrosion(bridge.chain.pieces) })
    == (bridging.least_gaps(asked, catalog, van).without_corrosion is some(least) and least <= gap)

  the_listed_bridges_are_the_best_that_fit(asked, gap, catalog, van)
}
