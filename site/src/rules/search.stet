// Puts together the answers to a query, from the four searches in searches/.
//
// Each of those starts from the same one of the two pipes, whichever is in the wall, and reverses
// what it finds if the query is backward. So no tie that it breaks along the way can make a swap
// change the answers.
import ./bridge { Bridge }
import ./chain { Chain }
import ./ends { End }
import ./fitting { Fitting, Piece }
import ./gap { Gap }
import ./promises {
  calls_for_chains, has_a_gap, is_from, is_stopgap, is_worth_making, nearly_fills, prefers_pairs,
  will_do,
}
import ./query { Query }
import ./searches/bridging
import ./searches/chaining
import ./searches/rows { fills }
import ./searches/single_pieces
import ./searches/stopgap
import ./van { Van }

pub data Answers {
  singles: List<Chain>,
  chains: List<Chain>,
  bridges: List<Bridge> = [],
  stopgap: Chain? = none,
}

pub fn Answers.count(self) -> Int { @singles.size + @short_chain_count() + @bridges.size }

pub fn Answers.short_chain_count(self) -> Int {
  @chains.size + if @stopgap is none { 0 } else { 1 }
}

pub fn Answers.are_all_corroding(self) -> Bool {
  @singles.all(single => single.has_corrosion_warning())
    and @chains.all(chain => chain.has_corrosion_warning())
    and @bridges.all(bridge => bridge.chain.has_corrosion_warning())
}

pub fn Answers.reversed(self) -> Answers {
  Answers {
    singles: @singles.map(chain => chain.reversed()),
    chains: @chains.map(chain => chain.reversed()),
    bridges: @bridges.map(bridge => bridge.reversed()),
    stopgap: @stopgap?.reversed(),
  }
}

// A gap thins out the pieces and chains that the job would otherwise have, and adds the bridges.
pub fn answers(query: Query, catalog: [Fitting], van: Van) -> Answers {
  claim every chain in result.singles { query.accepts(chain, van) and chain.pieces.size == 1 }
  claim every chain in result.chains { query.accepts(chain, van) and 2 <= chain.pieces.size <= 3 }
  claim every chain in result.singles { is_from(chain.pieces, catalog) }
  claim every chain in result.chains { is_from(chain.pieces, catalog) }
  claim every fitting in catalog {
    fits = not has_a_gap(query) or nearly_fills([Piece { fitting }], query.gap else 0)
    if fits and will_do(fitting, query, van) {
      any one in result.singles { one.pieces[0].fitting == fitting }
    }
  }

  // No chain is listed that shouldn't be.
  claim calls_for_chains(query) or result.chains.is_empty()
  claim every chain in result.chains { is_worth_making(chain.pieces, query) }
  claim prefers_pairs(result.chains)
  claim has_a_gap(query) or result.bridges.is_empty()
  claim if result.stopgap is some(chain) { is_stopgap(chain.pieces, query, catalog, van) }

  usual = Query { ..query, gap: none }
  singles = single_pieces.singles(usual, catalog, van)
  chains = chaining.chains(usual, catalog, van)

  // The proof is unsteady without this.
  prove every chain in chains { is_worth_making(chain.pieces, query) }

  gap = query.gap_to_fill() else return Answers { singles, chains }
  others = Answers {
    singles: those_that_fill(gap, singles),
    chains: those_that_fill(gap, chains),
    bridges: bridging.bridges(query, catalog, van),
  }

  Answers { ..others, stopgap: stopgap_beside(others, query, catalog, van) }
}

// A stopgap is listed only if the plumber is stuck, and only if it leaves him better off.
fn stopgap_beside(others: Answers, query: Query, catalog: [Fitting], van: Van) -> Chain? {
  if not others.are_all_corroding() { return none }
  best = try stopgap.best(query, catalog, van)
  if best.has_corrosion_warning() and others.count() > 0 { none } else { best }
}

fn those_that_fill(gap: Int, chains: [Chain]) -> List<Chain> {
  claim result == chains.filter(chain => nearly_fills(chain.pieces, gap))

  chains.filter(chain => fills(chain, gap))
}
