// Puts together the answers to a query, from the four searches in searches/.
//
// Each of those starts from the same one of the two pipes, whichever is in the wall, and reverses
// what it finds if the query is backward. So no tie that it breaks along the way can make a swap
// change the answers.
import ./bridge { Bridge }
import ./chain { Chain }
import ./ends { End }
import ./fitting { Fitting, Piece }
import ./promises { nearly_fills }
import ./query { Query }
import ./searches/bridging
import ./searches/chaining
import ./searches/rows { fills }
import ./searches/single_pieces
import ./searches/stopgap
import ./van { Van }

pub data Answers {
  singles: List<Chain>,
  chains: List<Chain>,
  bridges: List<Bridge> = [],
  stopgap: Chain? = none,
}

pub fn Answers.count(self) -> Int { @singles.size + @short_chains().size + @bridges.size }

// What's listed under "Short chains": any stopgap, and then the usual chains.
pub fn Answers.short_chains(self) -> List<Chain> {
  if @stopgap is some(chain) { [chain] + @chains } else { @chains }
}

pub fn Answers.all_have_a_corrosion_warning(self) -> Bool {
  @singles.all(single => single.has_corrosion_warning())
    and @chains.all(chain => chain.has_corrosion_warning())
    and @bridges.all(bridge => bridge.chain.has_corrosion_warning())
}

pub fn Answers.reversed(self) -> Answers {
  Answers {
    singles: @singles.map(chain => chain.reversed()),
    chains: @chains.map(chain => chain.reversed()),
    bridges: @bridges.map(bridge => bridge.reversed()),
    stopgap: @stopgap?.reversed(),
  }
}

// A gap thins out the pieces and chains that the job would otherwise have, and adds the bridges.
// guarantees.stet proves what the answers are.
pub fn answers(query: Query, catalog: [Fitting], van: Van) -> Answers {
  usual = Query { ..query, gap: none }
  singles = single_pieces.singles(usual, catalog, van)
  chains = chaining.chains(usual, catalog, van)
  gap = query.gap_to_fill() else return Answers { singles, chains }
  others = Answers {
    singles: those_that_fill(gap, singles),
    chains: those_that_fill(gap, chains),
    bridges: bridging.bridges(query, catalog, van),
  }

  Answers { ..others, stopgap: stopgap_beside(others, query, catalog, van) }
}

// A stopgap is listed only if the plumber is stuck, and only if it leaves him better off.
fn stopgap_beside(others: Answers, query: Query, catalog: [Fitting], van: Van) -> Chain? {
  if not others.all_have_a_corrosion_warning() { return none }
  best = try stopgap.best(query, catalog, van)
  if best.has_corrosion_warning() and others.count() > 0 { none } else { best }
}

fn those_that_fill(gap: Int, chains: [Chain]) -> List<Chain> {
  claim result == chains.filter(chain => nearly_fills(chain.pieces, gap))

  chains.filter(chain => fills(chain, gap))
}
