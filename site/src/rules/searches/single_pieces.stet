// Finds the single pieces that join the pipes, whatever the gap.
import ../chain { Chain }
import ../fitting { Fitting, Piece }
import ../promises { is_from, will_do }
import ../query { Query }
import ../van { Van }
import ./rows { a_swap_accepts_the_reverse }

pub fn singles(query: Query, catalog: [Fitting], van: Van) -> List<Chain> {
  claim every chain in result { query.accepts(chain, van) and chain.pieces.size == 1 }
  claim every chain in result { is_from(chain.pieces, catalog) }
  claim every fitting in catalog {
    if will_do(fitting, query, van) {
      any one in result { one.pieces[0].fitting == fitting }
    }
  }

  if not query.is_backward() { return search(query, catalog, van) }
  found = search(query.swapped(), catalog, van)
  prove every chain in found { query.accepts(chain.reversed(), van) } by {
    a_swap_accepts_the_reverse(query, chain, van)
  }

  found.map(chain => chain.reversed())
}

fn search(query: Query, catalog: [Fitting], van: Van) -> List<Chain> {
  catalog.filter_map(fitting => single(fitting, query, van))
}

// A fitting is shown as it's printed, unless it fits only the other way round.
fn single(fitting: Fitting, query: Query, van: Van) -> Chain? {
  claim (result is not none) == will_do(fitting, query, van)
  claim if result is some(one) {
    query.accepts(one, van) and one.pieces.size == 1 and one.pieces[0].fitting == fitting
  }

  is_flipped = not (query.wall.takes(fitting.first) and query.reach.takes(fitting.second))
  one = try Chain.of([Piece { fitting, is_flipped }])
  if query.accepts(one, van) { one } else { none }
}

pub proof fn swapping_reverses_the_singles(query: Query, catalog: [Fitting], van: Van) {
  claim singles(query.swapped(), catalog, van)
    == singles(query, catalog, van).map(chain => chain.reversed())

  prove every chain: Chain { chain.reversed().reversed() == chain }
}
