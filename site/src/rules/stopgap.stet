// Finds the best stopgap, which may be any two or three straight pieces that fill a gap, however
// needless the book would otherwise think them.
import ./bridging { rack_for, runs }
import ./chain { Chain }
import ./fitting { Fitting, Piece }
import ./query { Query }
import ./search { fills }
import ./van { Van }

// As with chains, the search always starts from the same one of the two pipes.
pub fn best(query: Query, catalog: [Fitting], van: Van) -> Chain? {
  if not query.is_backward() { return search(query, catalog, van) }
  search(query.swapped(), catalog, van)?.reversed()
}

fn search(query: Query, catalog: [Fitting], van: Van) -> Chain? {
  gap = try query.gap_to_fill()
  (wall, reach) = (try query.wall.end(), try query.reach.end())
  rack = rack_for(query, catalog, van)
  rows = runs(wall, reach, 2, rack) + runs(wall, reach, 3, rack)
  found = rows.filter_map(row => listing(row, gap, query, van))
  found.min_by(chain => merit(chain, gap))
}

// The chain that these pieces make, if it answers the query and fills the gap.
fn listing(row: [Piece], gap: Int, query: Query, van: Van) -> Chain? {
  chain = try Chain.of(row)
  if fills(chain, gap) and query.accepts(chain, van) { chain } else { none }
}

// The least of these is the best. The numbers are read from whichever pipe gives the lower, since
// always reading from the wall would let a swap change the stopgap.
fn merit(chain: Chain, gap: Int) -> (Bool, Bool, Int, Int, List<Int>, List<Int>) {
  numbers = chain.pieces.map(piece => piece.fitting.number)
  (
    chain.has_corrosion_warning(),
    chain.is_choked(),
    chain.pieces.size,
    (chain.gap() - gap).abs(),
    min(numbers, numbers.reversed()),
    numbers,
  )
}
