// Finds the best stopgap, which may be any two or three straight pieces that fill a gap, however
// needless the book would otherwise think them.
import ../chain { Chain }
import ../fitting { Fitting, Piece }
import ../promises {
  does_the_job, end_for_end, is_as_good_a_stopgap, is_stopgap, joints_mate, nearly_fills,
}
import ../query { Query }
import ../van { Van }
import ./rows {
  Rack, a_row_laid_alike_does_the_job, as_tried, fills, is_rack_for, is_run, rack_for, ranks_alike,
  runs, turning_keeps_the_rank, turning_suits_the_swap,
}

pub fn best(query: Query, catalog: [Fitting], van: Van) -> Chain? {
  claim if result is some(chain) { is_stopgap(chain.pieces, query, catalog, van) }

  if not query.is_backward() { return search(query, catalog, van) }
  found = try search(query.swapped(), catalog, van)
  proof the_reverse_is_a_stopgap(found, query, catalog, van)
  found.reversed()
}

// The first claim repeats that of `best`, whose proof is too long a search without it.
fn search(query: Query, catalog: [Fitting], van: Van) -> Chain? {
  claim if result is some(chain) { is_stopgap(chain.pieces, query, catalog, van) }
  claim every row: List<Piece> {
    if is_stopgap(row, query, catalog, van) {
      result is some(chain) and is_as_good_a_stopgap(chain.pieces, row, query.gap else 0)
    }
  }

  gap = try query.gap_to_fill()
  (wall, reach) = (try query.wall.end(), try query.reach.end())
  rack = rack_for(query, catalog, van)
  rows = runs(wall, reach, 2, rack) + runs(wall, reach, 3, rack)
  found = rows.filter_map(row => listing(row, gap, query, van))
  prove every row: List<Piece> {
    if is_stopgap(row, query, catalog, van) {
      any chain in found { ranks_alike(chain.pieces, row) }
    }
  } by {
    if is_stopgap(row, query, catalog, van) { a_stopgap_is_tried(row, rack, query, catalog, van) }
  }

  least = try found.map(chain => merit(chain, gap)).min()
  tied = found.filter(chain => merit(chain, gap) == least)
  tied.sorted_by(numbering).first()
}

// The chain that these pieces make, if it answers the query and fills the gap.
fn listing(row: [Piece], gap: Int, query: Query, van: Van) -> Chain? {
  claim (result is not none)
    == (joints_mate(row) and does_the_job(row, query, van) and nearly_fills(row, gap))
  claim if result is some(chain) { chain.pieces == row }

  chain = try Chain.of(row)
  if fills(chain, gap) and query.accepts(chain, van) { chain } else { none }
}

// The least of these is the best.
fn merit(chain: Chain, gap: Int) -> (Bool, Bool, Int, Int) {
  (chain.has_corrosion_warning(), chain.is_choked(), chain.pieces.size, (chain.gap() - gap).abs())
}

// A tie goes to the lowest numbers. They're read from whichever pipe gives the lower, since always
// reading from the wall would let a swap change the stopgap.
fn numbering(chain: Chain) -> (List<Int>, List<Int>) {
  numbers = chain.pieces.map(piece => piece.fitting.number)
  (min(numbers, numbers.reversed()), numbers)
}

pub proof fn the_best_is_found(row: [Piece], query: Query, catalog: [Fitting], van: Van) {
  require is_stopgap(row, query, catalog, van)
  claim best(query, catalog, van) is some(chain)
    and is_as_good_a_stopgap(chain.pieces, row, query.gap else 0)

  if query.is_backward() {
    turning_keeps_a_stopgap(row, query, catalog, van)
    if search(query.swapped(), catalog, van) is some(found) {
      the_reverse_is_a_stopgap(found, query, catalog, van)
    }
  }
}

pub proof fn swapping_reverses_the_best(query: Query, catalog: [Fitting], van: Van) {
  claim best(query.swapped(), catalog, van) == best(query, catalog, van)?.reversed()
}

// The search tries a fitting with like ends only one way round, which changes nothing that counts.
proof fn a_stopgap_is_tried(row: [Piece], rack: Rack, query: Query, catalog: [Fitting], van: Van) {
  require is_stopgap(row, query, catalog, van) and is_rack_for(rack, query, catalog, van)

  spec tried = row.map(as_tried)
  claim is_stopgap(tried, query, catalog, van) and ranks_alike(tried, row)
  claim query.wall.end() is some(wall)
    and query.reach.end() is some(reach)
    and is_run(tried, wall, reach, rack)

  a_row_laid_alike_does_the_job(row, tried, query, van)
}

proof fn turning_keeps_a_stopgap(row: [Piece], query: Query, catalog: [Fitting], van: Van) {
  require is_stopgap(row, query, catalog, van)

  spec turned = end_for_end(row)
  claim is_stopgap(turned, query.swapped(), catalog, van) and ranks_alike(turned, row)

  turning_keeps_the_rank(row)
  turning_suits_the_swap(row, query, van)
}

proof fn the_reverse_is_a_stopgap(chain: Chain, query: Query, catalog: [Fitting], van: Van) {
  require is_stopgap(chain.pieces, query.swapped(), catalog, van)

  spec turned = chain.reversed().pieces
  claim is_stopgap(turned, query, catalog, van) and ranks_alike(turned, chain.pieces)

  turning_keeps_a_stopgap(chain.pieces, query.swapped(), catalog, van)
}
