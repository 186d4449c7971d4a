// What the searches share: the ways to hold a fitting, and to lay pieces in a row between two ends.
import ../chain { Chain }
import ../ends { End }
import ../fitting { Fitting, Piece }
import ../promises {
  chokes, does_the_job, end_for_end, is_laid_alike, is_tube, joints_mate, nearly_fills,
  risks_corrosion, span,
}
import ../query { Query }
import ../van { Van }

part rows_lemmas

// A single piece or a chain may miss the gap by this many sixteenths of an inch, either way.
const gap_tolerance = 2

// A chain that has a stub is left to the bridges, which cut it to fit.
pub fn fills(chain: Chain, gap: Int) -> Bool {
  claim result == nearly_fills(chain.pieces, gap)

  chain.elbows() == 0
    and not chain.pieces.any(piece => piece.fitting.is_stub())
    and (chain.gap() - gap).abs() <= gap_tolerance
}

// A chain's numbers and how each piece is held, which tells it from its reverse.
pub fn spelling(chain: Chain) -> List<(Int, Bool)> {
  chain.pieces.map(piece => (piece.fitting.number, piece.inlet() != piece.fitting.first))
}

// A fitting whose ends are alike is the same either way round, so it's tried only once.
pub fn both_ways_round(catalog: [Fitting]) -> List<Piece> {
  claim every piece in result { catalog.has(piece.fitting) }
  claim every fitting in catalog {
    result.has(Piece { fitting })
      and (fitting.first == fitting.second or result.has(Piece { fitting, is_flipped: true }))
  }

  var pieces = List<Piece>()
  for fitting in catalog {
    pieces.push(Piece { fitting })
    if fitting.first != fitting.second { pieces.push(Piece { fitting, is_flipped: true }) }
  }

  pieces
}

// The straight, allowed pieces that aren't stubs, by the end that they have toward the wall. A
// stopgap is made of these, and so is all of a bridge but its stub.
pub type Rack { by_inlet: Map<End, List<Piece>> }
  claim every end, pieces in @by_inlet {
    every piece in pieces { piece.inlet() == end }
  }

// Whether a fitting could be any part of a bridge or a stopgap.
pub fn is_usable(fitting: Fitting, query: Query, van: Van) -> Bool {
  fitting.pattern.shape != :elbow
    and (query.material is none or query.material == fitting.pattern.material)
    and (not query.is_van_only or van.quantity_of(fitting) > 0)
}

pub fn rack_for(query: Query, catalog: [Fitting], van: Van) -> Rack {
  claim is_rack_for(result, query, catalog, van)

  others = catalog.filter(fitting => not fitting.is_stub() and is_usable(fitting, query, van))
  var by_inlet = Map<End, List<Piece>>()
  pieces = both_ways_round(others)
  for done, piece in pieces {
    invariant every end, held in by_inlet {
      every other in held { other.inlet() == end and pieces.has(other) }
    }

    invariant every other in pieces[..done] {
      by_inlet.get(other.inlet()) is some(held) and held.has(other)
    }

    by_inlet.get_or_insert(piece.inlet(), []).push(piece)
  }

  prove every piece: Piece {
    if is_spare(piece.fitting, query, catalog, van) { pieces.has(as_tried(piece)) }
  }

  Rack { by_inlet }
}

// Every row of `count` pieces from the rack that joins one open end to another.
pub fn runs(from: End, to: End, count: Int, rack: Rack) -> List<List<Piece>> {
  require count >= 0
  claim every row in result {
    row.size == count and every piece in row { is_racked(piece, rack) }
  }

  claim every row: List<Piece> {
    if row.size == count and is_run(row, from, to, rack) { result.has(row) }
  }

  if count == 0 {
    return if from.mates(to) { [[]] } else { [] }
  }

  firsts = rack.by_inlet.get(from.partner()) else return []

  // Nearly all of the search is spent on the last piece, and this spares it a call for each.
  if count == 1 {
    return firsts.filter(only => only.outlet().mates(to)).map(only => [only])
  }

  prove every row: List<Piece> {
    if row.size == count and is_run(row, from, to, rack) {
      firsts.has(row[0])
        and is_run(row[1..], row[0].outlet(), to, rack)
        and row == [row[0]] + row[1..]
    }
  }

  var rows = List<List<Piece>>()
  for done, first in firsts {
    invariant every row: List<Piece> {
      if row.size == count and is_run(row, from, to, rack) and firsts[..done].has(row[0]) {
        rows.has(row)
      }
    }

    rests = runs(first.outlet(), to, count - 1, rack)
    rows.append(rests.map(rest => [first] + rest))
  }

  rows
}
