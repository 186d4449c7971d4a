// Short ways for tests to name the book's fittings, and jobs for them.
import ./catalog
import ./chain { Chain }
import ./ends { Gender, Kind, Nominal }
import ./fitting { Fitting, Piece }
import ./query { Pipe, Query }
import ./search { answers }
import ./van { Van }

pub fn entry(number: Int) -> Fitting { catalog.find(number) else panic("there's no such entry") }

// A negative number stands for that entry, flipped.
pub fn pieces_of(numbers: [Int]) -> List<Piece> {
  numbers.map(number => Piece { fitting: entry(number.abs()), is_flipped: number < 0 })
}

pub fn chain_of(numbers: [Int]) -> Chain {
  Chain.of(pieces_of(numbers)) else panic("these pieces don't mate")
}

pub fn numbers_of(chain: Chain) -> List<Int> {
  chain.pieces.map(piece => if piece.is_flipped {
    -piece.fitting.number
  } else {
    piece.fitting.number
  })
}

pub fn van_of(numbers: [Int]) -> Van {
  var loaded = Van()
  for number in numbers { loaded.load(entry(number)) }
  loaded
}

pub fn pipe(kind: Kind, size: Nominal, gender: Gender) -> Pipe { Pipe { kind, size, gender } }

// The single pieces and the chains that the whole catalog has for a job, by number.
pub fn singles_for(query: Query, van: Van = Van()) -> List<Int> {
  answers(query, catalog.fittings, van).singles.flat_map(numbers_of)
}

pub fn chains_for(query: Query, van: Van = Van()) -> List<List<Int>> {
  answers(query, catalog.fittings, van).chains.map(numbers_of)
}

// The two jobs that most tests start from.
pub const iron_to_iron = Query { wall: pipe(:iron, :half, :male), reach: pipe(:iron, :half, :male) }
pub const lead_to_pex = Query { wall: pipe(:lead, :half, :male), reach: pipe(:pex, :half, :female) }
