// What the plumber carries: how many he has of each entry.
import json { Json }
import ./chain { Chain }
import ./fitting { Fitting }
import ./promises { is_aboard }

pub type Van { stock: Map<Int, Size> = Map() }
pub Van is Json

// How many there are of the entry with this number, for claims.
pub spec fn Van.holding(self, number: Int) -> Int { @stock.get(number) else 0 }

pub fn Van.new() -> Van {
  claim every number: Int { result.holding(number) == 0 }

  Van {}
}

pub fn Van.quantity_of(self, fitting: Fitting) -> Int {
  claim result == @holding(fitting.number)

  @stock.get(fitting.number) else 0
}

pub fn Van.load(edit self, fitting: Fitting) {
  claim @holding(fitting.number) == (old self).holding(fitting.number) + 1
  claim every other: Int {
    other == fitting.number or @holding(other) == (old self).holding(other)
  }

  @stock.get_or_insert(fitting.number, 0) += 1
}

// Another tab may have taken the last one already, and then this does nothing.
pub fn Van.unload(edit self, fitting: Fitting) {
  claim @holding(fitting.number) == max((old self).holding(fitting.number) - 1, 0)
  claim every other: Int {
    other == fitting.number or @holding(other) == (old self).holding(other)
  }

  left = @quantity_of(fitting) - 1
  if left > 0 { @stock[fitting.number] = left } else { _ = @stock.swap_remove(fitting.number) }
}

// A chain may need two of one entry, and then carrying one isn't enough.
pub fn Van.can_build(self, chain: Chain) -> Bool {
  claim result == is_aboard(chain.pieces, self)

  chain.pieces.all(piece => @quantity_of(piece.fitting) >= chain.quantity_of(piece.fitting))
}
