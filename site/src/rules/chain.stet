// A chain is one piece, or a few that are joined end to end, in order from the wall.
import ./ends { End }
import ./fitting { Fitting, Piece }
import ./promises {
  chokes, corrodes, end_for_end, is_no_worse, not_for_galvanized, risks_corrosion, span,
}

// Only this file can make a Chain, so no other code can show one that has a bad joint.
pub type Chain { pub readonly pieces: List<Piece> }
  claim @pieces.size >= 1
  claim every i in 1..@pieces.size { @pieces[i - 1].outlet().mates(@pieces[i].inlet()) }

// Returns none unless there's a piece, and every joint mates.
pub fn Chain.of(pieces: [Piece]) -> Chain? {
  spec joints_mate = every i in 1..pieces.size { pieces[i - 1].outlet().mates(pieces[i].inlet()) }
  claim (result is not none) == (pieces.size >= 1 and joints_mate)
  claim if result is some(chain) { chain.pieces == pieces }

  if pieces.is_empty() { return none }
  for i in 1..pieces.size {
    if not pieces[i - 1].outlet().mates(pieces[i].inlet()) { return none }
  }

  Chain { pieces }
}

// This spells the rule out, so that it doesn't rest on `mates` being right.
pub proof fn every_joint_mates(chain: Chain) {
  claim every i in 1..chain.pieces.size {
    (before, after) = (chain.pieces[i - 1].outlet(), chain.pieces[i].inlet())
    before.kind == after.kind and before.size == after.size and before.gender != after.gender
  }
}

pub fn Chain.inlet(self) -> End { @pieces[0].inlet() }

pub fn Chain.outlet(self) -> End { @pieces[@pieces.size - 1].outlet() }

// The same assembly, turned end for end.
pub fn Chain.reversed(self) -> Chain {
  claim result.pieces.size == @pieces.size
  claim every i in 0..@pieces.size { result.pieces[i] == @pieces[@pieces.size - 1 - i].flipped() }
  claim result.inlet() == @outlet() and result.outlet() == @inlet()
  claim result.pieces == end_for_end(@pieces)

  Chain { pieces: @pieces.reversed().map(piece => piece.flipped()) }
}

pub proof fn reversing_twice_changes_nothing(chain: Chain) {
  claim chain.reversed().reversed() == chain
}

// How far apart the two pipes have to end, in sixteenths of an inch along the center line.
pub fn Chain.gap(self) -> Int {
  claim result == span(@pieces)

  @length() - @inlet().depth() - @outlet().depth()
}

// The length from tip to tip, in sixteenths of an inch along the center line. At each joint one
// end is inside the other, so that depth counts only once.
pub fn Chain.length(self) -> Int {
  claim result
    == @inlet().depth() + @pieces.sum(piece => piece.fitting.body + piece.outlet().depth())

  @pieces.sum(piece => piece.fitting.length()) - @pieces[1..].sum(piece => piece.inlet().depth())
}

pub fn Chain.elbows(self) -> Int { @pieces.count(piece => piece.is_elbow()) }

// This goes by the entry's number, as the van does.
pub fn Chain.quantity_of(self, fitting: Fitting) -> Int {
  @pieces.count(piece => piece.fitting.number == fitting.number)
}

// Whether some joint is of a smaller size than both pipes, which costs flow.
pub fn Chain.is_choked(self) -> Bool {
  claim result == chokes(@pieces)

  smaller = min(@inlet().size.eighths, @outlet().size.eighths)
  @pieces.any(piece => piece.inlet().size.eighths < smaller)
}

// The warning "Copper meets galvanized iron": one is screwed straight to the other.
pub fn Chain.has_copper_on_iron(self) -> Bool {
  claim result == corrodes(@pieces)

  metals = @pieces.map(piece => piece.fitting.pattern.material)
  for i in 1..metals.size {
    if (metals[i - 1], metals[i]) is (:copper, :galvanized) | (:galvanized, :copper) { return true }
  }

  false
}

// The warning "Not for a galvanized pipe": copper is screwed straight to one of the pipes. A brass
// pipe wouldn't corrode, but the book doesn't know what a pipe is made of.
pub fn Chain.is_not_for_galvanized(self) -> Bool {
  claim result == not_for_galvanized(@pieces)

  outermost = [@pieces[0], @pieces[@pieces.size - 1].flipped()]
  outermost.any(piece => piece.fitting.pattern.material == :copper and piece.inlet().kind == :iron)
}

// Either of the two warnings above. What has neither is "without corrosion", though it may choke.
pub fn Chain.has_corrosion_warning(self) -> Bool {
  claim result == risks_corrosion(@pieces)

  @has_copper_on_iron() or @is_not_for_galvanized()
}

// A single piece's warning goes by its fitting alone. So it's the same whichever way round it's
// held, on a card or between two pipes.
pub proof fn a_single_piece_has_the_warning_of_its_fitting(single: Chain) {
  require single.pieces.size == 1
  claim single.is_not_for_galvanized() == single.pieces[0].fitting.is_not_for_galvanized()
  claim not single.has_copper_on_iron()
}

// Whether `other` has every drawback that this has.
pub fn Chain.is_no_worse_than(self, other: Chain) -> Bool {
  claim result == is_no_worse(@pieces, other.pieces)

  (not @is_choked() or other.is_choked())
    and (not @has_copper_on_iron() or other.has_copper_on_iron())
    and (not @is_not_for_galvanized() or other.is_not_for_galvanized())
    and (@elbows() == 0 or other.elbows() > 0)
}

pub fn Chain.has_drawback(self) -> Bool {
  claim result or every row: List<Piece> { is_no_worse(@pieces, row) }

  @is_choked() or @has_copper_on_iron() or @is_not_for_galvanized() or @elbows() > 0
}
