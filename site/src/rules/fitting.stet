// A fitting is an entry in the book, and a piece is a fitting that's held one way round.
import ./ends { End }
import ./patterns { Pattern }

// `body` is what's left of its length once both joints are made, in sixteenths of an inch. An
// elbow's is measured along its center lines, to the corner where they cross.
pub data Fitting { key number: Int, pattern: Pattern, first: End, second: End, body: Int }

pub fn Fitting.length(self) -> Int { @first.depth() + @body + @second.depth() }

pub fn Fitting.has_end(self, end: End) -> Bool { @first == end or @second == end }

// A stub is plain tube, which can be cut to any length.
pub fn Fitting.is_stub(self) -> Bool {
  @pattern is :copper_stub | :pvc_stub | :cpvc_stub | :pex_stub
}

// The warning "Not for a galvanized pipe", for one fitting: it's copper with an iron thread.
pub fn Fitting.is_not_for_galvanized(self) -> Bool {
  @pattern.material == :copper and (@first.kind == :iron or @second.kind == :iron)
}

// A piece's inlet faces the wall. That's the fitting's first end, unless it's flipped.
pub data Piece { fitting: Fitting, is_flipped: Bool = false }

pub fn Piece.inlet(self) -> End {
  if @is_flipped { @fitting.second } else { @fitting.first }
}

pub fn Piece.outlet(self) -> End {
  if @is_flipped { @fitting.first } else { @fitting.second }
}

pub fn Piece.flipped(self) -> Piece {
  claim result.inlet() == @outlet() and result.outlet() == @inlet()
  claim result.fitting == @fitting

  Piece { fitting: @fitting, is_flipped: not @is_flipped }
}

pub fn Piece.is_elbow(self) -> Bool { @fitting.pattern.shape == :elbow }
