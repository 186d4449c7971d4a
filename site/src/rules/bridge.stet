// A bridge is a chain with a stub in it, which is cut long so that the whole fills a gap.
import ./chain { Chain }
import ./fitting { Fitting }

// The chain has the stub as it's printed in the book. `cut` is the length of the whole tube that
// takes its place, in sixteenths of an inch, with what goes into its joints.
pub type Bridge { pub readonly chain: Chain, pub readonly stub_at: Int, pub readonly cut: Int }
  claim 0 <= @stub_at < @chain.pieces.size
  claim @cut >= @chain.pieces[@stub_at].fitting.length()

// Returns none if the stub would have to be cut shorter than its entry.
pub fn Bridge.of(chain: Chain, stub_at: Int, gap: Int) -> Bridge? {
  require 0 <= stub_at < chain.pieces.size

  spare = gap - chain.gap()
  if spare < 0 { return none }
  Bridge { chain, stub_at, cut: chain.pieces[stub_at].fitting.length() + spare }
}

pub fn Bridge.stub(self) -> Fitting { @chain.pieces[@stub_at].fitting }

// The length from tip to tip, once the stub is cut.
pub fn Bridge.length(self) -> Int { @chain.length() - @stub().length() + @cut }

// How far apart the two pipes have to end, once the stub is cut.
pub fn Bridge.gap(self) -> Int { @chain.gap() - @stub().length() + @cut }

pub fn Bridge.reversed(self) -> Bridge {
  Bridge { chain: @chain.reversed(), stub_at: @chain.pieces.size - 1 - @stub_at, cut: @cut }
}
