// A bridge is a chain with a stub in it, which is cut long so that the whole fills a gap.
import ./chain { Chain }
import ./fitting { Fitting }
import ./promises { span, span_as_cut }

// The chain has the stub as it's printed in the book. `cut` is the length of the whole tube that
// takes its place, in sixteenths of an inch, with what goes into its joints.
pub type Bridge { pub readonly chain: Chain, pub readonly stub_at: Int, pub readonly cut: Int }
  claim 0 <= @stub_at < @chain.pieces.size
  claim @cut >= @chain.pieces[@stub_at].fitting.length()

// Returns none if the stub would have to be cut shorter than its entry.
pub fn Bridge.of(chain: Chain, stub_at: Int, gap: Int) -> Bridge? {
  require 0 <= stub_at < chain.pieces.size
  claim (result is not none) == (span(chain.pieces) <= gap)
  claim if result is some(made) {
    made.chain == chain and made.stub_at == stub_at and span_as_cut(made) == gap
  }

  spare = gap - chain.gap()
  if spare < 0 { return none }
  Bridge { chain, stub_at, cut: chain.pieces[stub_at].fitting.length() + spare }
}

pub fn Bridge.stub(self) -> Fitting { @chain.pieces[@stub_at].fitting }

// The length from tip to tip, once the stub is cut.
pub fn Bridge.length(self) -> Int {
  claim result == @chain.inlet().depth() + span_as_cut(self) + @chain.outlet().depth()

  @chain.length() - @stub().length() + @cut
}

pub fn Bridge.reversed(self) -> Bridge {
  claim result.chain == @chain.reversed() and result.cut == @cut and result.stub() == @stub()

  Bridge { chain: @chain.reversed(), stub_at: @chain.pieces.size - 1 - @stub_at, cut: @cut }
}
