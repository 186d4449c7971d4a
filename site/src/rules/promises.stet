// What the book promises of its answers, spelled out for the claims. None of this runs. It calls
// none of the code that picks the answers, and mustn't, or one slip could change both.
import ./bridge { Bridge }
import ./chain { Chain }
import ./ends { End }
import ./fitting { Fitting, Piece }
import ./query { Pipe, Query }
import ./van { Van }

// The end mates with the pipe in all that's known of it.
pub spec fn goes_on(end: End, pipe: Pipe) -> Bool {
  (if pipe.kind is some(kind) { end.kind == kind })
    and (if pipe.size is some(size) { end.size == size })
    and (if pipe.gender is some(gender) { end.gender != gender })
}

pub spec fn spans_the_pipes(row: [Piece], query: Query) -> Bool {
  row.size >= 1
    and goes_on(row[0].inlet(), query.wall)
    and goes_on(row[row.size - 1].outlet(), query.reach)
}

pub spec fn is_all_of_the_material(row: [Piece], query: Query) -> Bool {
  if query.material is some(material) {
    every piece in row { piece.fitting.pattern.material == material }
  }
}

pub spec fn has_the_shape(row: [Piece], query: Query) -> Bool {
  if query.shape is some(shape) {
    any piece in row { piece.fitting.pattern.shape == shape }
  }
}

// No entry is used more often than the van holds it.
pub spec fn is_aboard(row: [Piece], van: Van) -> Bool {
  every piece in row {
    number = piece.fitting.number
    row.count(other => other.fitting.number == number) <= van.holding(number)
  }
}

pub spec fn does_the_job(row: [Piece], query: Query, van: Van) -> Bool {
  spans_the_pipes(row, query)
    and is_all_of_the_material(row, query)
    and has_the_shape(row, query)
    and (if query.is_van_only { is_aboard(row, van) })
}

pub spec fn is_from(row: [Piece], catalog: [Fitting]) -> Bool {
  every piece in row { catalog.has(piece.fitting) }
}

// Whether one fitting would do the job, either way round.
pub spec fn will_do(fitting: Fitting, query: Query, van: Van) -> Bool {
  fits = (goes_on(fitting.first, query.wall) and goes_on(fitting.second, query.reach))
    or (goes_on(fitting.second, query.wall) and goes_on(fitting.first, query.reach))
  fits
    and (query.material is none or query.material == fitting.pattern.material)
    and (query.shape is none or query.shape == fitting.pattern.shape)
    and (not query.is_van_only or van.holding(fitting.number) >= 1)
}

// Both pipes have a kind, and one has its size and gender too.
pub spec fn calls_for_chains(query: Query) -> Bool {
  (wall, reach) = (query.wall, query.reach)
  wall.kind is not none
    and reach.kind is not none
    and ((wall.size is not none and wall.gender is not none)
      or (reach.size is not none and reach.gender is not none))
}

pub spec fn joints_mate(row: [Piece]) -> Bool {
  every i in 1..row.size { row[i - 1].outlet().mates(row[i].inlet()) }
}

// What's left once the pieces `from` one `to` another are taken out.
pub spec fn without(row: [Piece], from: Int, to: Int) -> [Piece] {
  require 0 <= from <= to < row.size

  row[..from] + row[to + 1..]
}

// Those pieces could be left out. The rest would still have the shape, and wouldn't bring a
// corrosion warning to a row that has none.
pub spec fn is_needless(row: [Piece], from: Int, to: Int, query: Query) -> Bool {
  0 <= from <= to < row.size
    and row[from].inlet().mates(row[to].outlet())
    and (has_the_shape(row[..from], query) or has_the_shape(row[to + 1..], query))
    and (risks_corrosion(row) or not risks_corrosion(without(row, from, to)))
}

pub spec fn is_worth_making(row: [Piece], query: Query) -> Bool {
  row.count(piece => piece.fitting.pattern.shape == :elbow) <= 1 and every from in 0..row.size {
    every to in from..row.size { not is_needless(row, from, to, query) }
  }
}

pub spec fn is_good_chain(row: [Piece], query: Query, van: Van) -> Bool {
  joints_mate(row) and does_the_job(row, query, van) and is_worth_making(row, query)
}

// Some joint is smaller than both pipes.
pub spec fn chokes(row: [Piece]) -> Bool {
  any i in 1..row.size {
    joint = row[i].inlet().size.eighths
    joint < row[0].inlet().size.eighths and joint < row[row.size - 1].outlet().size.eighths
  }
}

// "Copper meets galvanized iron": a copper piece touches a galvanized one.
pub spec fn corrodes(row: [Piece]) -> Bool {
  any i in 1..row.size {
    (before, after) = (row[i - 1].fitting.pattern.material, row[i].fitting.pattern.material)
    (before == :copper and after == :galvanized) or (before == :galvanized and after == :copper)
  }
}

// "Not for a galvanized pipe": a copper piece is screwed to one of the pipes.
pub spec fn not_for_galvanized(row: [Piece]) -> Bool {
  if row.size == 0 { return false }
  (first, last) = (row[0], row[row.size - 1])
  (first.fitting.pattern.material == :copper and first.inlet().kind == :iron)
    or (last.fitting.pattern.material == :copper and last.outlet().kind == :iron)
}

// It carries one of the two corrosion warnings, or both.
pub spec fn risks_corrosion(row: [Piece]) -> Bool { corrodes(row) or not_for_galvanized(row) }

pub spec fn bends(row: [Piece]) -> Bool {
  any piece in row { piece.fitting.pattern.shape == :elbow }
}

pub data Drawbacks { chokes: Bool, corrodes: Bool, not_for_galvanized: Bool, bends: Bool }

pub spec fn drawbacks(row: [Piece]) -> Drawbacks {
  opaque
  Drawbacks {
    chokes: chokes(row),
    corrodes: corrodes(row),
    not_for_galvanized: not_for_galvanized(row),
    bends: bends(row),
  }
}

// Whatever might make the plumber turn down `listed` is true of `row` too.
pub spec fn is_no_worse(listed: [Piece], row: [Piece]) -> Bool {
  (ours, theirs) = (drawbacks(listed), drawbacks(row))
  (if ours.chokes { theirs.chokes })
    and (if ours.corrodes { theirs.corrodes })
    and (if ours.not_for_galvanized { theirs.not_for_galvanized })
    and (if ours.bends { theirs.bends })
}

pub spec fn end_for_end(row: [Piece]) -> [Piece] {
  claim result.size == row.size
  claim every i in 0..row.size { result[i] == row[row.size - 1 - i].flipped() }

  row.reversed().map(piece => piece.flipped())
}

// The same fittings in the same order, each with the same end toward the wall.
pub spec fn is_laid_alike(a: [Piece], b: [Piece]) -> Bool {
  a.size == b.size and every i in 0..a.size {
    a[i].fitting == b[i].fitting and a[i].inlet() == b[i].inlet()
  }
}

// It's that very row, or else it has two pieces to the row's three, the same ends, and is no worse.
pub spec fn does_as_well(listed: [Piece], row: [Piece]) -> Bool {
  if listed.size == 2 and row.size == 3 {
    listed[0].inlet() == row[0].inlet()
      and listed[1].outlet() == row[2].outlet()
      and is_no_worse(listed, row)
  } else {
    is_laid_alike(listed, row)
  }
}

// An assembly that fits either way round is listed only once.
pub spec fn stands_for(listed: [Piece], row: [Piece]) -> Bool {
  opaque
  does_as_well(listed, row) or does_as_well(listed, end_for_end(row))
}

pub spec fn has_ends(chain: Chain, a: End, b: End) -> Bool {
  (chain.inlet() == a and chain.outlet() == b) or (chain.inlet() == b and chain.outlet() == a)
}

// No chain of three joins the same ends as a chain of two that's no worse.
pub spec fn prefers_pairs(chains: [Chain]) -> Bool {
  every short in chains {
    every long in chains {
      if short.pieces.size < long.pieces.size and has_ends(short, long.inlet(), long.outlet()) {
        not is_no_worse(short.pieces, long.pieces)
      }
    }
  }
}

// A gap is given, and both pipes are fully described.
pub spec fn has_a_gap(query: Query) -> Bool {
  query.gap is not none and is_described(query.wall) and is_described(query.reach)
}

pub spec fn is_described(pipe: Pipe) -> Bool {
  pipe.kind is not none and pipe.size is not none and pipe.gender is not none
}

pub spec fn is_tube(fitting: Fitting) -> Bool {
  fitting.pattern is :copper_stub | :pvc_stub | :cpvc_stub | :pex_stub
}

// How far apart the row holds the two pipes' ends: its bodies, and the joints between them.
pub spec fn span(row: [Piece]) -> Int {
  if row.size == 0 { return 0 }
  row.sum(piece => piece.fitting.body + piece.outlet().depth()) - row[row.size - 1].outlet().depth()
}

// It's straight, has no stub, and is within 1/8 in of the gap.
pub spec fn nearly_fills(row: [Piece], gap: Int) -> Bool {
  not bends(row)
    and (every piece in row { not is_tube(piece.fitting) })
    and gap - 2 <= span(row) <= gap + 2
}

// The gap that it fills once a tube of the length to cut has taken its stub's place.
pub spec fn span_as_cut(bridge: Bridge) -> Int {
  row = bridge.chain.pieces
  span(row) - row[bridge.stub_at].fitting.length() + bridge.cut
}

// The row is an allowed bridge, whose one stub is `at` that place. It fits any gap from its span
// up.
pub spec fn is_bridge(row: [Piece], at: Int, query: Query, catalog: [Fitting], van: Van) -> Bool {
  0 <= at < row.size <= 5
    and is_from(row, catalog)
    and joints_mate(row)
    and does_the_job(row, query, van)
    and not bends(row)
    and (every i in 0..row.size { is_tube(row[i].fitting) == (i == at) })
    and suits_the_pipes(row[at].fitting, query)
}

// The row is an allowed bridge for a job that has a gap, and it can be cut to fit this `gap`.
pub spec fn bridge_fits(
  row: [Piece],
  at: Int,
  gap: Int,
  query: Query,
  catalog: [Fitting],
  van: Van,
) -> Bool {
  has_a_gap(query) and is_bridge(row, at, query, catalog, van) and span(row) <= gap
}

// The stub has like ends, and is no larger than the larger pipe.
pub spec fn suits_the_pipes(stub: Fitting, query: Query) -> Bool {
  stub.first == stub.second
    and query.wall.size is some(wall)
    and query.reach.size is some(reach)
    and (stub.first.size.eighths <= wall.eighths or stub.first.size.eighths <= reach.eighths)
}

// No corrosion warning, then no choke, then fewer pieces, then the longer cut. On one stub and in
// one gap, the longer cut is in the row that spans less by itself.
pub spec fn is_as_good(listed: [Piece], row: [Piece]) -> Bool {
  if risks_corrosion(listed) != risks_corrosion(row) { return risks_corrosion(row) }
  if chokes(listed) != chokes(row) { return chokes(row) }
  if listed.size != row.size { return listed.size < row.size }
  span(listed) <= span(row)
}

// Three allowed pieces or fewer, with no elbow and no stub, that fill the gap to within 1/8 in.
pub spec fn would_fill(row: [Piece], query: Query, catalog: [Fitting], van: Van) -> Bool {
  has_a_gap(query)
    and row.size <= 3
    and is_from(row, catalog)
    and joints_mate(row)
    and does_the_job(row, query, van)
    and nearly_fills(row, query.gap else 0)
}

pub spec fn is_stopgap(row: [Piece], query: Query, catalog: [Fitting], van: Van) -> Bool {
  row.size >= 2 and would_fill(row, query, catalog, van)
}

// No corrosion warning, then no choke, then fewer pieces, then the closer fit.
pub spec fn is_as_good_a_stopgap(listed: [Piece], row: [Piece], gap: Int) -> Bool {
  if risks_corrosion(listed) != risks_corrosion(row) { return risks_corrosion(row) }
  if chokes(listed) != chokes(row) { return chokes(row) }
  if listed.size != row.size { return listed.size < row.size }
  (span(listed) - gap).abs() <= (span(row) - gap).abs()
}
