// What the plumber has asked for: the two pipes, the gap between them, and how he has narrowed the
// book.
import ./chain { Chain }
import ./ends { End, Gender, Kind, Nominal, gauge }
import ./fitting { Piece }
import ./gap { Gap }
import ./patterns { Material, Shape }
import ./promises { does_the_job, has_a_gap }
import ./van { Van }

// As much as is known of a pipe's own end. A fitting needs the opposite gender to go on it.
pub data Pipe { kind: Kind? = none, size: Nominal? = none, gender: Gender? = none }

pub fn Pipe.of(end: End) -> Pipe { Pipe { kind: end.kind, size: end.size, gender: end.gender } }

// This is none until the pipe is fully described.
pub fn Pipe.end(self) -> End? {
  End { kind: try @kind, size: try @size, gender: try @gender }
}

// The pipe's end, if it's fully described and there is such a thing.
pub fn Pipe.made_end(self) -> End? {
  if @unmade_size() is none { @end() } else { none }
}

// Its kind and size, if both are given and that kind isn't made in that size.
fn Pipe.unmade_size(self) -> (Kind, Nominal)? {
  (kind, size) = (try @kind, try @size)
  if gauge(kind, size) is none { (kind, size) } else { none }
}

// Whether a fitting's end would go on a pipe of this description.
pub fn Pipe.takes(self, end: End) -> Bool {
  claim if @end() is some(own) { result == own.mates(end) }

  (@kind is none or @kind == end.kind)
    and (@size is none or @size == end.size)
    and @gender != end.gender
}

// Each description has its own rank, so that any two can be put in a fixed order.
fn Pipe.rank(self) -> Int {
  kind = if @kind is some(known) { Int(known) + 1 } else { 0 }
  size = if @size is some(known) { Int(known) + 1 } else { 0 }
  gender = if @gender is some(known) { Int(known) + 1 } else { 0 }
  kind * 100 + size * 10 + gender
}

// When both pipes are described alike, only `is_turned` can record that they've been swapped.
pub data Query {
  wall: Pipe = Pipe {},
  reach: Pipe = Pipe {},
  gap: Gap? = none,
  material: Material? = none,
  shape: Shape? = none,
  is_van_only: Bool = false,
  is_turned: Bool = false,
}

pub fn Query.swapped(self) -> Query {
  claim result.wall == @reach and result.reach == @wall
  claim result.material == @material and result.shape == @shape
  claim result.is_van_only == @is_van_only and result.gap == @gap
  claim result.is_backward() != @is_backward()

  if @wall == @reach { return Query { ..self, is_turned: not @is_turned } }
  Query { ..self, wall: @reach, reach: @wall }
}

// Of a query and its swap, exactly one is backward.
pub fn Query.is_backward(self) -> Bool {
  if @wall == @reach { @is_turned } else { @wall.rank() < @reach.rank() }
}

// With less than one whole pipe and the other's kind, there would be thousands of chains.
pub fn Query.wants_chains(self) -> Bool {
  (@wall.end() is not none and @reach.kind is not none)
    or (@reach.end() is not none and @wall.kind is not none)
}

// A gap is kept while a pipe's description is unfinished, but it isn't used.
pub fn Query.gap_to_fill(self) -> Gap? {
  claim result == if has_a_gap(self) { @gap } else { none }

  if @wall.end() is none or @reach.end() is none { none } else { @gap }
}

pub fn Query.pipes_mate(self) -> Bool {
  // The book vouches only for a joint that it knows.
  claim result
    == (@wall.end() is some(own)
      and @reach.end() == own.partner()
      and gauge(own.kind, own.size) is not none)

  @wall.made_end() is some(wall) and @reach.made_end() is some(reach) and wall.mates(reach)
}

// Each kind and size that a pipe has been given and the book doesn't have, with the wall's first.
pub fn Query.unmade_sizes(self) -> List<(Kind, Nominal)> {
  claim every kind: Kind {
    every size: Nominal {
      is_given =
        (@wall.kind == kind and @wall.size == size) or (@reach.kind == kind and @reach.size == size)
      result.count(it => it == (kind, size))
        == if is_given and gauge(kind, size) is none { 1 } else { 0 }
    }
  }

  var unmade = List<(Kind, Nominal)>()
  if @wall.unmade_size() is some(size) { unmade.push(size) }
  if @reach.unmade_size() is some(size) and not unmade.has(size) { unmade.push(size) }
  unmade
}

pub fn Query.is_joined_by(self, chain: Chain) -> Bool {
  @wall.takes(chain.inlet()) and @reach.takes(chain.outlet())
}

// A shape is asked of one piece, since nobody wants a chain that's all elbows.
pub fn Query.finds_shape_in(self, pieces: [Piece]) -> Bool {
  @shape is none or pieces.any(piece => piece.fitting.pattern.shape == @shape)
}

pub fn Query.accepts(self, chain: Chain, van: Van) -> Bool {
  claim result == does_the_job(chain.pieces, self, van)

  @is_joined_by(chain)
    and @finds_shape_in(chain.pieces)
    and (@material is none
      or chain.pieces.all(piece => piece.fitting.pattern.material == @material))
    and (not @is_van_only or van.can_build(chain))
}
