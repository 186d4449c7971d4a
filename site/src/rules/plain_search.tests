// A plain model of the search, written from README.md. It lays every row of fittings that leads out
// from the wall, and then strikes out those that break a rule. It calls none of the search's
// helpers, and mustn't, or one slip could change both.
import random
import ./catalog { fittings }
import ./chain { Chain }
import ./ends { End, all_ends }
import ./fitting { Fitting }
import ./gap { Gap }
import ./patterns { Material, Shape }
import ./query { Pipe, Query }
import ./search { answers }
import ./van { Van }

// A fitting as it's laid, with its `near` end toward the wall.
pub data Laid { fitting: Fitting, near: End, far: End }

// How many of each entry the van holds, by number.
pub type Carried = Map<Int, Int>

pub fn go_together(a: End, b: End) -> Bool {
  (a.kind, a.size) == (b.kind, b.size) and a.gender != b.gender
}

// Every end that a pipe of this description might have.
fn possible_ends(pipe: Pipe) -> List<End> {
  all_ends.filter(
    end => end == End {
      kind: pipe.kind else end.kind,
      size: pipe.size else end.size,
      gender: pipe.gender else end.gender,
    }
  )
}

pub fn laid_on(open: End, book: [Fitting]) -> List<Laid> {
  book.filter_map(fitting => {
    (first, second) = (fitting.first, fitting.second)
    if go_together(open, first) { return Laid { fitting, near: first, far: second } }
    if go_together(open, second) { return Laid { fitting, near: second, far: first } }
    none
  })
}

// Every row of up to `most` fittings that goes on the open end.
pub fn rows_from(open: End, most: Int, book: [Fitting]) -> List<List<Laid>> {
  var rows = List<List<Laid>>()
  if most == 0 { return rows }
  for laid in laid_on(open, book) {
    rows.push([laid])
    for rest in rows_from(laid.far, most - 1, book) { rows.push([laid] + rest) }
  }

  rows
}

pub fn outer_ends(row: [Laid]) -> (End, End) { (row[0].near, row[row.size - 1].far) }

pub fn is_allowed(row: [Laid], query: Query, carried: Carried) -> Bool {
  for laid in row {
    if query.material is some(material) and laid.fitting.pattern.material != material {
      return false
    }

    needed = row.count(other => other.fitting.number == laid.fitting.number)
    if query.is_van_only and needed > (carried.get(laid.fitting.number) else 0) { return false }
  }

  shape = query.shape else return true
  row.any(laid => laid.fitting.pattern.shape == shape)
}

// Whether some pieces can be taken out and the rest closed up, to leave a row that's still allowed.
// That doesn't count if the row has neither corrosion warning, and what's left has one or both.
fn can_be_shortened(row: [Laid], query: Query, carried: Carried) -> Bool {
  near = row[0].near
  wall = End { ..near, gender: if near.gender == :male { :female } else { :male } }
  open = [wall] + row.map(laid => laid.far)
  for later in 0..open.size {
    for earlier in 0..later {
      left = row[..earlier] + row[later..]
      if open[earlier] != open[later] or not is_allowed(left, query, carried) { continue }
      if corrosion_warnings(row) == 0 and corrosion_warnings(left) > 0 { continue }
      return true
    }
  }

  false
}

// A row that fits either way round is here twice, once each way.
fn right_answers(query: Query, book: [Fitting], carried: Carried) -> List<List<Laid>> {
  pipes = [query.wall, query.reach]
  has_chains = pipes.all(pipe => pipe.kind is not none)
    and pipes.any(pipe => pipe.size is not none and pipe.gender is not none)
  most = if has_chains { 3 } else { 1 }
  goals = possible_ends(query.reach)

  var rows = possible_ends(query.wall).flat_map(wall => rows_from(wall, most, book))
  rows.retain(row => goals.any(goal => go_together(outer_ends(row).1, goal)))
  rows.retain(row => is_allowed(row, query, carried) and bends(row) <= 1)
  rows.retain(row => row.size == 1 or not can_be_shortened(row, query, carried))
  twos = rows.filter(row => row.size == 2)
  rows.retain(row => row.size < 3 or not twos.any(two => serves_for(two, row)))
  if query.gap is some(gap) and pipes.all(is_fully_described) {
    rows.retain(row => bends(row) == 0 and not row.any(is_stub) and gap - 2 <= span(row) <= gap + 2)
  }

  rows
}

fn is_fully_described(pipe: Pipe) -> Bool {
  pipe.kind is not none and pipe.size is not none and pipe.gender is not none
}

pub const stub_numbers = [311, 312, 313, 314, 791, 792, 793, 891, 892, 911, 912]

pub fn is_stub(laid: Laid) -> Bool { stub_numbers.has(laid.fitting.number) }

// How much of the row lies between the two pipes' ends.
pub fn span(row: [Laid]) -> Int {
  row.sum(laid => laid.fitting.body) + row[1..].sum(laid => laid.near.depth())
}

fn serves_for(two: [Laid], three: [Laid]) -> Bool {
  outer_ends(two) == outer_ends(three) and faults(two).all(fault => faults(three).has(fault))
}

type Fault = choke | corrosion | copper_on_a_pipe | bend

fn faults(row: [Laid]) -> List<Fault> {
  var found = List<Fault>()
  if chokes(row) { found.push(:choke) }
  if corrodes(row) { found.push(:corrosion) }
  if screws_copper_to_a_pipe(row) { found.push(:copper_on_a_pipe) }
  if bends(row) > 0 { found.push(:bend) }
  found
}

pub fn corrosion_warnings(row: [Laid]) -> Int {
  if row.is_empty() { return 0 }
  faults(row).count(fault => fault is :corrosion | :copper_on_a_pipe)
}

pub fn bends(row: [Laid]) -> Int { row.count(laid => laid.fitting.pattern.shape == :elbow) }

pub fn chokes(row: [Laid]) -> Bool {
  (near, far) = outer_ends(row)
  row[1..].any(laid => Int(laid.near.size) < Int(near.size) and Int(laid.near.size) < Int(far.size))
}

fn corrodes(row: [Laid]) -> Bool {
  metals = row.map(laid => laid.fitting.pattern.material.name).join(" ")
  metals.contains("copper galvanized") or metals.contains("galvanized copper")
}

fn screws_copper_to_a_pipe(row: [Laid]) -> Bool {
  (first, last) = (row[0], row[row.size - 1])
  (first.fitting.pattern.material, first.near.kind) is (:copper, :iron)
    or (last.fitting.pattern.material, last.far.kind) is (:copper, :iron)
}

fn standing(row: [Laid]) -> (Bool, Int, Int) {
  length = row.sum(laid => laid.near.depth() + laid.fitting.body) + outer_ends(row).1.depth()
  (chokes(row) or corrodes(row), bends(row), length)
}

// This is the same for a row and its reverse.
pub fn assembly(row: [Laid]) -> Text {
  forward = row.map(laid => "{laid.fitting.number} by its {laid.near.label()}").join(", ")
  backward =
    row.reversed().map(laid => "{laid.fitting.number} by its {laid.far.label()}").join(", ")
  if forward < backward { forward } else { backward }
}

pub fn row_of(chain: Chain) -> List<Laid> {
  chain.pieces.map(piece => Laid {
    fitting: piece.fitting,
    near: piece.inlet(),
    far: piece.outlet(),
  })
}

pub fn van_with(carried: Carried, book: [Fitting]) -> Van {
  var van = Van()
  for fitting in book {
    for _ in 0..(carried.get(fitting.number) else 0) { van.load(fitting) }
  }

  van
}

fn expect_right_answers(query: Query, book: [Fitting] = fittings, carried: Carried = Map()) {
  found = answers(query, book, van_with(carried, book))
  listed = (found.singles + found.chains).map(row_of)
  right = right_answers(query, book, carried)

  // Each assembly is listed just once, and is turned a way that fits.
  expect listed.map(row => assembly(row)).sorted()
    == Set.of(right.map(row => assembly(row))).keys().sorted()
  expect listed.all(row => right.has(row))

  standings = found.chains.map(chain => standing(row_of(chain)))
  expect standings == standings.sorted()
  expect found.chains.all(chain => chain.is_choked() == chokes(row_of(chain)))
  expect found.chains.all(chain => chain.has_copper_on_iron() == corrodes(row_of(chain)))
}

test "every pair of ends gets the model's answers, with each shape and with none" {
  set_time_limit(120s)
  wall = Pipe.of(all_ends[each(0..48)])
  for end in all_ends {
    query = Query { wall, reach: Pipe.of(end) }
    expect_right_answers(query)
    for shape in Shape.all { expect_right_answers(Query { ..query, shape }) }
  }
}

// Each way to give a pipe's kind, but leave out its size, its gender or both.
fn partly_described() -> Set<Pipe> {
  Set.of(all_ends.flat_map(end => [
    Pipe { kind: end.kind },
    Pipe { kind: end.kind, size: end.size },
    Pipe { kind: end.kind, gender: end.gender },
  ]))
}

test "every end gets the model's answers to every partly described pipe" {
  set_time_limit(120s)
  known = Pipe.of(all_ends[each(0..48)])
  for vague in partly_described() { expect_right_answers(Query { wall: known, reach: vague }) }
}

test "every pair of ends gets the model's answers from a van with just one of everything" {
  set_time_limit(120s)
  wall = Pipe.of(all_ends[each(0..48)])
  carried = Map.of(fittings, fitting => (fitting.number, 1))
  for end in all_ends {
    expect_right_answers(Query { wall, reach: Pipe.of(end), is_van_only: true }, carried: carried)
  }
}

test "every pair of ends gets the model's pieces and chains across a short gap" {
  set_time_limit(120s)
  wall = Pipe.of(all_ends[each(0..48)])
  for end in all_ends {
    for gap in [Gap(8), Gap(16), Gap(24), Gap(32)] {
      expect_right_answers(Query { wall, reach: Pipe.of(end), gap })
    }
  }
}

// The pipe that a fitting's end goes on, with some of its description left out.
fn blurred(end: End, edit dice: random.Rng) -> Pipe {
  var pipe = Pipe.of(end.partner())
  if dice.below(10) == 0 { pipe.kind = none }
  if dice.below(5) == 0 { pipe.size = none }
  if dice.below(5) == 0 { pipe.gender = none }
  pipe
}

// Choices that are made blindly seldom leave any answer, so each job is built round some row.
test "jobs that mix every kind of choice get the model's answers" (seed: u64) {
  set_time_limit(120s)
  var dice = random.new(seed)
  book = fittings.filter(_ => dice.below(8) > 0)
  carried = Map.of(book, fitting => (fitting.number, [0, 1, 1, 1, 2, 3][dice.below(6)]))
  rows = rows_from(all_ends[dice.below(48)], 3, fittings)
  for _ in 0..10 {
    row = rows[dice.below(rows.size)]
    (near, far) = outer_ends(row)
    pattern = row[dice.below(row.size)].fitting.pattern
    query = Query {
      wall: blurred(near, edit dice),
      reach: blurred(far, edit dice),
      material: if dice.below(3) == 0 { pattern.material } else { none },
      shape: if dice.below(2) == 0 { pattern.shape } else { none },
      is_van_only: dice.below(2) == 0,
    }

    expect_right_answers(query, book: book, carried: carried)
    expect_right_answers(query.swapped(), book: book, carried: carried)

    gap = Gap.of(span(row) - 3 + dice.below(7))
    expect_right_answers(Query { ..query, gap }, book: book, carried: carried)
  }
}
