// A plain model of the searches for single pieces and chains, written from README.md. It lays every
// row of fittings that leads out from the wall, and then strikes out those that break a rule. It
// calls none of the searches' helpers, and mustn't, or one slip could change both.
import random
import ./catalog { fittings }
import ./ends { End, all_ends }
import ./fitting { Fitting }
import ./gap { Gap }
import ./patterns { Shape }
import ./plain_rows {
  Carried, Laid, assembly, bends, chokes, corrodes, corrosion_warnings, faults, go_together,
  is_allowed, is_stub, outer_ends, row_of, rows_from, span, van_with,
}
import ./query { Pipe, Query }
import ./search { answers }

// Every end that a pipe of this description might have.
fn possible_ends(pipe: Pipe) -> List<End> {
  all_ends.filter(
    end => end == End {
      kind: pipe.kind else end.kind,
      size: pipe.size else end.size,
      gender: pipe.gender else end.gender,
    }
  )
}

// Whether some pieces can be taken out and the rest closed up, to leave a row that's still allowed.
// That doesn't count if the row has neither corrosion warning, and what's left has one or both.
fn can_be_shortened(row: [Laid], query: Query, carried: Carried) -> Bool {
  near = row[0].near
  wall = End { ..near, gender: if near.gender == :male { :female } else { :male } }
  open = [wall] + row.map(laid => laid.far)
  for later in 0..open.size {
    for earlier in 0..later {
      left = row[..earlier] + row[later..]
      if open[earlier] != open[later] or not is_allowed(left, query, carried) { continue }
      if corrosion_warnings(row) == 0 and corrosion_warnings(left) > 0 { continue }
      return true
    }
  }

  false
}

// A row that fits either way round is here twice, once each way.
fn right_answers(query: Query, book: [Fitting], carried: Carried) -> List<List<Laid>> {
  pipes = [query.wall, query.reach]
  has_chains = pipes.all(pipe => pipe.kind is not none)
    and pipes.any(pipe => pipe.size is not none and pipe.gender is not none)
  most = if has_chains { 3 } else { 1 }
  goals = possible_ends(query.reach)

  var rows = possible_ends(query.wall).flat_map(wall => rows_from(wall, most, book))
  rows.retain(row => goals.any(goal => go_together(outer_ends(row).1, goal)))
  rows.retain(row => is_allowed(row, query, carried) and bends(row) <= 1)
  rows.retain(row => row.size == 1 or not can_be_shortened(row, query, carried))
  twos = rows.filter(row => row.size == 2)
  rows.retain(row => row.size < 3 or not twos.any(two => serves_for(two, row)))
  if query.gap is some(gap) and pipes.all(is_fully_described) {
    rows.retain(row => bends(row) == 0 and not row.any(is_stub) and gap - 2 <= span(row) <= gap + 2)
  }

  rows
}

fn is_fully_described(pipe: Pipe) -> Bool {
  pipe.kind is not none and pipe.size is not none and pipe.gender is not none
}

fn serves_for(two: [Laid], three: [Laid]) -> Bool {
  outer_ends(two) == outer_ends(three) and faults(two).all(fault => faults(three).has(fault))
}

fn standing(row: [Laid]) -> (Bool, Int, Int) {
  length = row.sum(laid => laid.near.depth() + laid.fitting.body) + outer_ends(row).1.depth()
  (chokes(row) or corrodes(row), bends(row), length)
}

fn expect_right_answers(query: Query, book: [Fitting] = fittings, carried: Carried = Map()) {
  found = answers(query, book, van_with(carried, book))
  listed = (found.singles + found.chains).map(row_of)
  right = right_answers(query, book, carried)

  // Each assembly is listed just once, and is turned a way that fits.
  expect listed.map(row => assembly(row)).sorted()
    == Set.of(right.map(row => assembly(row))).keys().sorted()
  expect listed.all(row => right.has(row))

  // Between like pipes either way fits, and each starts from its lower number until they're
  // swapped.
  if query.wall == query.reach {
    for row in listed {
      numbers = row.map(laid => laid.fitting.number)
      expect if query.is_turned {
        numbers >= numbers.reversed()
      } else {
        numbers <= numbers.reversed()
      }
    }
  }

  standings = found.chains.map(chain => standing(row_of(chain)))
  expect standings == standings.sorted()
  expect found.chains.all(chain => chain.is_choked() == chokes(row_of(chain)))
  expect found.chains.all(chain => chain.has_copper_on_iron() == corrodes(row_of(chain)))
}

// Each way to give a pipe's kind, but leave out its size, its gender or both.
fn partly_described() -> Set<Pipe> {
  Set.of(all_ends.flat_map(end => [
    Pipe { kind: end.kind },
    Pipe { kind: end.kind, size: end.size },
    Pipe { kind: end.kind, gender: end.gender },
  ]))
}

// The pipe that a fitting's end goes on, with some of its description left out.
fn blurred(end: End, edit dice: random.Rng) -> Pipe {
  var pipe = Pipe.of(end.partner())
  if dice.below(10) == 0 { pipe.kind = none }
  if dice.below(5) == 0 { pipe.size = none }
  if dice.below(5) == 0 { pipe.gender = none }
  pipe
}

test "every pair of ends gets the model's answers, with each shape and with none" {
  set_time_limit(120s)
  wall = Pipe.of(all_ends[each(0..48)])
  for end in all_ends {
    query = Query { wall, reach: Pipe.of(end) }
    expect_right_answers(query)
    for shape in Shape.all { expect_right_answers(Query { ..query, shape }) }
  }
}

test "every end gets the model's answers to every partly described pipe" {
  set_time_limit(120s)
  known = Pipe.of(all_ends[each(0..48)])
  for vague in partly_described() { expect_right_answers(Query { wall: known, reach: vague }) }
}

test "every pair of ends gets the model's answers from a van with just one of everything" {
  set_time_limit(120s)
  wall = Pipe.of(all_ends[each(0..48)])
  carried = Map.of(fittings, fitting => (fitting.number, 1))
  for end in all_ends {
    expect_right_answers(Query { wall, reach: Pipe.of(end), is_van_only: true }, carried: carried)
  }
}

test "any two ends get the model's answers from a book that lacks some entries" (
  from: u8,
  to: u8,
  thinning: u8,
) {
  query = Query { wall: Pipe.of(all_ends[from % 48]), reach: Pipe.of(all_ends[to % 48]) }
  book = fittings.filter(fitting => fitting.number % (Int(thinning) + 3) != 0)
  expect_right_answers(query, book: book)
}

test "every pair of ends gets the model's pieces and chains across a short gap" {
  set_time_limit(120s)
  wall = Pipe.of(all_ends[each(0..48)])
  for end in all_ends {
    for gap in [Gap(8), Gap(16), Gap(24), Gap(32)] {
      expect_right_answers(Query { wall, reach: Pipe.of(end), gap })
    }
  }
}

// Choices that are made blindly seldom leave any answer, so each job is built round some row.
test "jobs that mix every kind of choice get the model's answers" (seed: u64) {
  set_time_limit(120s)
  var dice = random.new(seed)
  book = fittings.filter(_ => dice.below(8) > 0)
  carried = Map.of(book, fitting => (fitting.number, [0, 1, 1, 1, 2, 3][dice.below(6)]))
  rows = rows_from(all_ends[dice.below(48)], 3, fittings)
  for _ in 0..10 {
    row = rows[dice.below(rows.size)]
    (near, far) = outer_ends(row)
    pattern = row[dice.below(row.size)].fitting.pattern
    query = Query {
      wall: blurred(near, edit dice),
      reach: blurred(far, edit dice),
      material: if dice.below(3) == 0 { pattern.material } else { none },
      shape: if dice.below(2) == 0 { pattern.shape } else { none },
      is_van_only: dice.below(2) == 0,
    }

    expect_right_answers(query, book: book, carried: carried)
    expect_right_answers(query.swapped(), book: book, carried: carried)

    gap = Gap.of(span(row) - 3 + dice.below(7))
    expect_right_answers(Query { ..query, gap }, book: book, carried: carried)
  }
}
