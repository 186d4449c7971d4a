// A plain model of the search for bridges, written from README.md. It lays every row of fittings
// that leads out from the wall, and then strikes out those that break a rule. It calls none of the
// search's helpers, and mustn't, or one slip could change both.
import random
import ./catalog { fittings }
import ./ends { End, all_ends }
import ./fitting { Fitting }
import ./gap { Gap }
import ./patterns { Shape }
import ./plain_rows {
  Carried, Laid, assembly, chokes, corrosion_warnings, is_allowed, is_stub, laid_on, outer_ends,
  row_of, rows_to, stub_numbers, van_with,
}
import ./query { Pipe, Query }
import ./searches/bridging { bridges, least_gaps }

fn stub_of(row: [Laid]) -> Fitting {
  row.first_where(is_stub)?.fitting else panic("a bridge has a stub")
}

// Every straight row that goes on the wall, and has one stub and up to four other fittings.
fn rows_with_a_stub(wall: End, book: [Fitting]) -> List<List<Laid>> {
  straight = book.filter(fitting => fitting.pattern.shape != :elbow)
  next = Map.of(all_ends, end => (end, laid_on(end, straight)))
  var rows = List<List<Laid>>(), growing: List<List<Laid>> = [[]]
  while growing.pop() is some(row) {
    stubs = row.count(is_stub)
    if stubs == 1 { rows.push(row) }
    for laid in next.get(row.last()?.far else wall) else panic("the book has only these ends") {
      has_room = if is_stub(laid) { stubs == 0 } else { row.size - stubs < 4 }
      if has_room { growing.push(row + [laid]) }
    }
  }

  rows
}

// The tube spans the gap, but for what the other fittings take up, and goes into a joint each end.
fn cut_for(row: [Laid], gap: Int) -> Int {
  joints = row[1..].sum(laid => laid.near.depth())
  bodies = row.filter(laid => not is_stub(laid)).sum(laid => laid.fitting.body)
  gap - joints - bodies + 2 * stub_of(row).first.depth()
}

fn tightest_gap(row: [Laid]) -> Int { stub_of(row).length() - cut_for(row, 0) }

fn standing(row: [Laid]) -> (Bool, Bool, Int) {
  (corrosion_warnings(row) > 0, chokes(row), row.size)
}

// `rows` are all that join the query's pipes.
fn expect_right_bridges(rows: [List<Laid>], query: Query, book: [Fitting], carried: Carried) {
  gap = query.gap else panic("the job has a gap")
  allowed = rows.filter(row => {
    (near, far) = outer_ends(row)
    is_allowed(row, query, carried)
      and Int(stub_of(row).first.size) <= max(Int(near.size), Int(far.size))
  })

  var right = List<List<Laid>>()
  for number in stub_numbers {
    fit = allowed.filter(
      row => stub_of(row).number == number and cut_for(row, gap) >= stub_of(row).length()
    )
    best = fit.map(row => (standing(row), -cut_for(row, gap))).min()
    right.append(fit.filter(row => (standing(row), -cut_for(row, gap)) == best))
  }

  van = van_with(carried, book)
  found = bridges(query, book, van)
  listed = found.map(bridge => row_of(bridge.chain))

  // Each assembly is listed just once, and is turned a way that fits.
  expect listed.map(row => assembly(row)).sorted()
    == Set.of(right.map(row => assembly(row))).keys().sorted()
  expect listed.all(row => right.has(row))
  expect found.map(bridge => bridge.cut) == listed.map(row => cut_for(row, gap))
  expect found.map(bridge => bridge.stub()) == listed.map(row => stub_of(row))

  places = listed.map(row => (standing(row), stub_of(row).number))
  expect places == places.sorted()

  least = least_gaps(query, book, van)
  expect least.of_all == allowed.map(row => tightest_gap(row)).min()
  expect least.without_corrosion
    == allowed.filter(row => corrosion_warnings(row) == 0).map(row => tightest_gap(row)).min()
}

test "every pair of ends gets the model's bridges, across a long gap and a short one" {
  set_time_limit(120s)
  wall = all_ends[each(0..48)]
  rows = rows_with_a_stub(wall, fittings)
  for reach in all_ends {
    joining = rows_to(reach, rows)
    for gap in [Gap(48), Gap(480)] {
      query = Query { wall: Pipe.of(wall), reach: Pipe.of(reach), gap }
      expect_right_bridges(joining, query, fittings, Map())
    }
  }
}

// Choices that are made blindly seldom leave any answer, so each job is built round some row.
test "jobs that mix every kind of choice get the model's bridges" (seed: u64) {
  set_time_limit(120s)
  var dice = random.new(seed)
  book = fittings.filter(_ => dice.below(4) > 0)
  carried = Map.of(book, fitting => (fitting.number, [0, 1, 1, 1, 2, 3][dice.below(6)]))
  wall = all_ends[dice.below(48)]
  rows = rows_with_a_stub(wall, book)
  if rows.is_empty() { return }
  for _ in 0..10 {
    size = 1 + dice.below(5)
    row = rows[dice.below(rows.size)..].first_where(row => row.size <= size) else continue
    reach = outer_ends(row).1.partner()
    pattern = row[dice.below(row.size)].fitting.pattern
    query = Query {
      wall: Pipe.of(wall),
      reach: Pipe.of(reach),
      gap: Gap(tightest_gap(row) + [-1, 0, 1, 12, 1000][dice.below(5)]),
      material: if dice.below(4) == 0 { pattern.material } else { none },
      shape: if dice.below(2) == 0 { Shape.all[dice.below(6)] } else { none },
      is_van_only: dice.below(2) == 0,
      is_turned: dice.below(2) == 0,
    }

    expect_right_bridges(rows_to(reach, rows), query, book, carried)
  }
}
