// A plain model of the stopgap, written from README.md. It lays every row of fittings that leads
// out from the wall, and then strikes out those that break a rule. It calls none of the search's
// helpers, and mustn't, or one slip could change both.
import random
import ./catalog { fittings }
import ./ends { End, all_ends }
import ./fitting { Fitting }
import ./gap { Gap }
import ./patterns { Shape }
import ./plain_rows {
  Carried, Laid, bends, chokes, corrosion_warnings, is_allowed, is_stub, outer_ends, row_of,
  rows_from, rows_to, span, van_with,
}
import ./query { Pipe, Query }
import ./search { Answers, answers }

fn straight_rows_from(wall: End, book: [Fitting]) -> List<List<Laid>> {
  rows_from(wall, 3, book).filter(row => row.size >= 2 and bends(row) == 0 and not row.any(is_stub))
}

fn numbers(row: [Laid]) -> List<Int> { row.map(laid => laid.fitting.number) }

fn standing(row: [Laid], gap: Int) -> (Bool, Bool, Int, Int) {
  (corrosion_warnings(row) > 0, chokes(row), row.size, (span(row) - gap).abs())
}

// `rows` are all that join the query's pipes. The other answers have models of their own.
fn right_stopgap(
  rows: [List<Laid>],
  found: Answers,
  query: Query,
  carried: Carried,
) -> List<Laid>? {
  gap = query.gap else panic("the job has a gap")
  others = (found.singles + found.chains + found.bridges.map(bridge => bridge.chain)).map(row_of)
  if others.any(row => corrosion_warnings(row) == 0) { return none }

  var fit = rows.filter(row => gap - 2 <= span(row) <= gap + 2 and is_allowed(row, query, carried))
  if others.size > 0 { fit.retain(row => corrosion_warnings(row) == 0) }
  best = try fit.map(row => standing(row, gap)).min()
  tied = fit.filter(row => standing(row, gap) == best)

  // A tie goes to the lowest numbers, read from whichever pipe gives the lower.
  ours = try tied.min_by(row => numbers(row))
  theirs = try tied.min_by(row => numbers(row).reversed())
  if numbers(theirs).reversed() < numbers(ours) { theirs } else { ours }
}

fn expect_right_stopgap(rows: [List<Laid>], query: Query, book: [Fitting], carried: Carried) {
  found = answers(query, book, van_with(carried, book))
  right = right_stopgap(rows, found, query, carried)
  expect (found.stopgap is none) == (right is none)
  (some(chain), some(row)) = (found.stopgap, right) else return

  // The same numbers may fit in either order, and then either order will do.
  listed = row_of(chain)
  expect listed == row or (rows.has(listed) and numbers(listed) == numbers(row).reversed())
  expect standing(listed, query.gap else 0) == standing(row, query.gap else 0)
}

test "every pair of ends gets the model's stopgap, across three short gaps" {
  set_time_limit(120s)
  wall = all_ends[each(0..48)]
  rows = straight_rows_from(wall, fittings)
  for reach in all_ends {
    joining = rows_to(reach, rows)
    for gap in [Gap(20), Gap(32), Gap(44)] {
      query = Query { wall: Pipe.of(wall), reach: Pipe.of(reach), gap }
      expect_right_stopgap(joining, query, fittings, Map())
    }
  }
}

// Choices that are made blindly seldom leave any answer, so each job is built round some row.
test "jobs that mix every kind of choice get the model's stopgap" (seed: u64) {
  set_time_limit(120s)
  var dice = random.new(seed)
  book = fittings.filter(_ => dice.below(4) > 0)
  carried = Map.of(book, fitting => (fitting.number, [0, 1, 1, 1, 2, 3][dice.below(6)]))
  wall = all_ends[dice.below(48)]
  rows = straight_rows_from(wall, book)
  if rows.is_empty() { return }
  for _ in 0..10 {
    row = rows[dice.below(rows.size)]
    reach = outer_ends(row).1.partner()
    pattern = row[dice.below(row.size)].fitting.pattern
    query = Query {
      wall: Pipe.of(wall),
      reach: Pipe.of(reach),
      gap: Gap(span(row) - 3 + dice.below(7)),
      material: if dice.below(3) == 0 { pattern.material } else { none },
      shape: if dice.below(3) == 0 { Shape.all[dice.below(6)] } else { none },
      is_van_only: dice.below(2) == 0,
      is_turned: dice.below(2) == 0,
    }

    expect_right_stopgap(rows_to(reach, rows), query, book, carried)
  }
}
