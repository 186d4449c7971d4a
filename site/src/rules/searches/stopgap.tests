import ../catalog { fittings }
import ../query { Pipe }
import ../samples { iron_to_iron, pipe, van_of }

const male_to_female = Query { ..iron_to_iron, reach: pipe(:iron, :half, :female) }

fn numbers(query: Query, van: Van = Van()) -> List<Int> {
  chain = best(query, fittings, van) else return []
  chain.pieces.map(piece => piece.fitting.number)
}

test "a stopgap may have needless pieces" {
  expect numbers(Query { ..iron_to_iron, gap: 32 }) == [102, 212, 202]
}

test "there's no stopgap without a gap that applies, or if nothing comes within 1/8 in" {
  expect numbers(iron_to_iron).is_empty()
  expect numbers(Query { ..iron_to_iron, gap: 13 }).is_empty()
  vague = Query { ..iron_to_iron, gap: 32 }
  expect numbers(Query { ..vague, reach: Pipe { kind: :iron, size: :half } }).is_empty()
}

test "fewer pieces come before a closer fit" {
  expect numbers(Query { ..iron_to_iron, gap: 31 }) == [152, 222]
}

test "a stopgap that chokes comes before one that corrodes, and after one that does neither" {
  query = Query { ..iron_to_iron, gap: 30, is_van_only: true }

  // The first is exact, the second is 1/16 in short, and the third is 1/8 in over.
  expect numbers(query, van: van_of([382, 402])) == [382, 402]
  expect numbers(query, van: van_of([382, 402, 121, 221, 241])) == [121, 221, 241]
  expect numbers(query, van: van_of([382, 402, 121, 221, 241, 102, 212, 202])) == [102, 212, 202]
}

test "material, shape and stock apply to a stopgap" {
  expect numbers(Query { ..iron_to_iron, gap: 28, material: :copper }) == [382, 302, 382]
  expect numbers(Query { ..iron_to_iron, gap: 32, shape: :reducer }) == [102, 243, 233]
  expect numbers(Query { ..iron_to_iron, gap: 32, shape: :elbow }).is_empty()
  query = Query { ..iron_to_iron, gap: 34, is_van_only: true }
  expect numbers(query, van: van_of([102, 102, 212])) == [102, 212, 102]
  expect numbers(query, van: van_of([102, 212])).is_empty()
}

test "a tie goes to the lowest numbers, whichever pipe is in the wall" {
  query = Query { ..male_to_female, gap: 19 }
  expect numbers(query) == [102, 212] and numbers(query.swapped()) == [212, 102]
}

test "a swap keeps the stopgap, even where each pipe would read other numbers as the lowest" {
  // 125 + 255 ties with this, and is lower when it's read from the male thread.
  query = Query { ..male_to_female, gap: 33 }
  expect numbers(query) == [152, 112] and numbers(query.swapped()) == [112, 152]
}
