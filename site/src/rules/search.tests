import ./catalog { fittings }
import ./ends { End, Gender, all_ends }
import ./gap { Gap }
import ./patterns { Material }
import ./query { Pipe }
import ./samples { iron_to_iron, lead_to_pex, numbers_of, pipe, van_of }

fn singles(query: Query, van: Van = Van()) -> List<Int> {
  answers(query, fittings, van).singles.flat_map(numbers_of)
}

fn chains(query: Query, van: Van = Van()) -> List<List<Int>> {
  answers(query, fittings, van).chains.map(numbers_of)
}

fn between(wall: End, reach: End) -> Query { Query { wall: Pipe.of(wall), reach: Pipe.of(reach) } }

test "with nothing asked, each entry is listed once, as it's printed" {
  expect singles(Query {}) == fittings.map(fitting => fitting.number)
  expect chains(Query {}).is_empty()
}

test "a pipe finds a fitting by either of its ends, and turns it to suit" {
  expect singles(Query { wall: pipe(:hose, :three_quarters, :male) }) == [651, 652]
  expect singles(Query { reach: pipe(:hose, :three_quarters, :male) }) == [-651, -652]
}

test "lead reaches PEX by two pieces, and so no chain of three is listed" {
  expect singles(lead_to_pex).is_empty()
  expect chains(lead_to_pex) == [[711, -951]]
  expect chains(lead_to_pex.swapped()) == [[951, -711]]
}

test "three pieces are tried when the van has no two that will do" {
  van = van_of([711, 102, 202, 132, 941])

  // The hex coupling is shorter than the banded one, and the elbow comes last.
  expect chains(Query { ..lead_to_pex, is_van_only: true }, van: van)
    == [[711, -202, -941], [711, -102, -941], [711, -132, -941]]
}

test "three pieces are tried when no two have the shape" {
  expect chains(Query { ..lead_to_pex, shape: :union }) == [[711, -152, -941]]
}

test "a pair that chokes the flow doesn't hide three pieces that don't" {
  query = Query { wall: pipe(:hose, :three_quarters, :male), reach: pipe(:copper, :one, :male) }
  expect chains(query).has([652, -246, -367]) and chains(query).has([651, -366])
}

test "a pair that will corrode doesn't hide three pieces that won't" {
  query = Query {
    wall: pipe(:iron, :three_quarters, :male),
    reach: pipe(:copper, :half, :male),
    is_van_only: true,
  }

  // These four are all in the starter kit.
  expect chains(query, van: van_of([103, 123, 233, 363])) == [[-103, 233, -363], [123, -363]]
}

test "a pair that's not for a galvanized pipe doesn't hide three pieces that are" {
  query = Query {
    wall: pipe(:pex, :half, :female),
    reach: pipe(:iron, :half, :male),
    is_van_only: true,
  }

  expect chains(query, van: van_of([961, 382, 312, 402])) == [[961, 382], [961, 312, 402]]
}

test "a pair that turns a corner doesn't hide three pieces that run straight" {
  query = Query { ..lead_to_pex, reach: pipe(:copper, :half, :male), is_van_only: true }
  expect chains(query, van: van_of([711, 392, 202, 363])) == [[711, 202, -363], [711, -392]]
}

// What a van with one of each of these offers, from ½ in iron in the wall to a ½ in copper tube.
fn iron_to_copper(gender: Gender, carried: [Int]) -> List<List<Int>> {
  query = Query {
    wall: pipe(:iron, :half, gender),
    reach: pipe(:copper, :half, :male),
    is_van_only: true,
  }

  found = answers(query, fittings, van_of(carried))
  (found.singles + found.chains).map(chain => chain.pieces.map(piece => piece.fitting.number))
}

test "a piece that keeps copper off a galvanized piece is needed, but only between them" {
  expect iron_to_copper(:male, [102, 222, 363]) == [[102, 222, 363], [102, 363]]
}

test "a piece or a run that keeps copper off the pipe is needed" {
  expect iron_to_copper(:female, [222, 363]) == [[363], [222, 363]]
  expect iron_to_copper(:female, [202, 212, 363]) == [[363], [212, 202, 363]]
}

test "pieces that only trade one corrosion warning for the other are needless" {
  expect iron_to_copper(:female, [102, 112, 363]) == [[363]]
}

test "a piece is needless if there's no corrosion without it" {
  expect iron_to_copper(:male, [202, 222, 363]) == [[202, 363]]

  // Either extension would keep the copper off the pipe without the other.
  expect iron_to_copper(:female, [222, 222, 363]) == [[363], [222, 363]]
}

test "a pair that keeps copper off the pipe hides three pieces that are no better" {
  expect iron_to_copper(:female, [202, 212, 222, 363]) == [[363], [222, 363]]
}

test "leaving a size open lists the chains for every size" {
  // Two pieces reach this PEX from ½ in lead, but it takes three from ¾ in.
  query = Query { ..lead_to_pex, wall: Pipe { kind: :lead, gender: :male } }
  expect chains(query) == [[711, -951], [712, 243, -951], [712, 123, -941]]
}

test "a street elbow is a detour, unless an elbow was asked for" {
  query = Query { wall: pipe(:lead, :half, :male), reach: pipe(:iron, :half, :female) }
  expect not chains(query).has([711, 142])
  expect chains(Query { ..query, shape: :elbow }) == [[711, 142]]
}

test "pipes that already mate get no chains, unless a shape is wanted between them" {
  query = Query { wall: pipe(:iron, :half, :female), reach: pipe(:iron, :half, :male) }
  expect singles(query) == [-142, -222] and chains(query).is_empty()
  expect chains(Query { ..query, shape: :union }) == [[212, 152], [112, 152]]
}

test "a chain that needs a caution comes after those that don't, even if it's shorter" {
  query = Query {
    wall: pipe(:copper, :half, :male),
    reach: pipe(:iron, :half, :female),
    is_van_only: true,
  }

  expect chains(query, van: van_of([372, 402, 112])) == [[402, 112], [372, 112]]
}

test "any two ends in the book that don't mate can be joined in a straight line" {
  wall = all_ends[each(0..48)]
  for reach in all_ends {
    if wall.mates(reach) { continue }
    found = answers(between(wall, reach), fittings, Van())
    expect (found.singles + found.chains).any(chain => chain.elbows() == 0)
  }
}

test "narrowing to a material is like having a book of only that" (
  from: u8,
  to: u8,
  material: Material,
) {
  query = between(all_ends[from % 48], all_ends[to % 48])
  smaller = fittings.filter(fitting => fitting.pattern.material == material)
  expect answers(Query { ..query, material }, fittings, Van()) == answers(query, smaller, Van())
}

test "narrowing to a well-stocked van is like having a book of only that" (from: u8, to: u8) {
  query = between(all_ends[from % 48], all_ends[to % 48])
  smaller = fittings.filter(fitting => fitting.number % 3 != 0)
  numbers = smaller.map(fitting => fitting.number)
  narrowed = answers(Query { ..query, is_van_only: true }, fittings, van_of(numbers + numbers))
  expect narrowed == answers(query, smaller, Van())
}

test "a gap leaves the pieces and chains that fill it to within 1/8 in" {
  expect singles(Query { ..iron_to_iron, gap: 16 }) == [152]
  expect chains(Query { ..iron_to_iron, gap: 16 }) == [[-372, 382], [121, -241]]
  for gap in [Gap(14), Gap(18)] { expect singles(Query { ..iron_to_iron, gap }) == [152] }
  for gap in [Gap(13), Gap(19)] { expect singles(Query { ..iron_to_iron, gap }).is_empty() }
  expect chains(Query { ..iron_to_iron, gap: 14 }).is_empty()
}

test "a stub that's just the right length is listed once, as a bridge" {
  cup = pipe(:copper, :half, :female)
  found = answers(Query { wall: cup, reach: cup, gap: 10 }, fittings, Van())
  expect found.count() == 1 and found.bridges.map(bridge => bridge.cut) == [26]
}

test "a gap isn't used until both pipes are fully described" {
  vague = Query { ..iron_to_iron, reach: Pipe { kind: :iron, size: :half } }
  expect answers(Query { ..vague, gap: 224 }, fittings, Van()) == answers(vague, fittings, Van())
}
