import ../catalog { fittings }
import ../ends { Gender }
import ../query { Pipe }
import ../samples { chains_for, lead_to_pex, pipe, singles_for, van_of }
import ../search { answers }

// What a van with one of each of these offers, from ½ in iron in the wall to a ½ in copper tube.
fn iron_to_copper(gender: Gender, carried: [Int]) -> List<List<Int>> {
  query = Query {
    wall: pipe(:iron, :half, gender),
    reach: pipe(:copper, :half, :male),
    is_van_only: true,
  }

  found = answers(query, fittings, van_of(carried))
  (found.singles + found.chains).map(chain => chain.pieces.map(piece => piece.fitting.number))
}

test "lead reaches PEX by two pieces, and so no chain of three is listed" {
  expect singles_for(lead_to_pex).is_empty()
  expect chains_for(lead_to_pex) == [[711, -951]]
  expect chains_for(lead_to_pex.swapped()) == [[951, -711]]
}

test "three pieces are tried when the van has no two that will do" {
  van = van_of([711, 102, 202, 132, 941])

  // The hex coupling is shorter than the banded one, and the elbow comes last.
  expect chains_for(Query { ..lead_to_pex, is_van_only: true }, van: van)
    == [[711, -202, -941], [711, -102, -941], [711, -132, -941]]
}

test "three pieces are tried when no two have the shape" {
  expect chains_for(Query { ..lead_to_pex, shape: :union }) == [[711, -152, -941]]
}

test "leaving a size open lists the chains for every size" {
  // Two pieces reach this PEX from ½ in lead, but it takes three from ¾ in.
  query = Query { ..lead_to_pex, wall: Pipe { kind: :lead, gender: :male } }
  expect chains_for(query) == [[711, -951], [712, 243, -951], [712, 123, -941]]
}

test "a pair that chokes the flow doesn't hide three pieces that don't" {
  query = Query { wall: pipe(:hose, :three_quarters, :male), reach: pipe(:copper, :one, :male) }
  expect chains_for(query).has([652, -246, -367]) and chains_for(query).has([651, -366])
}

test "a pair that will corrode doesn't hide three pieces that won't" {
  query = Query {
    wall: pipe(:iron, :three_quarters, :male),
    reach: pipe(:copper, :half, :male),
    is_van_only: true,
  }

  // These four are all in the starter kit.
  expect chains_for(query, van: van_of([103, 123, 233, 363])) == [[-103, 233, -363], [123, -363]]
}

test "a pair that's not for a galvanized pipe doesn't hide three pieces that are" {
  query = Query {
    wall: pipe(:pex, :half, :female),
    reach: pipe(:iron, :half, :male),
    is_van_only: true,
  }

  expect chains_for(query, van: van_of([961, 382, 312, 402])) == [[961, 382], [961, 312, 402]]
}

test "a pair that turns a corner doesn't hide three pieces that run straight" {
  query = Query { ..lead_to_pex, reach: pipe(:copper, :half, :male), is_van_only: true }
  expect chains_for(query, van: van_of([711, 392, 202, 363])) == [[711, 202, -363], [711, -392]]
}

test "a pair that keeps copper off the pipe hides three pieces that are no better" {
  expect iron_to_copper(:female, [202, 212, 222, 363]) == [[363], [222, 363]]
}

test "a piece that keeps copper off a galvanized piece is needed, but only between them" {
  expect iron_to_copper(:male, [102, 222, 363]) == [[102, 222, 363], [102, 363]]
}

test "a piece or a run that keeps copper off the pipe is needed" {
  expect iron_to_copper(:female, [222, 363]) == [[363], [222, 363]]
  expect iron_to_copper(:female, [202, 212, 363]) == [[363], [212, 202, 363]]
}

test "pieces that only trade one corrosion warning for the other are needless" {
  expect iron_to_copper(:female, [102, 112, 363]) == [[363]]
}

test "a piece is needless if there's no corrosion without it" {
  expect iron_to_copper(:male, [202, 222, 363]) == [[202, 363]]

  // Either extension would keep the copper off the pipe without the other.
  expect iron_to_copper(:female, [222, 222, 363]) == [[363], [222, 363]]
}

test "a street elbow is a detour, unless an elbow was asked for" {
  query = Query { wall: pipe(:lead, :half, :male), reach: pipe(:iron, :half, :female) }
  expect not chains_for(query).has([711, 142])
  expect chains_for(Query { ..query, shape: :elbow }) == [[711, 142]]
}

test "pipes that already mate get no chains, unless a shape is wanted between them" {
  query = Query { wall: pipe(:iron, :half, :female), reach: pipe(:iron, :half, :male) }
  expect singles_for(query) == [-142, -222] and chains_for(query).is_empty()
  expect chains_for(Query { ..query, shape: :union }) == [[212, 152], [112, 152]]
}

test "a chain that needs a caution comes after those that don't, even if it's shorter" {
  query = Query {
    wall: pipe(:copper, :half, :male),
    reach: pipe(:iron, :half, :female),
    is_van_only: true,
  }

  expect chains_for(query, van: van_of([372, 402, 112])) == [[402, 112], [372, 112]]
}
