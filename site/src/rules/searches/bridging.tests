import ../catalog { fittings }
import ../inches
import ../samples { iron_to_iron, pipe, van_of }

// Each bridge as it would be called out, such as "402 312 402, cut 12 in". Between like pipes it
// may be shown either way round, so there it's called from its lower number.
fn called_out(query: Query, van: Van = Van()) -> List<Text> {
  bridges(query, fittings, van).map(bridge => {
    var numbers = bridge.chain.pieces.map(piece => "{piece.fitting.number}")
    if query.wall == query.reach and numbers.reversed() < numbers { numbers.reverse() }
    "{numbers.join(" ")}, cut {inches.from_sixteenths(bridge.cut)}"
  })
}

test "each stub gets its best bridge, and one that chokes comes last" {
  expect called_out(Query { ..iron_to_iron, gap: 14 * 16 }) == [
    "402 312 402, cut 12 in",
    "951 911 951, cut 13 1/2 in",
    "841 801 791 801 841, cut 11 7/8 in",
    "881 851 891 851 881, cut 12 1/4 in",
    "241 371 311 371 241, cut 12 1/4 in",
  ]

  expect called_out(Query { ..iron_to_iron, gap: 120 * 16 })[0] == "402 312 402, cut 118 in"
}

test "a material is asked of the stub too, and no bridge has an elbow" {
  expect called_out(Query { ..iron_to_iron, gap: 14 * 16, material: :brass }).is_empty()
  expect called_out(Query { ..iron_to_iron, gap: 14 * 16, shape: :elbow }).is_empty()
}

test "a bridge takes more pieces to have the shape" {
  unions = called_out(Query { ..iron_to_iron, gap: 14 * 16, shape: :union })
  expect unions.size == 5 and unions[1] == "152 941 911 951, cut 11 7/8 in"
}

test "all that tie are listed, and one that fits either way round just once" {
  found = called_out(Query { ..iron_to_iron, gap: 14 * 16, material: :copper })
  expect found[0] == "372 312 372, cut 13 1/2 in"
  expect found[1..].sorted() == [
    "372 331 311 321 382, cut 11 7/8 in",
    "372 331 311 331 372, cut 11 7/8 in",
    "382 321 311 321 382, cut 11 7/8 in",
  ]
}

test "the van's best bridge gets better as it's stocked" {
  query = Query { ..iron_to_iron, gap: 14 * 16, is_van_only: true }
  expect called_out(query, van: van_of([312, 372, 402])) == ["372 312 402, cut 12 3/4 in"]
  expect called_out(query, van: van_of([312, 372, 402, 222]))
    == ["222 372 312 402, cut 11 15/16 in"]
  expect called_out(query, van: van_of([312, 372, 402, 222, 402])) == ["402 312 402, cut 12 in"]
  expect called_out(query, van: van_of([372, 402, 222, 402])).is_empty()
}

test "a short gap gets the best of those that fit it" {
  expect called_out(Query { ..iron_to_iron, gap: 33 }).is_empty()
  expect called_out(Query { ..iron_to_iron, gap: 34 }) == ["372 312 372, cut 1 5/8 in"]
}

test "a stub may go straight into a pipe" {
  query = Query {
    wall: pipe(:copper, :half, :male),
    reach: pipe(:copper, :half, :female),
    gap: 160,
  }

  found = called_out(query)
  expect found.size == 5
  expect found[0] == "302 312, cut 10 3/8 in" and found[4] == "321 311 331, cut 9 7/16 in"
  expect called_out(Query { ..query, wall: query.reach })[0] == "312, cut 11 in"
}

test "a stub may be of the larger pipe's size, whichever pipe that is" {
  query = Query {
    wall: pipe(:lead, :three_quarters, :male),
    reach: pipe(:pex, :half, :female),
    gap: 480,
  }

  expect called_out(query).size == 5
  expect called_out(query)[..3] == [
    "722 333 312 961, cut 28 5/16 in",
    "722 313 364 951, cut 28 5/16 in",
    "712 952 912 921, cut 28 1/2 in",
  ]

  expect called_out(query.swapped())[0] == "961 312 333 722, cut 28 5/16 in"
}

test "the least gap is that of the shortest bridge that's allowed" {
  query = Query { ..iron_to_iron, gap: 14 * 16, is_van_only: true }
  expect least_gaps(Query { ..iron_to_iron, gap: 14 * 16 }, fittings, Van())
    == LeastGaps { of_all: 34, without_corrosion: 46 }
  expect least_gaps(query, fittings, van_of([312, 372, 402]))
    == LeastGaps { of_all: 46, without_corrosion: none }
  expect least_gaps(query, fittings, van_of([372, 372, 402]))
    == LeastGaps { of_all: none, without_corrosion: none }
}
