import ./catalog { fittings }
import ./samples { iron_to_iron, pipe, van_of }

fn counts(facet: Facet, query: Query, van: Van = Van()) -> List<Int> {
  options(facet, query, fittings, van).map(option => option.count)
}

// Three entries go on this pipe: a coupling, and adapters to iron and to copper.
const from_lead = Query { wall: pipe(:lead, :half, :male) }

test "each option counts what it would leave" {
  expect counts(:shape, from_lead) == [3, 2, 1, 0, 0, 0, 0]
  expect counts(:material, from_lead) == [3, 3, 0, 0, 0, 0, 0]
  expect counts(:size(:wall), from_lead) == [6, 0, 3, 3, 0]
  expect counts(:gender(:reach), from_lead) == [3, 2, 1]
  expect counts(:stock, from_lead, van: van_of([711, 711, 102])) == [3, 1]
}

test "a facet's own choice doesn't narrow its other options" {
  query = Query { ..from_lead, shape: :coupling }
  expect counts(:shape, query) == [3, 2, 1, 0, 0, 0, 0]
  chosen = options(:shape, query, fittings, Van()).filter(option => option.is_chosen)
  expect chosen.map(option => option.choice) == [:shape(:coupling)]
}

test "a size is kept across kinds, unless the new kind isn't made in it" {
  expect choose(from_lead, :kind(:wall, :pex)).wall == pipe(:pex, :half, :male)
  expect choose(from_lead, :kind(:wall, :hose)).wall == Pipe { kind: :hose, gender: :male }
}

test "exactly one option of each facet is chosen" (facet: Facet, query: Query) {
  expect options(facet, query, [], Van()).count(option => option.is_chosen) == 1
}

test "bridges are counted, for each option that leaves both pipes fully described" {
  query = Query { ..iron_to_iron, gap: 224 }
  expect counts(:material, query)[..3] == [5, 0, 4]
  expect counts(:shape, query)[5..] == [0, 5]
  expect counts(:gender(:wall), query)[..2] == [counts(:gender(:wall), iron_to_iron)[0], 5]
}
