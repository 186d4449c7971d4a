import ./catalog { fittings }
import ./ends { End, all_ends }
import ./gap { Gap }
import ./patterns { Material }
import ./query { Pipe }
import ./samples { chains_for, iron_to_iron, pipe, singles_for, van_of }

fn between(wall: End, reach: End) -> Query { Query { wall: Pipe.of(wall), reach: Pipe.of(reach) } }

test "any two ends in the book that don't mate can be joined in a straight line" {
  wall = all_ends[each(0..48)]
  for reach in all_ends {
    if wall.mates(reach) { continue }
    found = answers(between(wall, reach), fittings, Van())
    expect (found.singles + found.chains).any(chain => chain.elbows() == 0)
  }
}

test "narrowing to a material is like having a book of only that" (
  from: u8,
  to: u8,
  material: Material,
) {
  query = between(all_ends[from % 48], all_ends[to % 48])
  smaller = fittings.filter(fitting => fitting.pattern.material == material)
  expect answers(Query { ..query, material }, fittings, Van()) == answers(query, smaller, Van())
}

test "narrowing to a well-stocked van is like having a book of only that" (from: u8, to: u8) {
  query = between(all_ends[from % 48], all_ends[to % 48])
  smaller = fittings.filter(fitting => fitting.number % 3 != 0)
  numbers = smaller.map(fitting => fitting.number)
  narrowed = answers(Query { ..query, is_van_only: true }, fittings, van_of(numbers + numbers))
  expect narrowed == answers(query, smaller, Van())
}

test "a gap leaves the pieces and chains that fill it to within 1/8 in" {
  expect singles_for(Query { ..iron_to_iron, gap: 16 }) == [152]
  expect chains_for(Query { ..iron_to_iron, gap: 16 }) == [[-372, 382], [121, -241]]
  for gap in [Gap(14), Gap(18)] { expect singles_for(Query { ..iron_to_iron, gap }) == [152] }
  for gap in [Gap(13), Gap(19)] { expect singles_for(Query { ..iron_to_iron, gap }).is_empty() }
  expect chains_for(Query { ..iron_to_iron, gap: 14 }).is_empty()
}

test "a stub that's just the right length is listed once, as a bridge" {
  cup = pipe(:copper, :half, :female)
  found = answers(Query { wall: cup, reach: cup, gap: 10 }, fittings, Van())
  expect found.count() == 1 and found.bridges.map(bridge => bridge.cut) == [26]
}

test "a gap isn't used until both pipes are fully described" {
  vague = Query { ..iron_to_iron, reach: Pipe { kind: :iron, size: :half } }
  expect answers(Query { ..vague, gap: 224 }, fittings, Van()) == answers(vague, fittings, Van())
}
