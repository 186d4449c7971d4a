import ./catalog { fittings }
import ./samples { entry }

fn mistakes(fitting: Fitting, end: End) -> List<(Text, Likeness)> {
  look_alikes(fitting, end, fittings).map(alike => (alike.piece.inlet().label(), alike.likeness))
}

test "a ¾ in iron thread is mistaken for British and hose threads first" {
  expect mistakes(entry(113), entry(113).first) == [
    ("¾ in British female thread", :same_girth),
    ("¾ in hose swivel", :same_girth),
    ("½ in iron female thread", :next_size),
  ]
}

test "a shared name alone makes a look-alike" {
  expect mistakes(entry(112), entry(112).first).has(("½ in compression nut", :same_name))
}

test "a fitting whose other end mates is passed over" {
  // Both hose swivels have the deceiving end, but their iron threads would go on entry 253.
  numbers =
    look_alikes(entry(253), entry(253).first, fittings).map(alike => alike.piece.fitting.number)
  expect not numbers.has(651) and not numbers.has(652)
  expect look_alikes(entry(113), entry(113).first, fittings)[1].piece.fitting.number == 651
}

test "every entry has a look-alike" {
  bare_ends = fittings.flat_map(fitting => {
    ends = [fitting.first, fitting.second].filter(end => mistakes(fitting, end).is_empty())
    ends.map(end => "{fitting.number}, {end.size.label}")
  })

  // These three are on reducers, and their only near miss goes on the reducer's other end.
  expect bare_ends == ["126, 1 in", "256, 1 in", "321, ⅜ in"]
}

test "each look-alike in the book resembles the right part in the way that it's said to" {
  for fitting in fittings {
    for end in [fitting.first, fitting.second] {
      alikes = look_alikes(fitting, end, fittings)
      expect alikes.size <= 3
        and Set.of(alikes.map(alike => alike.piece.inlet())).size == alikes.size

      // The most deceiving come first.
      ranks = alikes.map(
        alike => (
          Int(alike.likeness),
          (alike.piece.inlet().gauge().diameter - end.gauge().diameter).abs(),
        )
      )
      expect ranks == ranks.sorted()
      for alike in alikes {
        other = alike.piece.inlet()
        expect other.gender != end.gender and other.kind.is_threaded == end.kind.is_threaded
        is_as_wide = (other.gauge().diameter - end.gauge().diameter).abs() <= 63
        expect match alike.likeness {
          :same_girth => other.kind != end.kind and is_as_wide
          :same_name => other.kind != end.kind and other.size == end.size and not is_as_wide
          :next_size =>
            other.kind == end.kind and (other.size.eighths - end.size.eighths).abs() is 1 | 2
        }
      }
    }
  }
}
