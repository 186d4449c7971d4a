import ./ends { Nominal }
import ./samples { entry }

test "a size finds just the entries that have an end of that size, however it's typed" {
  (size, spellings) = each(
    (Nominal.three_eighths, ["⅜", "3/8", "3/8 in"]),
    (Nominal.half, ["½", "1/2", "½-in"]),
    (Nominal.three_quarters, ["¾", "3/4", "IN 3/4"]),
    (Nominal.one, ["1", "1 in", "1-in"]),
  )
  sized = fittings.filter(fitting => fitting.first.size == size or fitting.second.size == size)
  for typed in spellings { expect matching(typed) == sized }
}

test "male never finds an entry that's female at both ends" {
  expect matching("male")
    .all(fitting => fitting.first.gender == :male or fitting.second.gender == :male)
}

test "a search with no words finds every entry" {
  expect matching(each("", "  ", " - ")) == fittings
}

test "a line that's copied from the list finds its entry" {
  copied = "152 Ground-joint union\t½\u{a0}in iron female thread × ½ in iron female thread"
  expect matching(copied) == [entry(152)]
}
