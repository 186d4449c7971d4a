import ./ends { all_ends }

// Saved vans and bookmarks name entries by these numbers. Add a line for each new entry, but never
// change or remove one, since somebody's van would then hold the wrong fitting or lose it.
const issued_numbers: Str = embed "issued_numbers.txt"

fn issued_line(fitting: Fitting) -> Text {
  ends =
    [fitting.first, fitting.second].map(end => "{end.kind.name} {end.size.name} {end.gender.name}")
  "{fitting.number} {fitting.pattern.material.name} {fitting.pattern.shape.name}: {ends.join(" to ")}"
}

test "every number that has been issued still finds the same fitting" {
  for line in issued_numbers.lines() {
    number = line.cut(' ').0.to_int() else panic("a line starts with its number")
    expect find(number).map(issued_line) == line
  }
}

test "every entry's number is on record" {
  issued = issued_numbers.lines()
  for fitting in fittings { expect issued.has(issued_line(fitting)) }
}

test "entries are in the order of their numbers, and no two share one" {
  for i in 1..fittings.size { expect fittings[i - 1].number < fittings[i].number }
}

test "every end that's made is on some fitting" {
  for end in all_ends { expect fittings.any(fitting => fitting.has_end(end)) }
}

test "an entry has its pattern's ends and length" {
  bushing = find(233) else panic("it's in the book")
  expect bushing.first.label() == "¾ in iron male thread"
  expect bushing.second.label() == "½ in iron female thread"

  // Its threads are 11 and 9 sixteenths deep, with 1 between them and 2 for the step in size.
  expect bushing.length() == 23
}

test "an elbow's two legs are whole sixteenths" {
  for fitting in fittings {
    expect fitting.body > 0
    if fitting.pattern.shape == :elbow { expect fitting.body % 2 == 0 }
  }
}

expect find(100) is none
