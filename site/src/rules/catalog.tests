import ./ends { all_ends }

test "entries are in the order of their numbers, and no two share one" {
  for i in 1..fittings.size { expect fittings[i - 1].number < fittings[i].number }
}

test "every end that's made is on some fitting" {
  for end in all_ends { expect fittings.any(fitting => fitting.has_end(end)) }
}

test "an entry has its pattern's ends and length" {
  bushing = find(233) else panic("it's in the book")
  expect bushing.first.label() == "¾ in iron male thread"
  expect bushing.second.label() == "½ in iron female thread"

  // Its threads are 11 and 9 sixteenths deep, with 1 between them and 2 for the step in size.
  expect bushing.length() == 23
}

test "an elbow's two legs are whole sixteenths" {
  for fitting in fittings {
    expect fitting.body > 0
    if fitting.pattern.shape == :elbow { expect fitting.body % 2 == 0 }
  }
}

expect find(100) is none
