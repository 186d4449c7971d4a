import ../catalog { fittings }
import ../samples { chains_for, pipe, singles_for }

test "with nothing asked, each entry is listed once, as it's printed" {
  expect singles_for(Query {}) == fittings.map(fitting => fitting.number)
  expect chains_for(Query {}).is_empty()
}

test "a pipe finds a fitting by either of its ends, and turns it to suit" {
  expect singles_for(Query { wall: pipe(:hose, :three_quarters, :male) }) == [651, 652]
  expect singles_for(Query { reach: pipe(:hose, :three_quarters, :male) }) == [-651, -652]
}
