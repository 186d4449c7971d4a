import ./samples { chain_of, entry, van_of }

test "a chain that uses an entry twice needs two of it" {
  chain = chain_of([711, 102, -711])
  expect not van_of([711, 102]).can_build(chain)
  expect van_of([711, 102, 711]).can_build(chain)
}

test "unloading stops at none" {
  var van = van_of([102, 102])
  van.unload(entry(102))
  expect van.quantity_of(entry(102)) == 1
  van.unload(entry(102))
  van.unload(entry(102))
  expect van == Van()
}
