import ./samples { chain_of, entry, numbers_of, pieces_of }

test "pieces make a chain only if they mate" {
  expect Chain.of(pieces_of([711, -951])) is not none
  expect Chain.of(pieces_of([711, -941])) is none  // Both are male.
  expect Chain.of(pieces_of([711, -952])) is none  // One is ½ in, and the other ¾ in.
  expect Chain.of(pieces_of([711, 601])) is none   // Both are ½ in, but one thread is British.
  expect Chain.of([]) is none
}

test "each joint's depth counts once in the length" {
  // The lead adapter is 18 + 6 + 9, the bell reducer 9 + 8 + 11, and the PEX adapter 11 + 5 + 13.
  chain = chain_of([711, -123, -943])
  expect chain.length() == 18 + 6 + 9 + 8 + 11 + 5 + 13
  expect chain.gap() == 6 + 9 + 8 + 11 + 5
  expect chain_of([711]).length() == 33 and chain_of([711]).gap() == 6
}

test "a reversed chain has the same pieces and lengths" {
  chain = chain_of([711, -123, -943]).reversed()
  expect numbers_of(chain) == [943, 123, -711]
  expect chain.length() == 70 and chain.gap() == 39
}

expect chain_of([711, 102, -711]).quantity_of(entry(711)) == 2
expect chain_of([123, -253]).is_choked()
expect not chain_of([123, 112]).is_choked() and not chain_of([-123, 253]).is_choked()
expect chain_of([372, 112]).has_copper_on_iron() and chain_of([112, -372]).has_copper_on_iron()
expect not chain_of([372, 212, 102]).has_copper_on_iron()
