const iron_male = End { kind: :iron, size: :half, gender: :male }

test "an end mates only with the other gender of its own kind and size" {
  expect iron_male.mates(End { kind: :iron, size: :half, gender: :female })
  expect not iron_male.mates(iron_male)
  expect not iron_male.mates(End { kind: :british, size: :half, gender: :female })
  expect not iron_male.mates(End { kind: :iron, size: :one, gender: :female })
}

test "ends that measure the same still don't mate across kinds" {
  tube = End { kind: :copper, size: :half, gender: :male }
  socket = End { kind: :cpvc, size: :half, gender: :female }
  expect tube.gauge() == socket.gauge() and not tube.mates(socket)
}

expect Kind.hose.sizes() == [:three_quarters]
expect all_ends.size == 48
expect iron_male.partner().label() == "½ in iron female thread"
