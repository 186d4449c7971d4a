const iron_male = End { kind: :iron, size: :half, gender: :male }

test "an end mates only with the other gender of its own kind and size" {
  expect iron_male.mates(End { kind: :iron, size: :half, gender: :female })
  expect not iron_male.mates(iron_male)
  expect not iron_male.mates(End { kind: :british, size: :half, gender: :female })
  expect not iron_male.mates(End { kind: :iron, size: :one, gender: :female })
}

test "ends that measure the same still don't mate across kinds" {
  tube = End { kind: :copper, size: :half, gender: :male }
  socket = End { kind: :cpvc, size: :half, gender: :female }
  expect tube.gauge() == socket.gauge() and not tube.mates(socket)
}

// The depths are made up, but every length in the book rests on them. These run from small to
// large.
table printed_depths(kind: Kind) -> List<Int> {
  :iron        => [8, 9, 11, 13]
  :british     => [9, 11]
  :compression => [7, 8]
  :flare       => [10, 11]
  :hose        => [10]
  :copper      => [6, 8, 12, 16]
  :lead        => [18, 20]
  :pvc         => [11, 13, 15]
  :cpvc        => [8, 12]
  :pex         => [11, 13]
}

test "both halves of each joint are as deep as the book has printed" (kind: Kind, gender: Gender) {
  expect kind.sizes().map(size => End { kind, size, gender }.depth()) == printed_depths(kind)
}

expect Kind.hose.sizes() == [:three_quarters]
expect all_ends.size == 48
expect iron_male.partner().label() == "½ in iron female thread"
