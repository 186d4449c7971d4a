import ./samples { chain_of, lead_to_pex, pipe, van_of }

test "a chain has to go on both pipes, the right way round" {
  chain = chain_of([711, -951])
  expect lead_to_pex.accepts(chain, Van())
  expect not lead_to_pex.swapped().accepts(chain, Van())
  expect not Query { ..lead_to_pex, reach: pipe(:pex, :half, :male) }.accepts(chain, Van())
  expect not Query { ..lead_to_pex, reach: pipe(:cpvc, :half, :female) }.accepts(chain, Van())
  expect Query { wall: Pipe { size: :half }, reach: Pipe { kind: :pex } }.accepts(chain, Van())
}

test "a material is asked of every piece, and a shape of one" {
  mixed = chain_of([711, 132, -941])
  expect not Query { material: :brass }.accepts(mixed, Van())
  expect Query { material: :brass }.accepts(chain_of([711, -951]), Van())
  expect Query { shape: :elbow }.accepts(mixed, Van())
  expect not Query { shape: :union }.accepts(mixed, Van())
}

test "the van counts only when it's asked for" {
  chain = chain_of([711, -951])
  expect not Query { is_van_only: true }.accepts(chain, van_of([711]))
  expect Query { is_van_only: true }.accepts(chain, van_of([711, 951]))
}

expect Query { ..lead_to_pex, wall: Pipe { kind: :lead } }.wants_chains()
expect not Query { ..lead_to_pex, wall: Pipe { size: :half } }.wants_chains()
expect not Query { wall: Pipe { kind: :lead }, reach: Pipe { kind: :pex } }.wants_chains()

expect Query { ..lead_to_pex, gap: 224 }.swapped().gap_to_fill() == 224

expect Query { ..lead_to_pex, gap: 224, reach: Pipe { kind: :pex, size: :half } }.gap_to_fill()
  is none
