import ./catalog { fittings }
import ./samples { chain_of, numbers_of }

test "the stubs are the eleven that can be cut, and each has like ends" {
  stubs = fittings.filter(fitting => fitting.is_stub())
  expect stubs.map(stub => stub.number) == [311, 312, 313, 314, 791, 792, 793, 891, 892, 911, 912]
  expect stubs.all(stub => stub.first == stub.second)
}

test "the cut is the whole tube, with what goes into its joints" {
  // Each union takes up 16 sixteenths of the gap, and 9 more go on its pipe.
  bridge = Bridge.of(chain_of([-402, 312, 402]), 1, 224) else panic("that fits")
  expect bridge.cut == 224 - 2 * 16 and bridge.length() == 224 + 2 * 9

  // A tube by itself goes 8 sixteenths into each cup.
  expect Bridge.of(chain_of([312]), 0, 224)?.cut == 224 + 2 * 8
}

test "a stub is never cut shorter than its entry" {
  expect Bridge.of(chain_of([-372, 312, 372]), 1, 34)?.cut == 26
  expect Bridge.of(chain_of([-372, 312, 372]), 1, 33) is none
}

test "a reversed bridge has the same stub and the same cut" {
  bridge = Bridge.of(chain_of([302, 312]), 1, 160)?.reversed() else panic("that fits")
  expect numbers_of(bridge.chain) == [-312, -302]
  expect bridge.stub().number == 312 and bridge.cut == 166 and bridge.length() == 176
}
