import ../rules/catalog { fittings }
import ../rules/ends { all_ends }
import ../rules/inches
import ../rules/query { Pipe, Query }
import ../rules/samples { chain_of }
import ../rules/search { answers }
import ../rules/van { Van }

// The least and the greatest of a path's x coordinates (axis 0) or its y coordinates (axis 1).
fn extent(outline: Str, axis: Int) -> (F64, F64) {
  var least = 999.0, most = -999.0
  for point in outline[1..outline.size - 1].split('L') {
    value = point.split(' ').list()[axis].to_float() else panic("a path is made of numbers")
    (least, most) = (min(least, value), max(most, value))
  }

  (least, most)
}

test "each piece is drawn seated in the one before, and the pipes in the two ends" {
  figure = of_chain(chain_of([711, -123, -943]))

  // The four joints are 18, 9, 11 and 13 sixteenths deep.
  expect figure.parts.map(part => extent(part.cutaway.wall, 0))
    == [(-14.0, 18.0), (0.0, 33.0), (24.0, 52.0), (41.0, 70.0), (57.0, 84.0)]
  expect figure.parts.map(part => part.material) == [none, :brass, :galvanized, :brass, none]
  expect figure.dimensions.map(dimension => dimension.label) == ["4 3/8 in"]
  expect figure.balloons.map(balloon => balloon.x) == [21.0, 37.0, 54.5]
}

test "a male end is hidden inside its female, whichever way its piece is turned" {
  // Entry 711 has an 18-deep clamp, a 6-long body and a 9-deep male thread.
  expect extent(of_chain(chain_of([711])).parts[1].cutaway.skin, 0) == (0.0, 24.0)
  expect extent(of_chain(chain_of([-711])).parts[1].cutaway.skin, 0) == (9.0, 33.0)
}

test "the pieces after an elbow hang down from its corner" {
  figure = of_chain(chain_of([711, 132, -941]))

  // The legs are 18 + 6 + 9 + 12, and 12 + 9 + 5 + 11.
  expect figure.dimensions.map(dimension => dimension.label) == ["2 13/16 in", "2 5/16 in"]
  expect extent(figure.parts[3].cutaway.wall, 1) == (12.0, 37.0)
}

fn tape(length: F64) -> Text {
  inches.from_sixteenths(length.round().to_int() else panic("a drawing is of a finite size"))
}

test "every answer between two ends is drawn as long as its dimensions say" {
  set_time_limit(120s)
  wall = Pipe.of(all_ends[each(0..48)])
  for end in all_ends {
    found = answers(Query { wall, reach: Pipe.of(end) }, fittings, Van())
    for chain in found.singles + found.chains {
      figure = of_chain(chain)
      expect figure.parts.size == chain.pieces.size + 2
      (first, last) = (figure.parts[1].cutaway.wall, figure.parts[chain.pieces.size].cutaway.wall)
      (length, drop) = (F64(chain.length()), extent(last, 1).1)
      labels = figure.dimensions.map(dimension => dimension.label)
      expect extent(first, 0).0 == 0.0
      if chain.elbows() == 0 {
        expect extent(last, 0).1 == length and labels == [tape(length)]
      } else {
        expect labels == [tape(length - drop), tape(drop)]
      }
    }
  }
}

fn bridge_of(numbers: [Int], gap: Int) -> Bridge {
  Bridge.of(chain_of(numbers), 1, gap) else panic("that bridge fits")
}

test "a long tube is drawn broken, and its dimensions are true" {
  (gap, cut, overall) = each((224, "cut 12 in", "15 1/8 in"), (1920, "cut 118 in", "121 1/8 in"))
  figure = of_bridge(bridge_of([-402, 312, 402], gap))

  // Each union is 9 + 16 + 8 sixteenths long, and 20 of the tube show between them.
  expect figure.parts[1..4].map(part => extent(part.cutaway.wall, 0))
    == [(0.0, 33.0), (25.0, 61.0), (53.0, 86.0)]
  expect figure.dimensions.map(dimension => dimension.label) == [cut, overall]
  expect figure.dimensions.map(dimension => arrow_tips(dimension.lines))
    == [(25.0, 61.0), (0.0, 86.0)]
  (from, to) = extent(figure.tube_break?.blank else panic("there's a break"), 0)
  expect 33.0 < from < to < 53.0
}

// A dimension's first stroke runs from one arrow's tip to the other's.
fn arrow_tips(lines: Str) -> (F64, F64) { extent("M{lines.split('M').list()[1]}Z", 0) }

test "a short tube is drawn whole, as long as it's cut" {
  for gap in 58..=68 {
    bridge = bridge_of([-402, 312, 402], gap)
    figure = of_bridge(bridge)
    expect figure.tube_break is none
    expect extent(figure.parts[2].cutaway.wall, 0) == (25.0, F64(25 + bridge.cut))
  }

  expect of_bridge(bridge_of([-402, 312, 402], 69)).tube_break is not none
}

test "every bridge between two ends is drawn in order, with true dimensions" {
  set_time_limit(120s)
  wall = Pipe.of(all_ends[each(0..48)])
  for end in all_ends {
    for bridge in answers(Query { wall, reach: Pipe.of(end), gap: 1920 }, fittings, Van()).bridges {
      figure = of_bridge(bridge)
      spans = figure.parts.map(part => extent(part.cutaway.wall, 0))
      overall = 1920 + bridge.chain.inlet().depth() + bridge.chain.outlet().depth()
      expect spans.size == bridge.chain.pieces.size + 2 and spans == spans.sorted_by(span => span.0)
      expect figure.dimensions.map(dimension => (dimension.label, arrow_tips(dimension.lines))) == [
        ("cut {tape(F64(bridge.cut))}", spans[bridge.stub_at + 1]),
        (tape(F64(overall)), (0.0, spans[spans.size - 2].1)),
      ]

      expect figure.frame.width < 200.0
    }
  }
}

test "a cut PVC tube is as narrow as the pipe, so that it stands out from its sockets" {
  wall = of_bridge(bridge_of([801, 791, 801], 224)).parts[2].cutaway.wall
  expect extent(wall, 1).0 == -6.72
}
