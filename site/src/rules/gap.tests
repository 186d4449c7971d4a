test "a gap may be typed in any of its forms" {
  for typed in ["6 1/4", "6.25", "6 1/4 in", "6.25in", " 6  2/8  IN ", "25/4", "06.2500000000"] {
    expect read(typed) == 100
  }

  expect read("14") == 224 and read("14 3/8") == 230 and read("14.375") == 230
  expect read("3/8") == 6 and read(".375") == 6 and read("14.0") == 224
  expect read("1/16") == 1 and read("120") == 1920
}

test "anything else is refused" {
  for typed in [
    "0",
    "-3",
    "6.3",
    "1/3",
    "1/0",
    "120 1/16",
    "six",
    "",
    "in",
    ".",
    "6.",
    "+6",
    "0/0",
    "1/32",
    "6.06251",
    "6 -1/4",
    "6 1/-4",
    "6 9/8",
    "6 1",
    "6.5 1/4",
    "1/4 6",
    "6 1/4 1/4",
    "1/2/2",
    "6.2.5",
    "6,25",
    "1e1",
    "6 ft",
    "6 in in",
    "9223372036854775807",
    "99999999999999999999999",
    "576460752303423487 15/16",
    "1152921504606846977",
  ] {
    expect read(typed) is none
  }
}

test "every gap reads back as it's written, and as a decimal" {
  for gap in 1..=1920 {
    expect read(write(gap)) == gap
    expect read("{gap / 16}.{(gap % 16 * 625).zero_pad(4)} in") == gap
  }
}

test "a fraction is read just when it's a whole number of sixteenths in range" {
  for top in 0..=250 {
    for bottom in 0..=64 {
      exact = List.filled_by(1920, i => i + 1).first_where(gap => gap * bottom == top * 16)
      expect read("{top}/{bottom}") == if bottom == 0 { none } else { exact }
    }
  }
}

test "no text breaks the reader" (typed: Str, whole: Size, top: Size, bottom: Size) {
  for text in [typed, "{whole} {top}/{bottom}", "{whole}.{top}", "{whole}.{typed}"] {
    if read(text) is some(gap) { expect read(write(gap)) == gap }
  }
}
