// Lengths are kept as whole sixteenths of an inch, so that sums are exact.

// Writes a length as it's read off a tape, such as "2 3/8 in".
pub fn from_sixteenths(length: Int) -> Text {
  whole = length / 16
  var top = length % 16, bottom = 16
  if top == 0 { return "{whole} in" }
  while top % 2 == 0 { (top, bottom) = (top / 2, bottom / 2) }

  if whole == 0 { "{top}/{bottom} in" } else { "{whole} {top}/{bottom} in" }
}

// Writes a diameter as it's read off calipers, such as "0.840 in".
pub fn from_thousandths(diameter: Int) -> Text {
  "{diameter / 1000}.{(diameter % 1000).zero_pad(3)} in"
}

expect [0, 1, 8, 16, 38, 45].map(from_sixteenths)
  == ["0 in", "1/16 in", "1/2 in", "1 in", "2 3/8 in", "2 13/16 in"]

expect [840, 1050].map(from_thousandths) == ["0.840 in", "1.050 in"]
