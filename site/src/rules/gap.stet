// The gap is the straight distance between the two pipes' ends.
import ./inches

pub const longest = 120 * 16

// In sixteenths of an inch, from 1/16 to 120 in.
pub type Gap = Int where 1 <= it <= longest

// Reads a gap as it's typed in inches: 14, 14 3/8, 3/8 or 14.375, with or without "in". Nothing is
// rounded, so this is none unless it's a whole number of sixteenths.
pub fn read(typed: Str) -> Gap? {
  lower = typed.lower_ascii()
  sixteenths = try match lower.trim().trim_suffix("in").words().list() {
    [word] => if word.has('/') { read_fraction(word) } else { read_decimal(word) }
    [whole, fraction] => read_mixed(whole, fraction)
    else => none
  }

  Gap.of(sixteenths)
}

// Such as "14 3/8".
pub fn write(gap: Gap) -> Text { inches.from_sixteenths(gap).trim_suffix(" in") }

fn read_whole(digits: Str) -> Int? { (try digits.parse_digits(10)).checked_mul(16) }

fn read_fraction(word: Str) -> Int? {
  (top, some(bottom)) = word.cut('/') else return none
  divide(try read_whole(top), try bottom.parse_digits(10))
}

fn read_decimal(word: Str) -> Int? {
  (whole, some(decimals)) = word.cut('.') else return read_whole(word)
  if decimals.is_empty() { return none }

  // No sixteenth needs more than four places.
  places = decimals.trim_end_chars(ascii_set("0")).pad_end(4, fill: '0')
  if places.size > 4 { return none }
  divide(try read_whole(whole + places), 10_000)
}

// The likes of "14 9/8" can only be a slip of the finger.
fn read_mixed(whole: Str, fraction: Str) -> Int? {
  part = try read_fraction(fraction)
  if part < 16 { (try read_whole(whole)).checked_add(part) } else { none }
}

fn divide(top: Int, bottom: Int) -> Int? {
  if bottom > 0 and top % bottom == 0 { top / bottom } else { none }
}
