// A plain model of the van's search, written from README.md, and searches to try it on. It calls
// none of the search's helpers, and mustn't, or one slip could change both.
import random
import ./catalog { fittings }
import ./fitting { Fitting }
import ./lookup

const typed_fractions = [("⅜", "3/8"), ("½", "1/2"), ("¾", "3/4")]

// An entry as one line, with a space before and after each word.
fn line_for(fitting: Fitting) -> Text {
  (pattern, first, second) = (fitting.pattern, fitting.first.label(), fitting.second.label())
  plain(" {fitting.number} {pattern.label} {first} × {second} {pattern.material.label} ")
}

fn plain(text: Str) -> Text {
  var written = text.lower_ascii().replace("-", " ")
  for (printed, typed) in typed_fractions { written = written.replace(printed, typed) }
  written
}

// The numbers of the entries that a search should find.
pub fn right_entries(typed: Str) -> List<Int> {
  var left = fittings
  for word in plain(typed).split(' ') {
    left.retain(fitting => if word == "1" {
      fitting.first.size == :one or fitting.second.size == :one
    } else {
      line_for(fitting).contains(" {word}")
    })
  }

  left.map(fitting => fitting.number)
}

// Random text would find nothing, so this takes a few words of one entry. Some are cut short, some
// lose their beginning, and now and then one comes from another entry.
pub fn drawn_search(edit dice: random.Rng) -> Text {
  meant = dice.below(fittings.size)
  var typed = ""
  for _ in 0..=dice.below(3) {
    line = line_for(fittings[if dice.below(8) == 0 { dice.below(fittings.size) } else { meant }])
    words = line.words().list().filter(word => word != "×")
    word = words[dice.below(words.size)]
    from = if dice.below(6) == 0 { dice.below(word.size) } else { 0 }
    to = if dice.below(2) == 0 { from + 1 + dice.below(word.size - from) } else { word.size }
    part = word[from..to]
    typed.add(if dice.below(3) == 0 { part.upper_ascii() } else { part })
    typed.add([" ", " ", "-", "  ", " - "][dice.below(5)])
  }

  if dice.below(2) == 0 {
    for (printed, spelled) in typed_fractions { typed = typed.replace(spelled, printed) }
  }

  if dice.below(2) == 0 { typed.trim() } else { typed }
}

fn found(typed: Str) -> List<Int> { lookup.matching(typed).map(fitting => fitting.number) }

test "every part of every word in the book finds the model's entries" {
  set_time_limit(120s)
  var parts = Set<Text>()
  for word in fittings.map(line_for).join("").words() {
    if word == "×" { continue }
    for to in 1..=word.size {
      for from in 0..to { parts.add(word[from..to]) }
    }
  }

  for part in parts { expect (part, found(part)) == (part, right_entries(part)) }
}

test "a search of several words finds the model's entries" (seed: u64) {
  var dice = random.new(seed)
  typed = drawn_search(edit dice)
  expect found(typed) == right_entries(typed)
}
