// Finds entries by the words that the plumber types.
import unicode
import ./catalog { fittings }
import ./fitting { Fitting }
import ./inches

// Each entry's words, in the book's order. Splitting them afresh would slow every keystroke.
const entry_words: List<List<Text>> = fittings.map(words_of)

// The entries in which each typed word begins some word of the number, name, ends or material.
pub fn matching(typed: Str) -> List<Fitting> {
  wanted = words_in(typed)
  var found = List<Fitting>()
  for at, words in entry_words {
    if wanted.all(start => words.any(word => begins(start, word))) { found.push(fittings[at]) }
  }

  found
}

// A 1 by itself is the size, and not the start of 101 or 1/2.
fn begins(start: Str, word: Str) -> Bool {
  if start == "1" { word == "1" } else { word.starts_with(start) }
}

// A keyboard has no ½, so each size is here as "1/2" too.
fn words_of(fitting: Fitting) -> List<Text> {
  (pattern, ends) = (fitting.pattern, [fitting.first, fitting.second])
  printed = ends.map(end => end.label()).join(" × ")
  sizes = ends.map(end => inches.from_sixteenths(2 * end.size.eighths)).join(" ")
  words_in("{fitting.number} {pattern.label} {printed} {sizes} {pattern.material.label}")
}

fn words_in(text: Str) -> List<Text> {
  spaced = text.lower_ascii().replace("-", " ")
  unicode.words(spaced).map(word => Text(word))
}
