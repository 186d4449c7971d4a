// What the plain models of the searches share: rows of fittings, and what can be said of one. It
// calls none of the searches' helpers, and mustn't, or one slip could change both.
import ./chain { Chain }
import ./ends { End }
import ./fitting { Fitting }
import ./query { Query }
import ./van { Van }

// A fitting as it's laid, with its `near` end toward the wall.
pub data Laid { fitting: Fitting, near: End, far: End }

// How many of each entry the van holds, by number.
pub type Carried = Map<Int, Int>

pub fn go_together(a: End, b: End) -> Bool {
  (a.kind, a.size) == (b.kind, b.size) and a.gender != b.gender
}

pub fn laid_on(open: End, book: [Fitting]) -> List<Laid> {
  book.filter_map(fitting => {
    (first, second) = (fitting.first, fitting.second)
    if go_together(open, first) { return Laid { fitting, near: first, far: second } }
    if go_together(open, second) { return Laid { fitting, near: second, far: first } }
    none
  })
}

// Every row of up to `most` fittings that goes on the open end.
pub fn rows_from(open: End, most: Int, book: [Fitting]) -> List<List<Laid>> {
  var rows = List<List<Laid>>()
  if most == 0 { return rows }
  for laid in laid_on(open, book) {
    rows.push([laid])
    for rest in rows_from(laid.far, most - 1, book) { rows.push([laid] + rest) }
  }

  rows
}

// Those of the rows that go on the far pipe.
pub fn rows_to(reach: End, rows: [List<Laid>]) -> List<List<Laid>> {
  rows.filter(row => go_together(outer_ends(row).1, reach))
}

pub fn outer_ends(row: [Laid]) -> (End, End) { (row[0].near, row[row.size - 1].far) }

pub fn is_allowed(row: [Laid], query: Query, carried: Carried) -> Bool {
  for laid in row {
    if query.material is some(material) and laid.fitting.pattern.material != material {
      return false
    }

    needed = row.count(other => other.fitting.number == laid.fitting.number)
    if query.is_van_only and needed > (carried.get(laid.fitting.number) else 0) { return false }
  }

  shape = query.shape else return true
  row.any(laid => laid.fitting.pattern.shape == shape)
}

pub const stub_numbers = [311, 312, 313, 314, 791, 792, 793, 891, 892, 911, 912]

pub fn is_stub(laid: Laid) -> Bool { stub_numbers.has(laid.fitting.number) }

// How much of the row lies between the two pipes' ends.
pub fn span(row: [Laid]) -> Int {
  row.sum(laid => laid.fitting.body) + row[1..].sum(laid => laid.near.depth())
}

pub type Fault = choke | corrosion | not_for_galvanized | bend

pub fn faults(row: [Laid]) -> List<Fault> {
  var found = List<Fault>()
  if chokes(row) { found.push(:choke) }
  if corrodes(row) { found.push(:corrosion) }
  if is_not_for_galvanized(row) { found.push(:not_for_galvanized) }
  if bends(row) > 0 { found.push(:bend) }
  found
}

pub fn corrosion_warnings(row: [Laid]) -> Int {
  if row.is_empty() { return 0 }
  faults(row).count(fault => fault is :corrosion | :not_for_galvanized)
}

pub fn bends(row: [Laid]) -> Int { row.count(laid => laid.fitting.pattern.shape == :elbow) }

pub fn chokes(row: [Laid]) -> Bool {
  (near, far) = outer_ends(row)
  row[1..].any(laid => Int(laid.near.size) < Int(near.size) and Int(laid.near.size) < Int(far.size))
}

pub fn corrodes(row: [Laid]) -> Bool {
  metals = row.map(laid => laid.fitting.pattern.material.name).join(" ")
  metals.contains("copper galvanized") or metals.contains("galvanized copper")
}

fn is_not_for_galvanized(row: [Laid]) -> Bool {
  (first, last) = (row[0], row[row.size - 1])
  (first.fitting.pattern.material, first.near.kind) is (:copper, :iron)
    or (last.fitting.pattern.material, last.far.kind) is (:copper, :iron)
}

// This is the same for a row and its reverse.
pub fn assembly(row: [Laid]) -> Text {
  forward = row.map(laid => "{laid.fitting.number} by its {laid.near.label()}").join(", ")
  backward =
    row.reversed().map(laid => "{laid.fitting.number} by its {laid.far.label()}").join(", ")
  if forward < backward { forward } else { backward }
}

pub fn row_of(chain: Chain) -> List<Laid> {
  chain.pieces.map(piece => Laid {
    fitting: piece.fitting,
    near: piece.inlet(),
    far: piece.outlet(),
  })
}

pub fn van_with(carried: Carried, book: [Fitting]) -> Van {
  var van = Van()
  for fitting in book {
    for _ in 0..(carried.get(fitting.number) else 0) { van.load(fitting) }
  }

  van
}
