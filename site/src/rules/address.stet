// A query as it's kept in the page's address, so that Back works and a job can be bookmarked.
import ./ends { Gender, Kind, Nominal }
import ./gap
import ./patterns { Material, Shape }
import ./query { Pipe, Query }

// The gap is as it would be typed. Each other field is some words joined by hyphens, such as
// "lead-half-male" or "brass-van".
pub data Address { wall: Text, reach: Text, only: Text, gap: Text = "" }

pub fn write(query: Query) -> Address {
  var only = List<Text>()
  if query.material is some(material) { only.push(material.name) }
  if query.shape is some(shape) { only.push(shape.name) }
  if query.is_van_only { only.push("van") }
  if query.is_turned { only.push("turned") }
  Address {
    wall: write_pipe(query.wall),
    reach: write_pipe(query.reach),
    only: only.join("-"),
    gap: query.gap.map(gap.write) else "",
  }
}

// An address may have been typed by hand, so a word that isn't known is passed over.
pub fn read(address: Address) -> Query {
  only = address.only.split('-').list()
  Query {
    wall: read_pipe(address.wall),
    reach: read_pipe(address.reach),
    gap: gap.read(address.gap),
    material: Material.all.first_where(material => only.has(material.name)),
    shape: Shape.all.first_where(shape => only.has(shape.name)),
    is_van_only: only.has("van"),
    is_turned: only.has("turned"),
  }
}

fn write_pipe(pipe: Pipe) -> Text {
  var words = List<Text>()
  if pipe.kind is some(kind) { words.push(kind.name) }
  if pipe.size is some(size) { words.push(size.name) }
  if pipe.gender is some(gender) { words.push(gender.name) }
  words.join("-")
}

fn read_pipe(text: Str) -> Pipe {
  words = text.split('-').list()
  Pipe {
    kind: Kind.all.first_where(kind => words.has(kind.name)),
    size: Nominal.all.first_where(size => words.has(size.name)),
    gender: Gender.all.first_where(gender => words.has(gender.name)),
  }
}

test "a query reads back as it was written" (query: Query) { expect read(write(query)) == query }

// An address is made of the names in the code, so renaming a case would break bookmarks.
test "every word that a bookmark may hold is still understood" {
  kinds = "iron british compression flare hose copper lead pvc cpvc pex"
  for word in "{kinds} three_eighths half three_quarters one male female".words() {
    expect write_pipe(read_pipe(word)) == word
  }

  materials = "brass copper galvanized pvc cpvc poly"
  for word in "{materials} adapter coupling nipple reducer elbow union van turned".words() {
    expect write(read(Address { wall: "", reach: "", only: word })).only == word
  }
}

test "a bookmark's gap is in inches" {
  expect read(Address { wall: "", reach: "", only: "", gap: "14 3/8" }) == Query { gap: 230 }
}

test "words that mean nothing are passed over" {
  query = read(Address { wall: "bamboo-female", reach: "--", only: "gold", gap: "6.3" })
  expect query == Query { wall: Pipe { gender: :female } }
}
