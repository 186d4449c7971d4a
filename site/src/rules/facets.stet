// The choices that narrow the book, and how many answers each would leave.
import ./ends { Gender, Kind, Nominal, gauge }
import ./fitting { Fitting }
import ./patterns { Material, Shape }
import ./query { Pipe, Query }
import ./search { answers }
import ./van { Van }

pub type Side = wall | reach

pub type Facet = kind(Side) | size(Side) | gender(Side) | material | shape | stock

// A choice of none is the facet's "Any".
pub type Choice =
  | kind(Side, Kind?)
  | size(Side, Nominal?)
  | gender(Side, Gender?)
  | material(Material?)
  | shape(Shape?)
  | stock(is_van_only: Bool)

// An option carries the query that it counted, and the page goes to that very query.
pub data Option { choice: Choice, leads_to: Query, count: Int, is_chosen: Bool }

pub fn options(facet: Facet, query: Query, catalog: [Fitting], van: Van) -> List<Option> {
  claim every option in result {
    shown = answers(option.leads_to, catalog, van)
    stopgaps = if shown.stopgap is none { 0 } else { 1 }
    option.count == shown.singles.size + stopgaps + shown.chains.size + shown.bridges.size
  }

  claim every option in result { option.leads_to == choose(query, option.choice) }
  claim result.map(option => option.choice) == choices(facet)

  choices(facet).map(choice => {
    leads_to = choose(query, choice)
    count = answers(leads_to, catalog, van).count()
    Option { choice, leads_to, count, is_chosen: leads_to == query }
  })
}

fn choices(facet: Facet) -> List<Choice> {
  claim every choice: Choice { result.has(choice) == (facet_of(choice) == facet) }

  match facet {
    :kind(side) => any_or(Kind.all).map(kind => Choice.kind(side, kind))
    :size(side) => any_or(Nominal.all).map(size => Choice.size(side, size))
    :gender(side) => any_or(Gender.all).map(gender => Choice.gender(side, gender))
    :material => any_or(Material.all).map(material => Choice.material(material))
    :shape => any_or(Shape.all).map(shape => Choice.shape(shape))
    :stock => [:stock(false), :stock(true)]
  }
}

fn any_or<T: Copy>(values: [T]) -> List<T?> {
  var all: List<T?> = [none]
  for value in values { all.push(value) }
  all
}

pub fn Side.pipe_in(self, query: Query) -> Pipe {
  if self == :wall { query.wall } else { query.reach }
}

// What the query has chosen in one facet.
spec fn chosen_in(query: Query, facet: Facet) -> Choice {
  match facet {
    :kind(:wall) => :kind(:wall, query.wall.kind)
    :size(:wall) => :size(:wall, query.wall.size)
    :gender(:wall) => :gender(:wall, query.wall.gender)
    :kind(:reach) => :kind(:reach, query.reach.kind)
    :size(:reach) => :size(:reach, query.reach.size)
    :gender(:reach) => :gender(:reach, query.reach.gender)
    :material => :material(query.material)
    :shape => :shape(query.shape)
    :stock => :stock(query.is_van_only)
  }
}

spec fn facet_of(choice: Choice) -> Facet {
  match choice {
    :kind(side, _) => :kind(side)
    :size(side, _) => :size(side)
    :gender(side, _) => :gender(side)
    :material(_) => :material
    :shape(_) => :shape
    :stock(_) => :stock
  }
}

fn choose(query: Query, choice: Choice) -> Query {
  claim chosen_in(result, facet_of(choice)) == choice

  claim result.gap == query.gap

  // Every other choice stands, except that a new kind drops a size that it isn't made in.
  claim every facet: Facet {
    before = chosen_in(query, facet)
    if facet != facet_of(choice) and chosen_in(result, facet) != before {
      choice is :kind(side, some(kind))
        and before is :size(_, some(size))
        and gauge(kind, size) is none
        and chosen_in(result, facet) == :size(side, none)
    }
  }

  match choice {
    :kind(side, kind) => with_pipe(query, side, with_kind(side.pipe_in(query), kind))
    :size(side, size) => with_pipe(query, side, Pipe { ..side.pipe_in(query), size })
    :gender(side, gender) => with_pipe(query, side, Pipe { ..side.pipe_in(query), gender })
    :material(material) => Query { ..query, material }
    :shape(shape) => Query { ..query, shape }
    :stock(is_van_only) => Query { ..query, is_van_only }
  }
}

fn with_pipe(query: Query, side: Side, pipe: Pipe) -> Query {
  if side == :wall { Query { ..query, wall: pipe } } else { Query { ..query, reach: pipe } }
}

// A size that the new kind isn't made in is dropped, since it could only lead nowhere.
fn with_kind(pipe: Pipe, kind: Kind?) -> Pipe {
  if kind == pipe.kind { return pipe }
  if kind is some(chosen) and pipe.size is some(size) and gauge(chosen, size) is none {
    return Pipe { ..pipe, kind, size: none }
  }

  Pipe { ..pipe, kind }
}
