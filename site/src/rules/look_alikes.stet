// The fittings that look as if they'd go on an entry, and won't.
import ./ends { End, all_ends }
import ./fitting { Fitting, Piece }

const most_for_an_end = 3

// Nobody can see a difference of a sixteenth of an inch, which is this many thousandths.
const unnoticed_difference = 63

// Why one end is mistaken for another's partner, from the most deceiving to the least.
pub type Likeness = same_girth | same_name | next_size

// The piece is held with its deceiving end as its inlet.
pub data LookAlike { piece: Piece, likeness: Likeness }

// One fitting for each of the ends that are likeliest to be tried on `end` by mistake. A fitting is
// left out if its other end would mate with the entry, since then it isn't a wrong part.
pub fn look_alikes(entry: Fitting, end: End, catalog: [Fitting]) -> List<LookAlike> {
  claim every alike in result {
    (near, far) = (alike.piece.inlet(), alike.piece.outlet())
    not near.mates(entry.first)
      and not near.mates(entry.second)
      and not far.mates(entry.first)
      and not far.mates(entry.second)
  }

  claim every alike in result { catalog.has(alike.piece.fitting) }

  strangers = catalog.filter(other => not can_join(entry, other))
  var found = all_ends.filter_map(other => {
    likeness = try likeness_of(end, other)
    fitting = try strangers.first_where(stranger => stranger.has_end(other))
    LookAlike { piece: Piece { fitting, is_flipped: fitting.first != other }, likeness }
  })

  found.sort_by(alike => (Int(alike.likeness), difference(end, alike.piece.inlet())))
  found.truncate(most_for_an_end)
  found
}

fn can_join(a: Fitting, b: Fitting) -> Bool {
  b.has_end(a.first.partner()) or b.has_end(a.second.partner())
}

fn likeness_of(end: End, other: End) -> Likeness? {
  if end.gender == other.gender or end.kind.is_threaded != other.kind.is_threaded { return none }
  if end.kind == other.kind {
    return if (Int(end.size) - Int(other.size)).abs() == 1 { :next_size } else { none }
  }

  // Nobody takes a barb for plain tube.
  if other.kind == :pex and other.gender == :male { return none }
  if difference(end, other) <= unnoticed_difference { return :same_girth }
  if end.size == other.size { :same_name } else { none }
}

fn difference(a: End, b: End) -> Int { (a.gauge().diameter - b.gauge().diameter).abs() }
