// Finds the best bridges across a gap, and the least gap that any bridge would fit.
import ./bridge { Bridge }
import ./chain { Chain }
import ./ends { End }
import ./fitting { Fitting, Piece }
import ./gap { Gap }
import ./query { Query }
import ./search { both_ways_round, spelling }
import ./van { Van }

const most_other_pieces = 4

// The pieces that may stand beside a stub, by the end that they have toward the wall.
type Rack = Map<End, List<Piece>>

// As with chains, the search always starts from the same one of the two pipes.
pub fn bridges(query: Query, catalog: [Fitting], van: Van) -> List<Bridge> {
  if not query.is_backward() { return search(query, catalog, van) }
  search(query.swapped(), catalog, van).map(bridge => bridge.reversed())
}

// The least gap that any allowed bridge would fit, whatever gap was asked for. It's none if the
// query allows no bridge at all.
pub fn least_gap(query: Query, catalog: [Fitting], van: Van) -> Int? {
  rack = rack_for(query, catalog, van)
  var gaps = List<Int>()
  for stub in stubs_for(query, catalog, van) {
    for others in 0..most_other_pieces + 1 {
      for before in 0..others + 1 {
        chains = chains_round(stub, before, others - before, rack, query, van)
        gaps.append(chains.map(chain => chain.gap()))
      }
    }
  }

  gaps.min()
}

fn search(query: Query, catalog: [Fitting], van: Van) -> List<Bridge> {
  gap = query.gap_to_fill() else return []
  rack = rack_for(query, catalog, van)
  var found = stubs_for(query, catalog, van).flat_map(stub => best_on(stub, gap, rack, query, van))
  found.sort_by(place)
  found
}

// Whether a fitting could be any part of a bridge.
fn is_usable(fitting: Fitting, query: Query, van: Van) -> Bool {
  fitting.pattern.shape != :elbow
    and (query.material is none or query.material == fitting.pattern.material)
    and (not query.is_van_only or van.quantity_of(fitting) > 0)
}

fn stubs_for(query: Query, catalog: [Fitting], van: Van) -> List<Fitting> {
  larger = max(query.wall.size?.eighths else 0, query.reach.size?.eighths else 0)
  catalog.filter(fitting => {
    fitting.is_stub() and fitting.first.size.eighths <= larger and is_usable(fitting, query, van)
  })
}

fn rack_for(query: Query, catalog: [Fitting], van: Van) -> Rack {
  others = catalog.filter(fitting => not fitting.is_stub() and is_usable(fitting, query, van))
  var rack = Rack()
  for piece in both_ways_round(others) { rack.get_or_insert(piece.inlet(), []).push(piece) }
  rack
}

fn best_on(stub: Fitting, gap: Gap, rack: Rack, query: Query, van: Van) -> List<Bridge> {
  var found = List<Bridge>()
  for others in 0..most_other_pieces + 1 {
    for before in 0..others + 1 {
      chains = chains_round(stub, before, others - before, rack, query, van)
      found.append(chains.filter_map(chain => Bridge.of(chain, before, gap)))
    }

    // More pieces could only be worse than a bridge that has no warning.
    if found.any(
      bridge => not bridge.chain.has_corrosion_warning() and not bridge.chain.is_choked()
    ) {
      break
    }
  }

  best = found.map(merit).min() else return []
  ties = found.filter(bridge => merit(bridge) == best)
  once_each(ties)
}

// Between like pipes a bridge is found both ways round, and that's one answer.
fn once_each(bridges: [Bridge]) -> List<Bridge> {
  var kept = List<Bridge>()
  for bridge in bridges {
    turned = spelling(bridge.chain.reversed())
    if not kept.any(other => spelling(other.chain) == turned) { kept.push(bridge) }
  }

  kept
}

// Every allowed chain that has the stub, uncut, with so many pieces before it and after it.
fn chains_round(
  stub: Fitting,
  before: Int,
  after: Int,
  rack: Rack,
  query: Query,
  van: Van,
) -> List<Chain> {
  (some(wall), some(reach)) = (query.wall.end(), query.reach.end()) else return []
  tails = runs(stub.second, reach, after, rack)
  if tails.is_empty() { return [] }
  heads = runs(wall, stub.first, before, rack)
  rows = heads.flat_map(head => tails.map(tail => head + [Piece { fitting: stub }] + tail))
  rows.filter_map(row => Chain.of(row)).filter(chain => query.accepts(chain, van))
}

// Every row of `count` pieces from the rack that joins one open end to another.
fn runs(from: End, to: End, count: Int, rack: Rack) -> List<List<Piece>> {
  if count == 0 {
    return if from.mates(to) { [[]] } else { [] }
  }

  firsts = rack.get(from.partner()) else return []

  // Nearly all of the search is spent on the last piece, and this spares it a call for each.
  if count == 1 {
    return firsts.filter(only => only.outlet().mates(to)).map(only => [only])
  }

  firsts.flat_map(first => runs(first.outlet(), to, count - 1, rack).map(rest => [first] + rest))
}

// On one stub, the least of these is the best bridge.
fn merit(bridge: Bridge) -> (Bool, Bool, Int, Int) {
  chain = bridge.chain
  (chain.has_corrosion_warning(), chain.is_choked(), chain.pieces.size, -bridge.cut)
}

fn place(bridge: Bridge) -> (Bool, Bool, Int, Int) {
  chain = bridge.chain
  (chain.has_corrosion_warning(), chain.is_choked(), chain.pieces.size, bridge.stub().number)
}
