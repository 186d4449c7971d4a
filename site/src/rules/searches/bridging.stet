// Finds the best bridges across a gap, and the least gaps that a bridge would fit.
import ../bridge { Bridge }
import ../chain { Chain }
import ../fitting { Fitting, Piece }
import ../gap { Gap, longest }
import ../promises {
  bridge_fits, does_the_job, end_for_end, has_a_gap, is_as_good, is_bridge, is_described, is_tube,
  joints_mate, risks_corrosion, span, span_as_cut, suits_the_pipes,
}
import ../query { Query }
import ../van { Van }
import ./rows {
  Rack, a_row_laid_alike_does_the_job, as_tried, is_rack_for, is_racked, is_run, is_usable, links,
  rack_for, ranks_alike, runs, spelling, turning_keeps_the_rank, turning_suits_the_swap,
}

part bridging_lemmas

const most_other_pieces = 4

pub fn bridges(query: Query, catalog: [Fitting], van: Van) -> List<Bridge> {
  claim has_a_gap(query) or result.is_empty()
  claim every bridge in result {
    is_bridge(bridge.chain.pieces, bridge.stub_at, query, catalog, van)
  }

  claim every bridge in result { span_as_cut(bridge) == (query.gap else 0) }

  if not query.is_backward() { return search(query, catalog, van) }
  found = search(query.swapped(), catalog, van)
  prove every bridge in found {
    turned = bridge.reversed()
    is_bridge(turned.chain.pieces, turned.stub_at, query, catalog, van)
      and span_as_cut(turned) == span_as_cut(bridge)
  } by {
    the_reverse_is_a_bridge(bridge, query, catalog, van)
  }

  found.map(bridge => bridge.reversed())
}

// The least gap that an allowed bridge would fit, and the least for one that has no corrosion
// warning. Each is none if no such bridge would fit even the longest gap.
pub data LeastGaps { of_all: Int?, without_corrosion: Int? }

// These are the same whatever gap was asked for.
pub fn least_gaps(query: Query, catalog: [Fitting], van: Van) -> LeastGaps {
  claim if result.of_all is some(least) {
    any bridge: Bridge {
      is_bridge(bridge.chain.pieces, bridge.stub_at, query, catalog, van)
        and span(bridge.chain.pieces) == least
    }
  }

  claim if result.without_corrosion is some(least) {
    any bridge: Bridge {
      is_bridge(bridge.chain.pieces, bridge.stub_at, query, catalog, van)
        and span(bridge.chain.pieces) == least
        and not risks_corrosion(bridge.chain.pieces)
    }
  }

  claim every row: List<Piece> {
    every at in 0..row.size {
      if bridge_fits(row, at, longest, query, catalog, van) {
        (result.of_all is some(least) and least <= span(row))
          and (risks_corrosion(row)
            or (result.without_corrosion is some(needed) and needed <= span(row)))
      }
    }
  }

  found = at_longest_gap(query, catalog, van)
  without_corrosion = found.filter(bridge => not bridge.chain.has_corrosion_warning())
  LeastGaps {
    of_all: found.map(bridge => bridge.chain.gap()).min(),
    without_corrosion: without_corrosion.map(bridge => bridge.chain.gap()).min(),
  }
}

// Every allowed bridge, and not just the best on each stub. Its proof is shaped like `search`'s,
// since each loop needs an invariant of its own.
fn at_longest_gap(query: Query, catalog: [Fitting], van: Van) -> List<Bridge> {
  claim are_bridges(result, longest, query, catalog, van)
  claim every row: List<Piece> {
    every at in 0..row.size {
      if bridge_fits(row, at, longest, query, catalog, van) {
        any bridge in result { ranks_alike(bridge.chain.pieces, row) }
      }
    }
  }

  rack = rack_for(query, catalog, van)
  stubs = stubs_for(query, catalog, van)
  var found = List<Bridge>()
  for done, stub in stubs {
    invariant every row: List<Piece> {
      every at in 0..row.size {
        if bridge_fits(row, at, longest, query, catalog, van)
            and stubs[..done].has(row[at].fitting) {
          any bridge in found { ranks_alike(bridge.chain.pieces, row) }
        }
      }
    }

    more = all_on(stub, rack, query, van)
    proof what_is_built_is_a_bridge(more, stub, longest, rack, query, catalog, van)
    prove every row: List<Piece> {
      every at in 0..row.size {
        if bridge_fits(row, at, longest, query, catalog, van) and row[at].fitting == stub {
          any bridge in more { ranks_alike(bridge.chain.pieces, row) }
        }
      }
    } by {
      a_bridge_is_tried(row, at, rack, query, catalog, van)
    }

    found.append(more)
  }

  found
}

// The first three claims repeat those of `bridges`, whose proof can't follow this loop.
fn search(query: Query, catalog: [Fitting], van: Van) -> List<Bridge> {
  claim has_a_gap(query) or result.is_empty()
  claim every bridge in result {
    is_bridge(bridge.chain.pieces, bridge.stub_at, query, catalog, van)
  }

  claim every bridge in result { span_as_cut(bridge) == (query.gap else 0) }
  claim every row: List<Piece> {
    every at in 0..row.size {
      if bridge_fits(row, at, query.gap else 0, query, catalog, van) {
        holds_the_best(result, row[at].fitting, row)
      }
    }
  }

  gap = query.gap_to_fill() else return []
  rack = rack_for(query, catalog, van)
  stubs = stubs_for(query, catalog, van)
  var found = List<Bridge>()
  for done, stub in stubs {
    invariant are_bridges(found, gap, query, catalog, van)
    invariant every bridge in found { is_the_best(bridge, gap, query, catalog, van) }
    invariant every row: List<Piece> {
      every at in 0..row.size {
        if bridge_fits(row, at, gap, query, catalog, van) and stubs[..done].has(row[at].fitting) {
          any bridge in found { bridge.stub() == row[at].fitting }
        }
      }
    }

    best = best_on(stub, gap, rack, query, van)
    proof what_is_built_is_a_bridge(best, stub, gap, rack, query, catalog, van)
    prove every row: List<Piece> {
      every at in 0..row.size {
        if bridge_fits(row, at, gap, query, catalog, van) and row[at].fitting == stub {
          best.size > 0
            and best[0].stub() == stub
            and every bridge in best { is_as_good(bridge.chain.pieces, row) }
        }
      }
    } by {
      a_bridge_is_tried(row, at, rack, query, catalog, van)
    }

    prove every bridge in best { is_the_best(bridge, gap, query, catalog, van) }
    found.append(best)
  }

  found.sort_by(place)
  found
}

fn stubs_for(query: Query, catalog: [Fitting], van: Van) -> List<Fitting> {
  claim every stub: Fitting { result.has(stub) == is_stub_for(stub, query, catalog, van) }

  (some(wall), some(reach)) = (query.wall.size, query.reach.size) else return []
  catalog.filter(fitting => {
    fitting.is_stub()
      and fitting.first == fitting.second
      and fitting.first.size.eighths <= max(wall.eighths, reach.eighths)
      and is_usable(fitting, query, van)
  })
}

fn all_on(stub: Fitting, rack: Rack, query: Query, van: Van) -> List<Bridge> {
  claim are_built(result, stub, longest, rack, query, van)
  claim has_every_row(result, 5, stub, longest, rack, query, van)

  var found = List<Bridge>()
  for others in 0..most_other_pieces + 1 {
    found.append(bridges_with(others, stub, longest, rack, query, van))
  }

  found
}

fn best_on(stub: Fitting, gap: Gap, rack: Rack, query: Query, van: Van) -> List<Bridge> {
  claim are_built(result, stub, gap, rack, query, van)
  claim every row: List<Piece> {
    every at in 0..row.size {
      if is_built(row, at, stub, rack, query, van) and span(row) <= gap {
        result.size > 0 and every bridge in result { is_as_good(bridge.chain.pieces, row) }
      }
    }
  }

  once_each(best_of(contenders(stub, gap, rack, query, van)))
}

// The bridges on a stub, from the fewest pieces up. Once one has no corrosion warning and no choke,
// more could only be worse.
fn contenders(stub: Fitting, gap: Gap, rack: Rack, query: Query, van: Van) -> List<Bridge> {
  claim are_built(result, stub, gap, rack, query, van)
  claim every row: List<Piece> {
    every at in 0..row.size {
      if is_built(row, at, stub, rack, query, van) and span(row) <= gap {
        any bridge in result { is_as_good(bridge.chain.pieces, row) }
      }
    }
  }

  var found = List<Bridge>()
  for others in 0..most_other_pieces + 1 {
    invariant has_every_row(found, others, stub, gap, rack, query, van)
    invariant every bridge in found { bridge.chain.pieces.size <= others }

    if found.any(has_no_corrosion_warning_or_choke) { break }
    found.append(bridges_with(others, stub, gap, rack, query, van))
  }

  found
}

fn has_no_corrosion_warning_or_choke(bridge: Bridge) -> Bool {
  not bridge.chain.has_corrosion_warning() and not bridge.chain.is_choked()
}

fn best_of(bridges: [Bridge]) -> List<Bridge> {
  claim result.is_empty() == bridges.is_empty()
  claim every best in result { bridges.has(best) }
  claim every best in result {
    every other in bridges { is_as_good(best.chain.pieces, other.chain.pieces) }
  }

  least = bridges.map(merit).min() else return []
  bridges.filter(bridge => merit(bridge) == least)
}

// Between like pipes a bridge is found both ways round, and that's one answer.
fn once_each(bridges: [Bridge]) -> List<Bridge> {
  claim result.is_empty() == bridges.is_empty()
  claim every bridge in result { bridges.has(bridge) }

  var kept = List<Bridge>()
  for bridge in bridges {
    turned = spelling(bridge.chain.reversed())
    if not kept.any(other => spelling(other.chain) == turned) { kept.push(bridge) }
  }

  kept
}

// Every allowed bridge across the gap that has this stub, and just so many other pieces.
fn bridges_with(
  others: Int,
  stub: Fitting,
  gap: Gap,
  rack: Rack,
  query: Query,
  van: Van,
) -> List<Bridge> {
  require 0 <= others <= most_other_pieces
  claim are_built(result, stub, gap, rack, query, van)
  claim every bridge in result { bridge.chain.pieces.size == others + 1 }
  claim every row: List<Piece> {
    every at in 0..row.size {
      if row.size == others + 1 and is_built(row, at, stub, rack, query, van) and span(row) <= gap {
        any bridge in result { bridge.chain.pieces == row }
      }
    }
  }

  var found = List<Bridge>()
  for before in 0..others + 1 {
    invariant are_built(found, stub, gap, rack, query, van)
    invariant every bridge in found { bridge.chain.pieces.size == others + 1 }
    invariant every row: List<Piece> {
      every at in 0..before {
        if row.size == others + 1
            and is_built(row, at, stub, rack, query, van)
            and span(row) <= gap {
          any bridge in found { bridge.chain.pieces == row }
        }
      }
    }

    rows = rows_round(stub, before, others - before, rack, query)
    found.append(rows.filter_map(row => listing(row, before, gap, query, van)))
  }

  found
}

// The bridge that these pieces make, if it answers the query and fits the gap.
fn listing(row: [Piece], stub_at: Int, gap: Gap, query: Query, van: Van) -> Bridge? {
  require 0 <= stub_at < row.size
  claim (result is not none)
    == (joints_mate(row) and does_the_job(row, query, van) and span(row) <= gap)
  claim if result is some(bridge) {
    bridge.chain.pieces == row and bridge.stub_at == stub_at and span_as_cut(bridge) == gap
  }

  chain = try Chain.of(row)
  if query.accepts(chain, van) { Bridge.of(chain, stub_at, gap) } else { none }
}

// Every row between the pipes that has the stub, with so many pieces before it and after it.
fn rows_round(
  stub: Fitting,
  before: Int,
  after: Int,
  rack: Rack,
  query: Query,
) -> List<List<Piece>> {
  require before >= 0 and after >= 0
  claim result.is_empty() or (is_described(query.wall) and is_described(query.reach))
  claim every row in result {
    row.size == before + 1 + after and stands_round(row, before, stub, rack)
  }

  claim every row: List<Piece> {
    if query.wall.end() is some(wall)
        and query.reach.end() is some(reach)
        and row.size == before + 1 + after
        and stands_round(row, before, stub, rack)
        and links(wall, row, reach) {
      result.has(row)
    }
  }

  (some(wall), some(reach)) = (query.wall.end(), query.reach.end()) else return []
  tails = runs(stub.second, reach, after, rack)
  prove every row: List<Piece> {
    if row.size == before + 1 + after
        and stands_round(row, before, stub, rack)
        and links(wall, row, reach) {
      is_run(row[before + 1..], stub.second, reach, rack)
        and is_run(row[..before], wall, stub.first, rack)
        and row == row[..before] + [Piece { fitting: stub }] + row[before + 1..]
    }
  }

  if tails.is_empty() { return [] }
  heads = runs(wall, stub.first, before, rack)
  heads.flat_map(head => tails.map(tail => head + [Piece { fitting: stub }] + tail))
}

// On one stub, the least of these is the best bridge. The less of the gap that a chain fills by
// itself, the longer its cut.
fn merit(bridge: Bridge) -> (Bool, Bool, Int, Int) {
  chain = bridge.chain
  (chain.has_corrosion_warning(), chain.is_choked(), chain.pieces.size, chain.gap())
}

fn place(bridge: Bridge) -> (Bool, Bool, Int, Int) {
  chain = bridge.chain
  (chain.has_corrosion_warning(), chain.is_choked(), chain.pieces.size, bridge.stub().number)
}
