// The right-hand page, which shows what answers the query.
import ../book
import ../rules/catalog
import ../rules/chain { Chain }
import ../rules/gap { Gap }
import ../rules/inches
import ../rules/query { Pipe, Query }
import ../rules/search
import ../rules/searches/bridging
import ../stock
import ./assemblies { Assembly, CutAssembly }
import ./cards { Card }
import ./jobs { Jobs }

// The same two pipes and gap, with nothing ruled out.
live widened = Query { ..book.query, material: none, shape: none, is_van_only: false }
live whole_book = search.answers(@widened, catalog.fittings, stock.van)

pub view AnswerList() {
  <header class="running-head">
    <h2>
      if book.query.wants_chains() { "What joins them" } else { "The fittings" }
    </h2>
    <p id="total" role="status">{book.answers.count().with_noun("answer", "answers")}</p>
  </header>
  for i, (kind, size) in book.query.unmade_sizes() key i {
    <p class="preface">"The book has no {kind.label} in {size.label}."</p>
  }
  if book.query.gap_to_fill() is some(gap) {
    <Fillings gap={gap}/>
  } else if book.query.wants_chains() {
    <Joins/>
  } else {
    <Gallery/>
  }
  if book.answers.count() == 0 { <WayOut/> }
}

view Gallery() {
  if book.query.wall == Pipe {} and book.query.reach == Pipe {} {
    <p class="preface">
      "Describe the pipe that comes out of the wall and the one you must reach, and the book will "
      "find the piece, or the short chain of pieces, that joins them. Or try one of these jobs."
    </p>
    <Jobs/>
  } else {
    <p class="preface">
      "These are single pieces only. For chains, give the kind of both pipes, and the size and "
      "gender of at least one."
    </p>
  }
  <ul id="singles" class="gallery">
    for single in book.answers.singles key single.pieces[0].fitting.number {
      piece = single.pieces[0]
      length = inches.from_sixteenths(single.length())
      <Card piece={piece} remark="{piece.fitting.pattern.material.label}, {length} overall"/>
    }
  </ul>
  if book.answers.singles.is_empty() {
    <NothingFits>"No single piece fits that description."</NothingFits>
  }
}

view Joins() {
  (singles, chains) = (book.answers.singles, book.answers.chains)

  if book.query.pipes_mate() {
    <p class="preface">"These two pipes mate as they are, and need no fitting."</p>
  }
  <h2 class="subhead">"Single pieces " <span>"{singles.size}"</span></h2>
  <Assemblies id="singles" chains={singles}/>
  if @whole_book.singles.is_empty() {
    <NothingFits>"No single piece joins them."</NothingFits>
  } else if singles.is_empty() {
    <InWholeBook count={@whole_book.singles.size} what="single piece"/>
  }
  <h2 class="subhead">"Short chains " <span>"{chains.size}"</span></h2>
  <Assemblies id="chains" chains={chains}/>
  if chains.is_empty() and @whole_book.chains.is_empty() {
    <NothingFits>"There’s no chain of two or three worth making."</NothingFits>
  } else if chains.is_empty() {
    <InWholeBook count={@whole_book.chains.size} what="chain"/>
  } else {
    <p class="nothing aside">
      "A chain of three is listed only where no chain of two does as well."
    </p>
  }
}

view Fillings(gap: Gap) {
  found = book.answers

  <p class="preface">"Across a gap of {inches.from_sixteenths(gap)}."</p>
  <h2 class="subhead">"Single pieces " <span>"{found.singles.size}"</span></h2>
  <Assemblies id="singles" chains={found.singles}/>
  if found.singles.is_empty() {
    <NoneFills what="single piece" in_whole_book={@whole_book.singles.size}/>
  }
  <h2 class="subhead">"Short chains " <span>"{found.short_chain_count()}"</span></h2>
  <Assemblies id="chains" stopgap={found.stopgap} chains={found.chains}/>
  if found.short_chain_count() == 0 {
    <NoneFills what="chain" in_whole_book={@whole_book.short_chain_count()}/>
  }
  <h2 class="subhead">"Cut to length " <span>"{found.bridges.size}"</span></h2>
  <ul id="bridges">
    for i, bridge in found.bridges key i { <CutAssembly bridge={bridge}/> }
  </ul>
  if found.bridges.is_empty() { <NoBridge/> }
}

view NoneFills(what: Str, in_whole_book: Int) {
  if in_whole_book > 0 {
    <InWholeBook count={in_whole_book} what={what}/>
  } else {
    <NothingFits>"None of the usual {what}s fills the gap."</NothingFits>
  }
}

view NoBridge() {
  live least = bridging.least_gaps(book.query, catalog.fittings, stock.van)

  if @whole_book.bridges.is_empty() {
    <NothingFits>"No bridge fits."</NothingFits>
  } else {
    <InWholeBook count={@whole_book.bridges.size} what="bridge"/>
  }
  if @least.of_all is some(needed) {
    <p id="least-gap" class="preface">
      "A bridge needs a gap of " <b>{inches.from_sixteenths(needed)}</b> " at the least."
      if @least.without_corrosion != needed {
        " That comes with a corrosion warning. "
        if @least.without_corrosion is some(safe) {
          "A bridge with none needs " <b>{inches.from_sixteenths(safe)}</b> "."
        } else {
          "So does any longer gap."
        }
      }
    </p>
  }
}

// With a size that isn't made nothing could fit, and the top of the page has said why.
view NothingFits(children: view()) {
  if book.query.unmade_sizes().is_empty() { <p class="nothing aside">children()</p> }
}

// This gives no cause, since an allowed chain may be left out for other reasons than the narrowing.
view InWholeBook(count: Int, what: Str) {
  <p class="nothing aside">
    "With any material, shape and stock, the book lists {count.with_noun(what, "{what}s")}."
  </p>
}

view Assemblies(id: HtmlName, chains: [Chain], stopgap: Chain? = none) {
  <ul id={id}>
    if stopgap is some(chain) {
      <Assembly chain={chain} gap={book.query.gap_to_fill()} is_stopgap={true}/>
    }
    for i, chain in chains key i { <Assembly chain={chain} gap={book.query.gap_to_fill()}/> }
  </ul>
}

view WayOut() {
  <div class="row">
    if @widened != book.query {
      <button class="small" on.click={book.look_up(@widened)}>
        "Allow any material, shape and stock"
      </button>
    }
    if book.query.is_van_only {
      <button class="small" on.click={book.turn_to(:van)}>"Stock the van"</button>
    }
  </div>
}
