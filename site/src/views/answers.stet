// The right-hand page, which shows what answers the query.
import ../book
import ../rules/catalog
import ../rules/gap { Gap }
import ../rules/inches
import ../rules/query { Pipe, Query }
import ../rules/search { Answers }
import ../rules/searches/bridging
import ../stock
import ./assemblies { Assembly, CutAssembly }
import ./cards { Card }
import ./jobs { Jobs }

table Heading | title: Str      | noun: Str {
  singles     | "Single pieces" | "single piece"
  chains      | "Short chains"  | "chain"
  bridges     | "Cut to length" | "bridge"
}

fn Heading.count_in(self, found: Answers) -> Int {
  match self {
    :singles => found.singles.size
    :chains => found.short_chains().size
    :bridges => found.bridges.size
  }
}

// The same two pipes and gap, with nothing ruled out.
live widened = Query { ..book.query, material: none, shape: none, is_van_only: false }
live whole_book = search.answers(@widened, catalog.fittings, stock.van)

pub view AnswerList() {
  <header class="running-head">
    <h2>
      if book.query.wants_chains() { "What joins them" } else { "The fittings" }
    </h2>
    <p id="total" role="status">{book.answers.count().with_noun("answer", "answers")}</p>
  </header>
  for i, (kind, size) in book.query.unmade_sizes() key i {
    <p class="preface">"The book has no {kind.label} in {size.label}."</p>
  }
  if book.query.gap_to_fill() is some(gap) {
    <Fillings gap={gap}/>
  } else if book.query.wants_chains() {
    <Joins/>
  } else {
    <Gallery/>
  }
  if book.answers.count() == 0 { <WayOut/> }
}

// Until chains appear there are no headings, and nothing is said of the whole book.
view Gallery() {
  if book.query.wall == Pipe {} and book.query.reach == Pipe {} {
    <p class="preface">
      "Describe the pipe that comes out of the wall and the one you must reach, and the book will "
      "find the piece, or the short chain of pieces, that joins them. Or try one of these jobs."
    </p>
    <Jobs/>
  } else {
    <p class="preface">
      "These are single pieces only. For chains, give the kind of both pipes, and the size and "
      "gender of at least one."
    </p>
  }
  <ul id="singles" class="gallery">
    for single in book.answers.singles key single.pieces[0].fitting.number {
      piece = single.pieces[0]
      length = inches.from_sixteenths(single.length())
      <Card piece={piece} remark="{piece.fitting.pattern.material.label}, {length} overall"/>
    }
  </ul>
  if book.answers.singles.is_empty() {
    <NothingFits>"No single piece fits that description."</NothingFits>
  }
}

// With no gap there are no bridges, and pipes that mate need nothing between them.
view Joins() {
  if book.query.pipes_mate() {
    <p class="preface">"These two pipes mate as they are, and need no fitting."</p>
  }
  <Section heading={:singles} if_none="No single piece joins them."/>
  <Section heading={:chains} if_none="There’s no chain of two or three worth making."/>
  if book.answers.chains.size > 0 {
    <p class="nothing aside">
      "A chain of three is listed only where no chain of two does as well."
    </p>
  }
}

view Fillings(gap: Gap) {
  <p class="preface">"Across a gap of {inches.from_sixteenths(gap)}."</p>
  <Section heading={:singles} if_none="None of the usual single pieces fills the gap."/>
  <Section heading={:chains} if_none="None of the usual chains fills the gap."/>
  <Section heading={:bridges} if_none="No bridge fits."/>
  if book.answers.bridges.is_empty() { <LeastGap/> }
}

// A heading with its count and its list. An empty list says how many the whole book has, or else
// says `if_none`. It gives no cause, since an allowed chain may be left out for other reasons than
// the narrowing.
view Section(heading: Heading, if_none: Str) {
  (found, gap) = (book.answers, book.query.gap_to_fill())
  count = heading.count_in(found)

  <h2 class="subhead">"{heading.title} " <span>"{count}"</span></h2>
  <ul id={heading.name}>
    match heading {
      :singles => for i, single in found.singles key i { <Assembly chain={single} gap={gap}/> }
      :chains => for i, chain in found.short_chains() key i {
        <Assembly chain={chain} gap={gap} is_stopgap={chain == found.stopgap}/>
      }
      :bridges => for i, bridge in found.bridges key i { <CutAssembly bridge={bridge}/> }
    }
  </ul>
  if count == 0 {
    in_whole_book = heading.count_in(@whole_book)
    if in_whole_book == 0 {
      <NothingFits>{if_none}</NothingFits>
    } else {
      listed = in_whole_book.with_noun(heading.noun, "{heading.noun}s")
      <p class="nothing aside">"With any material, shape and stock, the book lists {listed}."</p>
    }
  }
}

view LeastGap() {
  live least = bridging.least_gaps(book.query, catalog.fittings, stock.van)

  if @least.of_all is some(needed) {
    <p id="least-gap" class="preface">
      "A bridge needs a gap of " <b>{inches.from_sixteenths(needed)}</b> " at the least."
      if @least.without_corrosion != needed {
        " That comes with a corrosion warning. "
        if @least.without_corrosion is some(without_corrosion) {
          "A bridge with none needs " <b>{inches.from_sixteenths(without_corrosion)}</b> "."
        } else {
          "So does any longer gap."
        }
      }
    </p>
  }
}

// With a size that isn't made nothing could fit, and the top of the page has said why.
view NothingFits(children: view()) {
  if book.query.unmade_sizes().is_empty() { <p class="nothing aside">children()</p> }
}

view WayOut() {
  <div class="row">
    if @widened != book.query {
      <button class="small" on.click={book.look_up(@widened)}>
        "Allow any material, shape and stock"
      </button>
    }
    if book.query.is_van_only {
      <button class="small" on.click={book.turn_to(:van)}>"Stock the van"</button>
    }
  </div>
}
