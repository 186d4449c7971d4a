# The Book of Fittings

A plumbing catalog that's browsed by the two ends that need joining. It has 189 made-up fittings in
ten kinds of end, each with a cutaway, notes, and the look-alikes that won't mate with it. Don't
plumb a house from it.

It's a web page with no server, written in Stet. Stet's pages are experimental, and this one has
been tried only in Chromium.

## Using it

- **On the left page,** describe the pipe that comes out of the wall and the one you must reach.
  Give each pipe's own end, and not the end that a fitting would need. You can also narrow by
  material, by shape and by what's in the van.
- **The right page** shows the single pieces that join them, and then short chains, drawn assembled
  with their overall length. Click a fitting's name for its entry.
- **The gap** is the straight distance between the pipes' ends. Give it, and the book says what to
  fit and how long to cut the tube. See "Filling a gap", below.
- **Know your ends** helps you tell what you're looking at, and **The van** records what you carry.
- **The van's search** finds a row just when each word that you type begins some word of its number,
  name, ends or material, in any order and in either case. A hyphen separates words as a space does.
  A 1 by itself means the size 1 in, and a fraction can be typed as 3/4 or as ¾.

The van is saved in the browser. The job is in the address, so Back undoes a choice and a job can be
bookmarked.

    stet run --watch    # serves the page, and needs Node 22.15 or later
    stet test           # some of the tests need Chromium
    stet prove
    stet release        # writes site/dist, which can be served from any folder

## Filling a gap

Type the gap in inches, as 14, 14 3/8, 3/8 or 14.375, with or without "in". It has to be a whole
number of sixteenths, from 1/16 to 120 in. Anything else is refused, and changes nothing. The gap is
part of the job, and applies only while both pipes are fully described.

First come the single pieces and chains that the job has with no gap, but only those with no elbow
and no stub, whose own gap is within 1/8 in of yours. Then come the bridges, under "Cut to length".

- A bridge is one stub, cut to fit, and up to four other fittings, with no elbow. The stubs are
  Nos. 311 to 314, 791 to 793, 891, 892, 911 and 912.
- The stub is no larger than the larger pipe, and is never cut shorter than its entry. The length to
  cut is the whole tube, with what goes into its joints.
- Material, shape and stock apply as they do to a chain. One stub in the van stands for any length.
- Each stub gets only its best bridges: no corrosion warning, then no choke, then fewer pieces, then
  the longer cut. All that tie are listed, and one that fits either way round just once. The rules
  on needless pieces and on pairs don't apply.
- Bridges are in order of the first three of those, and then of the stub's number.
- When no bridge fits, but an allowed one would fit a longer gap, the page gives the least such gap.
  If every allowed bridge that fits that gap has a corrosion warning, it says so. It then gives the
  least gap for a bridge with none, or says that any longer gap has a warning too.

If that leaves no answer, or only answers with a corrosion warning, the book looks for one stopgap.

- A stopgap is a chain of two or three pieces, with no elbow and no stub, whose own gap is within
  1/8 in of yours. Material, shape and stock apply. The rules on needless pieces and on pairs don't.
- The best is listed: no corrosion warning, then no choke, then fewer pieces, then the closer fit,
  over or short alike, then the lowest entry numbers.
- Those numbers are read from whichever pipe gives the lower, so that a swap only reverses the
  stopgap. From a ½ in iron male thread to a female one, across 2 1/16 in, it's 152 + 112.
- One that has a corrosion warning is listed only if there's no other answer.
- It comes first under "Short chains", stamped "Stopgap", and is counted like any other chain.

## The rules that it keeps

Two ends mate only if they have the same kind, the same size and opposite genders.

The rules below use these words:

- An *answer* is a single piece, a chain, a bridge or a stopgap.
- Pieces are *allowed* if they're in the catalog and all of the material that you chose, and one has
  the shape that you chose. With "In the van" chosen, the van also has to hold enough of each.
- A *choke* is a joint of a smaller size than both pipes.
- A *corrosion warning* is for a copper piece that touches a galvanized one, or that's screwed to one
  of your pipes. The book doesn't know what your pipes are made of, so a galvanized piece on a copper
  pipe's thread gets no warning. A copper piece with an iron thread has the warning wherever it's
  listed as a single piece, however little you've described, and in its entry. Look-alikes have none.
- A piece is *needless* if it could simply be left out, unless it supplies your shape or keeps
  copper off iron.

These are proved for any job, catalog and van. The files are in site/src/rules.

| For every job | Proved in |
|-|-|
| Every joint in an answer mates in kind, size and gender. Sharing a size is never enough. | chain.stet |
| Every answer mates with both pipes, as far as you've described them, and its pieces are allowed. | search.stet |
| The book finds every choke and every cause for a corrosion warning, and none that isn't there. | chain.stet |
| A single piece has a corrosion warning just when it's copper and has an iron thread, whatever the pipes, and whichever way round it is. | chain.stet |
| An overall length counts each joint's depth just once. | chain.stet, bridge.stet |
| Swapping the pipes gives the same answers in the same order, each one reversed, with the same cuts. | search.stet |
| The count beside an option is the number of answers that choosing it gives. | facets.stet |
| Every option is offered. Choosing one keeps the gap and your other choices, except that a kind may drop a size that it isn't made in. | facets.stet |
| The book finds that two pipes mate as they are just when both are fully described, their ends mate, and their kind is made in their size. | query.stet |
| The book finds each kind and size that you've given and that isn't made, once each, and no other. | query.stet |
| A gap changes no answer until both pipes are fully described. | search.stet |

| With no gap | Proved in |
|-|-|
| Every allowed single piece that joins the pipes is listed. | search.stet |
| Once you've said enough for chains to appear, every allowed chain of two or three is listed, except those in the next two rules. | search.stet |
| A chain with a needless piece, or with more than one elbow, is never listed. | search.stet |
| Any other chain of three is left out just when a listed pair joins the same ends and adds no choke, no bend and neither kind of corrosion warning. | search.stet |
| Take two fully described pipes that don't mate. If three allowed pieces or fewer would join them, with one elbow at most and no corrosion warning, then some answer has no corrosion warning. | search.stet |

| Across a gap | Proved in |
|-|-|
| Every bridge, once it's cut, fills the gap exactly. Every other answer fills it to within 1/8 in. | search.stet |
| The pieces and chains that you'd get with no gap stay, in the same order, just when they have no elbow and no stub and are within 1/8 in. | search.stet |
| If three allowed pieces or fewer, with no elbow and no stub, would fill the gap to within 1/8 in, there's an answer. If they have no corrosion warning, some answer has none. | search.stet |
| A stopgap has two or three pieces, with no elbow and no stub, and appears only across a gap. | search.stet |
| A stopgap is never listed beside an answer that has no corrosion warning. If it has a warning itself, it's the only answer. | search.stet |
| No allowed stopgap beats the listed one on corrosion, then choke, then number of pieces, then fit. | search.stet |
| A bridge has one stub, four other pieces at most, and no elbow. The stub is no larger than the larger pipe, and is never cut shorter than its entry. | search.stet, bridge.stet |
| If an allowed bridge fits, a bridge on the same stub is listed, and all those listed on that stub are at least as good. So if it has no corrosion warning, some listed bridge has none. | search.stet |
| The least gap that a bridge needs is exact: a bridge is listed at that gap or any longer one, and at no shorter one. That bridge may have a corrosion warning or a choke. | search.stet, bridging.stet |
| The least gap for a bridge with no corrosion warning is exact in the same way, though that bridge may choke. If there's no such gap, every bridge at every gap has a warning. | search.stet, bridging.stet |

| Entries and the van | Proved in |
|-|-|
| A look-alike is in the catalog, and neither of its ends mates with either end of its entry. | look_alikes.stet |
| Counting a piece into or out of the van changes that entry by one, never below none, and changes no other. | van.stet |
| Emptying the van waits for a yes in a dialog. Nothing else saves the van but counting and the starter kit. This rests on Stet's experimental model of a page. | ../app.stet |

The proofs stop short of these things:

- **The catalog's facts.** They take each entry's ends, material and length as given, and each
  joint's depth.
- **The page.** They don't say that it hands these rules the right job and van, or shows what comes
  back. Nor do they cover its notices, or where it draws a warning.
- **Finishing.** They say what a search gives if it finishes, and not that it will, or how soon.

promises.stet spells out what the rules on answers mean, apart from the search's own code. The two
share the rule for mating, and which end of a piece faces the wall.

These are only tested:

- No answer is listed twice, and the chains are in their order. The search is compared with a plain
  model (plain_search.tests) on every pair of ends with each shape, on every pair with a van that has
  one of everything, on every end against each partly described pipe that has a kind, and on
  generated jobs that mix all the choices.
- All the bridges that tie are listed, each just once, and the bridges are in their order. They're
  compared with a plain model (plain_bridging.tests) on every pair of ends across 3 in and 30 in,
  and on generated jobs that mix all the choices.
- Which of the stopgaps that tie is listed. The stopgap is compared with a plain model
  (plain_stopgap.tests) on every pair of ends across 1 1/4, 2 and 2 3/4 in, and on generated jobs
  that mix all the choices.
- Reading a typed gap, and which entries are the stubs.
- Counting and the starter kit keep the rest of the van when they save it.
- Any two of the book's 48 ends either mate, or can be joined by three straight pieces or fewer.
- Each of the 189 entry numbers still means the same material, shape and ends, so a saved van keeps
  its fittings. Each word of a bookmarked job is still understood.
- The van's search shows every row that matches, and no other. It's compared with a plain model
  (plain_lookup.tests) on every part of every word in the book, and on generated searches, some of
  which are typed into the page.
- Which look-alikes are picked, that each is alike in the way it's said to be, and that every entry
  has at least one.
- Every answer between two ends, with no narrowing, is drawn as long as its dimensions say.
  Across 120 in, every bridge's dimensions give its cut and its overall length, and mark the right
  ends.
- The notices. On drawn jobs, each gap that the page gives is cut back to, and what an empty list
  says is compared with the whole book's lists. Every kind is tried in every size.
- That a single piece shows its corrosion warning at each stage of a description, and that just the
  15 entries for copper with an iron thread show one.
- That a van that can't be read gets its notice and keeps its text, on drawn runs of damage,
  counting, a second tab and reloads.
- All that the page shows: counts against the lists that follow them, lengths and gaps, drawings, the
  address and the saved van. A test can only imitate a crash, so killing the browser was tried by
  hand.

Overflow and indexes are checked at run time wherever the compiler can't rule them out.

## What was decided where the brief is silent

- Every fitting has two ends, so there are no tees or caps.
- Chains appear once both pipes have a kind, and one of them has its size and gender too. A count is
  of all the answers together, so "Any" kind can count fewer than a named kind.
- A chain has two pieces, or three where every pair that you've allowed between the same ends has a
  drawback that the three don't. So a choice can raise a count as well as lower it.
- A chain has one elbow at most. An assembly that fits either way round is listed once.
- A chain has no needless piece or run of pieces, which is one that could simply be left out. It's
  needed if it supplies the shape that you asked for, or if it keeps copper off iron: the chain has
  no corrosion warning, and what would be left has one. The shorter answer is still listed.
- The corrosion warnings are "Copper meets galvanized iron" and "Not for a galvanized pipe". Trading
  one for the other doesn't make a piece needed.
- A material applies to every piece of a chain, and a shape to at least one. The van has to hold
  enough of each entry, since a chain may need two.
- Chains that choke the flow, or that screw a copper piece to a galvanized one, get a caution and
  come last. Otherwise straight comes before bent, and short before long.
- Lengths run along the center line, and through an elbow they go via its corner.
- Choosing a kind drops a size that the kind isn't made in. If you choose such a size afterward, the
  page says that the book has none, in place of the notices that the pipes mate or that nothing fits.
- An end shows three look-alikes at most, with one fitting for each wrong end, and none that goes on
  the entry's other end. So No. 253 gets no warning about hose swivels.
- When a heading's list is empty, and wouldn't be with any material, shape and stock, the page says
  how many it would then show, counting a stopgap as a chain. It doesn't say why the list is empty.
- Before chains appear there are no headings, and "No single piece fits that description" takes in
  your material, shape and stock as well as your pipes.
- "None of the usual" pieces or chains leaves out those with an elbow or a stub, as a gap does.
- A bridge has just one stub, so none of its other fittings is a stub.
- The gap is read at Enter or on leaving its field. If that changes the answers, a press on one of
  the old ones may miss. Refused text stays in the field, while the earlier gap stays in force.
- A gap may also be typed as .375, 19/8 or 14 IN, but not as 14 9/8, 14-3/8 or 14". A gap in an
  address that would be refused is passed over.
- A sample job and "What goes on it" each start a new job, and so clear the gap as they do the
  narrowing. "Allow any material, shape and stock" keeps it.
- If a stopgap's numbers fit in either order, the same assembly is listed whichever pipe is in the
  wall. Between like pipes it starts from its lower number, until you swap them.
- Both least gaps are for the material, shape and stock that you've chosen.
- A bridge is drawn with 1 1/4 in of bare tube at most, and with a break if there's more.
- With "Only what I carry" ticked, an entry that runs out keeps its row until that's ticked afresh.
- In the van's search, 3/4 is a word like any other. So a 3 by itself finds the ⅜ and ¾ in entries as
  well as the 300s. The words needn't come from the same end: "1 in iron" finds any entry with both.
- A saved van that can't be read gets a notice in its chapter and in every entry, and its text is kept
  in the browser. The notice stays in that tab until it's reloaded, whichever tab counts meanwhile.
- Two tabs that count at the same instant may lose a press.

## Limits

- A choke brings no stopgap. Between two ½ in iron female threads, across 1 in, the only answer is
  231 + 251, which chokes, though 212 + 222 is just 1/8 in over.
- A missed space in a gap isn't caught, so 11/2 is taken as 5 1/2 in. The field shows what it took.
- An answer doesn't repeat its pieces' notes. Only No. 831's entry says "Cold water only".
- On a phone under 390 px wide, "Empty it" may open on top of "Empty the van". A slow second tap
  then empties the van, which can't be undone.
- In a high-contrast theme, nothing marks the chosen options.
- Printing an entry also prints the job behind it, inked dark.
- The arrow keys choose each kind that they pass. So passing Garden hose drops any size but ¾ in, and
  a gap then stops applying.

## The code

In site/src, rules/ has the catalog and the search, drawing/ turns fittings into SVG paths, and
notes/ has the prose. None of those has a var or a view. book.stet and stock.stet hold the state,
and views/ shows it. rules/search_lemmas.stet and rules/bridging_lemmas.stet are proof alone, and can
be skipped on a first reading.

Vans are saved by entry number, and a pattern's entries are numbered in order of size. So making a
kind in a smaller or an in-between size would renumber entries that people have saved. A test catches
that: rules/issued_numbers.txt records what each number means. Add lines to it, and never change one.

The page uses Stet's look, tabs, dialog, icons and extra/data_table. It leaves these parts:

- menus and combobox, because a facet's options and counts should all be in sight at once.
- extra/zoomable, because neighboring drawings are meant to be compared at one scale, and an entry
  shows its own large.
- tooltips and toasts, because nothing is hidden behind a hover, and each change shows in place.
- extra/data_table's matching, because it finds "male" in "female". rules/lookup.stet picks the rows.
- extra/panes, because a book's spine doesn't move.
