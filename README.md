# The Book of Fittings

This is a plumbing catalog for the moment when two pipes that were never meant to join have to be
joined. You describe the two pipes' ends and the gap between them, and the book says which pieces to
fit and how long to cut the tube.

It has 189 fittings in ten kinds of end, each with a cutaway, notes, and the look-alikes that won't
mate with it. The fittings are made up, so don't plumb a house from it.

## Starting it

The book is a web page with no server, written in Stet. Stet's pages are experimental, and this one
has been tried only in Chromium. Run these from the top of the project.

    stet run --watch    # serves the page at http://127.0.0.1:8080, and needs Node 22.15 or later
    stet test           # some of the tests need Chromium
    stet prove
    stet release        # writes site/dist, which can be served from any folder

## An example

A ½ in iron pipe with a male thread comes out of the wall, and ends 14 3/8 in from a ½ in copper
tube. On the left page, give each pipe's own end, and not the end that a fitting would need.

1. Under "Out of the wall", choose **Iron pipe**, **½ in** and **Male**.
2. Under "To be reached", choose **Copper sweat**, **½ in** and **Male (tube)**.
3. In "The gap", type **14 3/8** and press Enter.

The right page lists 5 answers under "Cut to length". The first is drawn assembled, and reads:

    15 7/16 in overall
    Cut No. 312 to 13 1/4 in
    402 Dielectric union
    312 Tube stub
    302 Sweat coupling

So screw No. 402 on the iron pipe, cut 13 1/4 in of copper tube, and join that to the far pipe with
No. 302. You can also open this job directly:

    http://127.0.0.1:8080/?wall=iron-half-male&reach=copper-half-male&gap=14.375

Click a fitting's name for its entry. The chapter **Know your ends** helps you tell what you're
looking at, and **The van** records what you carry.

## The book's words

- Two ends *mate* only if they have the same kind, the same size and opposite genders. Every fitting
  has two ends, so there are no tees or caps.
- A *job* is the two pipes, the gap, and the material, shape and stock that you narrow the book by.
  It's kept in the page's address, so Back undoes a choice and a job can be bookmarked.
- The *gap* is the straight distance between the pipes' ends. Lengths run along the center line, and
  through an elbow they go via its corner.
- A *stub* is plain tube that can be cut. The stubs are Nos. 311 to 314, 791 to 793, 891, 892, 911
  and 912.
- An *answer* is one of four things. A *single piece* joins the pipes by itself, and a *chain* is
  two or three pieces. A *bridge* has a stub that's cut to fit the gap. A *stopgap* is a chain
  that's offered as a last resort.
- An answer's pieces are *allowed* if they're in the catalog, all are of the material that you
  chose, and at least one has the shape that you chose. With "In the van" chosen, the van also has
  to hold enough of each, since an answer may need two. One stub in the van stands for any length.
- A *choke* is a joint of a smaller size than both pipes. It gets a caution that it costs flow.
- There are two *corrosion warnings*. "Copper meets galvanized iron" is for a copper piece that
  touches a galvanized one. "Not for a galvanized pipe" is for a copper piece that's screwed to one
  of your pipes.

## The rules

### Describing a job

- Every answer mates with both pipes, as far as you've described them, and its pieces are allowed.
  An assembly that fits either way round is listed once.
- Swapping the pipes gives the same answers in the same order, each one reversed, with the same
  cuts.
- The count beside an option is the number of answers, of all four sorts, that choosing it gives. A
  choice can raise a count as well as lower it, so "Any" kind can count fewer than a named kind.
- Choosing an option keeps the gap and your other choices, except that a kind drops a size that it
  isn't made in. "Allow any material, shape and stock" keeps the gap too. A sample job and an
  entry's "What goes on it" each start a new job, and so clear the gap and the narrowing.

### Single pieces and chains

- Every allowed single piece that joins the pipes is listed. A copper piece with an iron thread is
  "Not for a galvanized pipe" however little you've described, and in its entry too.
- Chains appear once both pipes have a kind, and one of them has its size and gender too. Every
  allowed chain is then listed, but for these:
  - A chain with more than one elbow is left out.
  - So is one with a *needless* piece or run of pieces, which is one that could simply be taken out.
    It's needed if it supplies your shape, or if the chain has no corrosion warning and what's left
    would have one. Trading one warning for the other doesn't make it needed. Where it is needed to
    keep copper off iron, the shorter answer is listed as well.
  - A chain of three is left out if a listed pair joins the same ends, and adds no choke, no bend
    and neither corrosion warning.
- Chains that choke, or in which copper meets galvanized iron, come last. Otherwise straight comes
  before bent, and short before long.

### Across a gap

Type the gap in inches, as 14, 14 3/8, 3/8, 19/8, 14.375 or .375, with or without "in" or "IN". It
has to be a whole number of sixteenths, from 1/16 to 120 in. Anything else is refused, including
14 9/8, 14-3/8 and 14". Refused text stays in the field while the earlier gap stays in force, and in
an address it's passed over. The gap is read at Enter or on leaving its field, and applies only
while both pipes are fully described.

Pieces *fill* the gap if they have no elbow and no stub, and their own gap is within 1/8 in of
yours. Of the single pieces and chains that the job has with no gap, just those that fill it stay,
in the same order. The page calls these the *usual* ones.

Bridges and stopgaps are exempt from the rules on needless pieces and on pairs. Both are *ranked* by
no corrosion warning first, then no choke, and then fewer pieces.

**Bridges** come last, under "Cut to length".

- A bridge is one stub and up to four other fittings, none of which is an elbow or a stub.
- The stub is no larger than the larger pipe, and is never cut shorter than its entry. The length to
  cut is the whole tube, with what goes into its joints.
- Each stub gets only its best bridges, by rank and then by the longer cut. All that tie are listed.
- The list is in order of rank, and then of the stub's number.
- A bridge is drawn with 1 1/4 in of bare tube at most, and with a break if there's more.

**One stopgap** is looked for if there's no other answer, or if every other has a corrosion warning.

- A stopgap is two or three allowed pieces that fill the gap. One that has a corrosion warning is
  listed only if there's no other answer.
- The best is chosen by rank, then by the closer fit, over or short alike, and then by the lowest
  entry numbers.
- Those numbers are read from whichever pipe gives the lower, so that the same assembly is listed
  whichever pipe is in the wall, even if its numbers fit in either order. From a ½ in iron male
  thread to a female one, across 2 1/16 in, it's 152 + 112. Between like pipes it starts from its
  lower number, until you swap them.
- It comes first under "Short chains", stamped "Stopgap", and is counted like any other chain.

### When nothing fits

- If you choose a size that the kind isn't made in, the page says that the book has none, in place
  of the notices that the pipes mate or that nothing fits.
- When a heading's list is empty, and wouldn't be with any material, shape and stock, the page says
  how many it would then show. It doesn't say why the list is empty.
- Before chains appear there are no headings, and "No single piece fits that description" takes in
  your material, shape and stock as well as your pipes.
- "None of the usual" pieces or chains leaves out elbows and stubs, even a stub of just that length.
- When no bridge fits, but an allowed one would fit a longer gap, the page gives the least such gap.
  If every allowed bridge that fits that gap has a corrosion warning, it says so. It then gives the
  least gap for an allowed bridge with none, or says that any longer gap has a warning too.

### Entries and the van

- An end shows three look-alikes at most, with one fitting for each wrong end, and none that goes on
  the entry's other end. So No. 253 gets no warning about hose swivels. A look-alike shows no
  corrosion warning.
- The van is saved in the browser. With "Only what I carry" ticked, an entry that runs out keeps its
  row until that's ticked afresh.
- The van's search finds a row just when each word that you type begins some word of its number,
  name, ends or material, in any order and in either case. A hyphen separates words as a space does.
  The words needn't come from the same end, so "1 in iron" finds any entry with both.
- In that search, a 1 by itself means the size 1 in, and a fraction can be typed as 3/4 or as ¾.
  It's a word like any other, so a 3 by itself finds the ⅜ and ¾ in entries as well as the 300s.
- A saved van that can't be read gets a notice in its chapter and in every entry, and its text is
  kept in the browser. The notice stays in that tab until it's reloaded, whichever tab counts
  meanwhile.

## Limits

- The book doesn't know what your pipes are made of, so a galvanized piece on a copper pipe's thread
  gets no warning.
- A choke brings no stopgap. Between two ½ in iron female threads, across 1 in, the only answer is
  231 + 251, which chokes, though 212 + 222 is just 1/8 in over.
- An answer doesn't repeat its pieces' notes. Only No. 831's entry says "Cold water only".
- A missed space in a gap isn't caught, so 11/2 is taken as 5 1/2 in. The field shows what it took.
- If leaving the gap's field changes the answers, a press on one of the old ones may miss.
- The arrow keys choose each kind that they pass. So passing Garden hose drops any size but ¾ in,
  and a gap then stops applying.
- Two tabs that count at the same instant may lose a press.
- On a phone under 390 px wide, "Empty it" may open on top of "Empty the van". A slow second tap
  then empties the van, which can't be undone.
- In a high-contrast theme, nothing marks the chosen options.
- Printing an entry also prints the job behind it, inked dark.

## What is proved

The proofs hold for any job, catalog and van. Those about answers are in rules/guarantees.stet.

- **For every job,** each answer mates with both pipes and is allowed, and a swap only reverses it.
  A gap changes nothing until it applies.
- **With no gap,** the single pieces and chains are just those that the rules above say to list.
- **With no gap, corrosion isn't forced.** If three allowed pieces or fewer would join two fully
  described pipes that don't mate, with one elbow at most and no corrosion warning, then some answer
  has none.
- **Across a gap,** each bridge fits exactly once it's cut, and every other answer fills it. The
  usual ones are kept as the rules say. If three allowed pieces or fewer would fill it, there's an
  answer, and if they have no corrosion warning, some answer has none.
- **A bridge** keeps to the rules on its pieces, its stub and its cut. If an allowed bridge fits,
  one on the same stub is listed, and all those listed on that stub are at least as good.
- **Both least gaps are exact.** A bridge, or a bridge with no corrosion warning, is listed at that
  gap or any longer one, and at no shorter one. It may choke. If there's no such gap, none is listed
  at any gap.
- **A stopgap** has two or three pieces, appears only across a gap, and is beaten by no other on
  rank and then on fit. It's never beside an answer with no corrosion warning, and if it has one
  itself, it's the only answer.

The rest are proved beside their code.

- Every joint mates, so sharing a size is never enough, and an overall length counts each joint's
  depth just once. The book finds every choke and every cause for a corrosion warning, and no false
  one. A single piece has a warning just when it's copper with an iron thread. (chain.stet,
  bridge.stet)
- Every option is offered, its count is right, and choosing it keeps the rest of the job as the
  rules say. (facets.stet)
- Two pipes are found to mate as they are just when both are fully described, their ends mate, and
  their kind is made in their size. Each kind and size that you've given and that isn't made is
  found once, and no other is. (query.stet)
- A look-alike is in the catalog, and neither of its ends mates with its entry. (look_alikes.stet)
- Counting a piece into or out of the van changes that entry by one, never below none, and changes
  no other. (van.stet)
- Emptying the van waits for a yes, and nothing else saves it but counting and the starter kit. This
  rests on Stet's experimental model of a page. (app.stet)

The proofs stop short of three things.

- They take the catalog's facts as given: each entry's ends, material and length, and each joint's
  depth.
- They don't say that the page hands these rules the right job and van, or shows what comes back.
  Nor do they cover its notices, or where it draws a warning.
- They say what a search gives if it finishes, and not that it will, or how soon. Overflow and
  indexes are checked at run time wherever the compiler can't rule them out.

## What is only tested

The searches are compared with slow, plain models, on generated jobs that mix all the choices and on
every pair of ends. Only that checks the first three points here.

- No single piece or chain is listed twice, and the chains are in their order. Each pair of ends is
  tried with each shape and with a van that has one of everything, and each end against each partly
  described pipe that has a kind.
- All the bridges that tie are listed, each once, and the list is in its order. Each pair is tried
  across 3 in and 30 in.
- Of the stopgaps that tie, the right one is listed. Each pair is tried across 1 1/4, 2 and 2 3/4
  in.
- A typed gap is read correctly, and the stubs are the entries named above.
- Any two of the book's 48 ends either mate, or can be joined by three straight pieces or fewer.
- Each of the 189 entry numbers still means the same material, shape and ends, so a saved van keeps
  its fittings. Each word of a bookmarked job is still understood.
- The right look-alikes are picked, each is alike in the way it's said to be, and every entry has
  one.
- Every answer between two ends, with no narrowing, is drawn as long as its dimensions say. Across
  120 in, every bridge's dimensions give its cut and its overall length, and mark the right ends.
- The notices are true. On random jobs, each gap that the page gives is cut back to, and what an
  empty list says is compared with the whole book's lists. Every kind is tried in every size.
- A single piece shows its corrosion warning at each stage of a description, and just the 15 entries
  for copper with an iron thread show one.
- The van's search shows every row that matches, and no other. It's compared with a plain model on
  every part of every word in the book, and on generated searches, some of which are typed into the
  page.
- Counting and the starter kit keep the rest of the van when they save it. A van that can't be read
  gets its notice and keeps its text, on random runs of damage, counting, a second tab and reloads.
  A test can only imitate a crash, so killing the browser was tried by hand.
- The page shows what the rules found: counts that match their lists, lengths, gaps, drawings, the
  address and the saved van. The example above is one of these tests.

## The code

It's all in site/src. book.stet and stock.stet hold the state, and views/ shows it. The other
folders have no vars or views: drawing/ turns fittings into SVG paths, notes/ has the prose, and
rules/ has the catalog and these files.

| In rules/ | What it holds |
|-|-|
| search.stet | It puts the answers together, and is the place to start. |
| searches/ | There's a file for each of the four searches, and rows.stet for what they share. |
| guarantees.stet | It states and proves the promises about answers that are listed above. |
| promises.stet | It spells out what those promises' words mean, apart from the searches' code. The two share the rule for mating, and which end of a piece faces the wall. |
| \*_lemmas.stet | These are proof alone, and can be skipped on a first reading. |
| plain_\*.tests | These are the plain models. Never merge one, or a spec function, with the code that it checks. |

Tests are beside what they test. They share the helpers in rules/samples.tests, and the page's tests
share those in reader.tests.

Vans are saved by entry number, and a pattern's entries are numbered in order of size. So making a
kind in a smaller or an in-between size would renumber entries that people have saved. A test
catches that: rules/issued_numbers.txt records what each number means. Add lines to it, and never
change one.

The page uses Stet's look, tabs, dialog, icons and extra/data_table. It leaves these parts:

- menus and combobox, because a facet's options and counts should all be in sight at once.
- extra/zoomable, because neighboring drawings are meant to be compared at one scale, and an entry
  shows its own large.
- tooltips and toasts, because nothing is hidden behind a hover, and each change shows in place.
- extra/data_table's matching, because it finds "male" in "female". rules/lookup.stet picks the
  rows.
- extra/panes, because a book's spine doesn't move.
