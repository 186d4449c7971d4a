# Reviews

## 2027-01-08, at 3727ff0

Two small bugs, both in notices. I found no wrong piece, length, cut or count.

### What was tried

All of it was on the built page, in Chromium, served from a subfolder.

- 4,335 random jobs, against a model written for this review. They mixed gaps, partly described
  pipes, material, shape and three vans, and had 252 stopgaps and 2,460 bridges. The pieces, order,
  lengths, cuts, warnings and least gaps all agreed, with ties broken as README.md says. A third of
  the jobs were then swapped, and in a third an option was chosen and checked against its count.
  The slowest job took 1.5 s.
- 42 ways of typing a gap. Typing one and then at once clicking or tapping something else, going
  Back or reloading. Addresses that make no sense.
- The van: quick and double presses, a second tab, a killed browser, seven saves that were damaged
  or odd, and 20 odd searches.
- The length and look-alikes of all 189 entries, and a 119 15/16 in gap on a phone-sized screen.

### Bugs

**1. The page says that the stock rules out every chain, while the van holds one that fills the
gap.**

- Input: load the starter kit into an empty van, and open
  `?wall=iron-half-female&reach=copper-half-male&only=van&gap=2.125`.
- It did: under "Short chains", "Your material, shape or stock rules out every chain that fills the
  gap."
- Right: list no chain, as now, but don't say that. The van holds 212 + 102 + 363, which is 1/16 in
  over. It's left out because it corrodes and there's another answer. Take No. 312 *out* of the van,
  and the same page lists that chain, stamped "All in the van".

**2. A van that can't be read is replaced with no notice, if the first press is in an entry.** This
needs a damaged save, which I made by hand.

- Input: set `stet-account/:unsent/van` in local storage to `{"stock":[[102,1],[103`. Open
  `?entry=101`, press "One more", close the entry and turn to The van.
- It did: "1 piece aboard", with no notice there or on the way. The old text was kept in the browser.
- Right: the notice that the saved list couldn't be read, which README.md promises in that chapter.
  It does appear if he turns to The van before he presses.

### For the owner to decide

Each of these keeps to the rules as they're written, and could still cost a plumber something.

1. **Should the least gap say when its bridge corrodes?** From a ½ in iron male thread to a ½ in
   copper cup, across 1 in, the page says "A bridge needs a gap of 1 3/8 in at the least." If he
   cuts back to that, his only answer is 372 + 312, "Not for a galvanized pipe", and the cut can't
   be undone.
2. **Should a choke bring a stopgap too?** Between two ½ in iron female threads, across 1 in, the
   only answer is 231 + 251, which chokes. 212 + 222 is 1/8 in over and has no warning, but is shown
   only if he happens to narrow the book, as by Adapter.
3. **Should 11/2 be refused?** A missed space turns 1 1/2 into 5 1/2 in, and 14 3/8 into 17 7/8 in.
   The field shows what it took, but doesn't object, as it does to 14 9/8.
4. **Should a galvanized piece warn of a copper pipe?** Copper that's screwed to a pipe is "Not for
   a galvanized pipe". No. 102 on the same thread has no warning, though that thread may be a copper
   adapter that's already in place.

README.md's question on stopgaps that tie is still open. In 39 of the 252 stopgaps, the one listed
wasn't the lowest read from the wall, which is what the ticket asks for.

## 2027-01-08, second review, at 7c827bd

No new bug. The code hasn't changed since the review above, so its two bugs and its questions stand.

### What was tried

That review checked the search's answers, so this one looked at what's round them. All of it was on
the released page, in Chromium. Phones were emulated.

- **Drawings and notes.** All 189 cutaways by eye, the reason given for every look-alike, and the
  table of diameters. About 4,400 drawings at 320, 390, 970 and 1,400 px wide: no figure was cut off
  or lay on another, and nothing ran off the side.
- **Stale pages.** About 1,300 random steps: choices, gaps, entries, counting, Back and Forward.
  After every fifth, the options, answers, open entry and drawings matched a fresh load of the
  same address.
- **Saving the van.** With storage full or blocked, the page says that it couldn't save. A tab that
  was frozen, or that came back by Back, had another tab's counts and lost none.
- **The van's table.** Every sort, at 10 and 100 rows a page, shows each entry once. "Only what I
  carry" from the last page, a search kept across an entry, and Back while asked to empty the van.
- **Other ways of using it.** The keyboard, 200 double presses on entries' names, printing, dark and
  high-contrast themes, and a slow script. With the processor slowed six times, the slowest of seven
  jobs took 1.7 s.

### For the owner to decide

None of these breaks a written rule. The likeliest to cost something come first.

1. **Should a single piece carry its corrosion warning before chains appear?** Describe just the
   wall, as a ½ in iron male thread. No. 372 is among the answers with no warning, and its entry has
   none. Once the other pipe is a copper tube, the same piece on the same thread is "Not for a
   galvanized pipe". "What goes on it" always leads to the list that has no warnings.
2. **Should "Empty it" open away from the finger?** On a small phone it opens on top of "Empty the
   van". At 360 × 640, a second tap in the same place, 0.7 s later, emptied the van, and that can't
   be undone. The same happened at 320 × 568 and 375 × 667. A tap within 0.25 s did no harm, and
   from 390 px wide the buttons didn't overlap at any size tried.
3. **Should an answer repeat a limit from its pieces' notes?** Between two ½ in copper tubes, across
   14 in, 372 + 831 + 791 + 831 + 372 has no warning. Only No. 831's entry says "Cold water only".
4. **Should the page work in a high-contrast theme?** With forced colors, nothing marks the chosen
   options. At `?wall=iron-half-male&reach=iron-half-male&gap=14&only=copper`, every answer corrodes
   a galvanized pipe, and he can't see that Copper is chosen.
5. **Should an entry print by itself?** Printing `?wall=iron-half-male&reach=iron-half-male&entry=102`
   gives the entry, and then five sheets of the job behind it, inked dark all over. A job prints well.
6. **Should the arrow keys keep the size?** Going up from Copper sweat to Flare passes Garden hose,
   which drops ½ in, though both kinds are made in it. Any gap then stops applying.
