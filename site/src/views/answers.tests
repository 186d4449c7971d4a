import test_tabs { BrowserTab, css, open_tab }
import ../reader { bridges, chains, choose, describe, iron_to_iron, singles, stock_van }

with test_tabs

test "a chain is shown with its parts, its lengths and its drawing" {
  tab = open_tab("/")
  describe(tab, "wall", "Lead", "½ in", "Male (pipe)")
  describe(tab, "reach", "PEX crimp", "½ in", "Female (tube)")
  expect tab.is_visible("No single piece joins them.")
  expect tab.texts(css(".subhead")) == ["Single pieces 0", "Short chains 1"]
  expect chains(tab) == ["711 951"]
  expect tab.texts(css("#chains .ends"))
    == ["½ in lead clamp × ½ in iron male thread", "½ in iron female thread × ½ in PEX barb"]

  // That's 18 + 6 + 9 + 4 + 11 sixteenths, of which the pipes take the first and the last.
  expect tab.texts(css(".overall")) == ["3 in overall"]
  expect tab.texts(css(".gap")) == ["Fills a gap of 1 3/16 in."]
  expect tab.texts(css("#chains .measure")) == ["3 in"]
  expect tab.count(css("#chains g[data-material=brass]")) == 2
}

test "swapping the pipes shows the same answers reversed" {
  tab = open_tab("/")
  tab.click(each("Old iron to new copper", "A lead main to PEX", "PVC to a British tap"))
  (pieces, rows, lengths) = (singles(tab), chains(tab), tab.texts(css(".overall")))
  captions = tab.texts(css(".caption"))
  expect rows.size > 1

  tab.click("Swap the pipes")
  expect tab.texts(css(".caption")) == captions.reversed()
  expect chains(tab) == rows.map(row => row.split(' ').list().reversed().join(" "))
  expect singles(tab) == pieces and tab.texts(css(".overall")) == lengths
  tab.click("Swap the pipes")
  expect chains(tab) == rows
}

test "swapping two pipes that are alike reverses the answers too" {
  tab = open_tab("/?wall=pex-half-female&reach=pex-half-female")
  expect singles(tab) == ["901", "931"] and chains(tab) == ["941 951"]
  tab.click("Swap the pipes")
  expect singles(tab) == ["901", "931"] and chains(tab) == ["951 941"]
}

test "a swap keeps the narrowing, and turns each piece round" {
  tab = open_tab("/?wall=lead-half-male&reach=pex-female&only=brass-coupling")
  ends = tab.texts(css("#chains > li:first-child .ends"))
  expect chains(tab) == ["711 202 941", "711 202 942", "701 731 941", "701 731 942"]
  tab.click("Swap the pipes")
  expect chains(tab) == ["941 202 711", "942 202 711", "941 731 701", "942 731 701"]
  expect tab.texts(css("#chains > li:first-child .ends"))
    == ends.reversed().map(pair => pair.split_text(" × ").list().reversed().join(" × "))
}

fn shown(tab: BrowserTab) -> Int {
  tab.count(css("#singles > li")) + tab.count(css("#chains > li")) + tab.count(css("#bridges > li"))
}

fn expect_true_counts(tab: BrowserTab) {
  for facet in [
    "kind-wall", "size-wall", "gender-wall", "kind-reach", "size-reach", "gender-reach", "material",
    "shape", "stock",
  ] {
    for i, count in tab.texts(css("#{facet} .count")) {
      option = css("#{facet} label:nth-of-type({i + 1}) input")
      was_chosen = tab.is_checked(option)
      tab.click(option)
      expect "{shown(tab)}" == count and tab.texts(css("#total"))[0].starts_with("{count} answer")
      if not was_chosen { tab.back() }
    }
  }
}

test "every option's count is what choosing it shows" {
  set_time_limit(120s)
  tab = open_tab(
    each(
      "/?wall=lead-half-male",
      "/?wall=copper-one-male&reach=pex-half-female",
      "/?wall=iron-half&reach=iron-half-male&only=brass",
    )
  )
  expect_true_counts(tab)
}

test "counts are what's shown with a shape chosen and a stocked van too" {
  set_time_limit(120s)
  tab = open_tab("/?wall=lead-half-male&reach=pex-female&only=union-van")
  stock_van(tab, [711, 152, 102, 941, 941, 942, 951])
  expect chains(tab) == ["711 152 941", "711 152 942"]
  expect_true_counts(tab)
}

test "pipes that mate as they are say so" {
  tab = open_tab("/?wall=iron-half-male&reach=iron-half-female")
  expect tab.is_visible("These two pipes mate as they are, and need no fitting.")
  choose(tab, "kind-reach", "British pipe")
  expect not tab.is_visible("These two pipes mate as they are, and need no fitting.")
  expect singles(tab) == ["631"]
}

test "a dead end offers a way out, which keeps the pipes" {
  only = each("pvc-union", "van")
  tab = open_tab("/?wall=lead-half-male&reach=pex-half-female&only={only}")
  expect shown(tab) == 0
  tab.click("Allow any material, shape and stock")
  expect chains(tab) == ["711 951"]
}

test "a piece that's only missing from the van isn't said not to exist" {
  tab = open_tab("/?wall=lead-half-male&reach=copper-half-male")
  stock_van(tab, [711, 372])
  expect singles(tab) == ["721"]
  choose(tab, "stock", "In the van")
  expect singles(tab).is_empty() and chains(tab) == ["711 372"]
  expect tab.texts(css(".nothing"))[0]
    == "With any material, shape and stock, the book lists 1 single piece."
}

test "an empty list points to the whole book just when the whole book has an answer" {
  set_time_limit(120s)

  // The whole book has singles and chains for the first job, then just one of those, then neither.
  job = each(
    "wall=lead-half-male&reach=copper-half-male",
    "wall=lead-half-male&reach=pex-half-female",
    "wall=iron-half-male&reach=iron-half-female",
    "wall=lead-half-male&reach=lead-half-female",
  )
  tab = open_tab("/?{job}")
  (all_singles, all_chains) = (singles(tab).size, chains(tab).size)
  (has_singles, has_chains) = (all_singles > 0, all_chains > 0)
  for only in ["", "van", "brass", "pvc", "elbow", "adapter"] {
    tab.visit("/?{job}&only={only}")
    said = tab.texts(css(".nothing")).join(" ")
    expect said.contains("No single piece") == not has_singles
    expect said.contains("lists {all_singles} single") == (has_singles and singles(tab).is_empty())
    expect said.contains("There’s no chain") == (not has_chains and chains(tab).is_empty())
    expect said.contains("lists {all_chains} chain") == (has_chains and chains(tab).is_empty())
  }
}

test "a chain that will corrode or choke carries a caution" {
  tab = open_tab("/?wall=copper-half-male&reach=iron-half-female")
  for (row, cautions) in [
    ("372 212", ""),
    ("372 112", "Copper meets galvanized iron, which will corrode."),
  ] {
    at = chains(tab).find(row) else panic("that chain joins them")
    expect tab.texts(css("#chains > li:nth-of-type({at + 1}) .caution")).join("") == cautions
  }

  tab.visit(iron_to_iron)
  expect chains(tab).last() == "121 241"
  expect tab.texts(css(".caution")) == ["Steps down below both pipes, which costs flow."]
}

test "copper that goes straight on a threaded pipe says when it won't do" {
  tab = open_tab("/?wall=iron-half-male&reach=copper-half-male")
  if each(false, true) { tab.click("Swap the pipes") }
  expect singles(tab) == ["372", "392", "402"]
  expect tab.count(css("#singles .proviso")) == 1
  expect tab.has_text(css("#singles > li:nth-of-type(1)"), "Not for a galvanized pipe")
}

test "the piece that keeps copper off iron is offered ahead of the pair that corrodes" {
  tab = open_tab("/?wall=iron-half-male&reach=copper-half-male&only=van")
  stock_van(tab, [102, 222, 363])
  expect chains(tab) == ["102 222 363", "102 363"] and tab.texts(css("#total")) == ["2 answers"]
  expect tab.texts(css(".overall"))[0] == "3 3/16 in overall"
  expect tab.texts(css(".gap"))[0] == "Fills a gap of 2 1/8 in."
  expect warnings(tab) == ["", "Copper meets galvanized iron, which will corrode."]
  tab.click("Swap the pipes")
  expect chains(tab) == ["363 222 102", "363 102"]
}

test "copper that's not for a galvanized pipe stays listed beside what keeps it off" {
  (carried, chain, length) = each(
    ([222, 363].list(), "222 363", "2 1/4 in overall"),
    ([202, 212, 363].list(), "212 202 363", "3 1/16 in overall"),
  )
  tab = open_tab("/?wall=iron-half-female&reach=copper-half-male&only=van")
  stock_van(tab, carried)
  expect singles(tab) == ["363"] and chains(tab) == [chain]
  expect tab.has_text(css("#singles > li"), "Not for a galvanized pipe")
  expect tab.texts(css("#chains .overall")) == [length] and warnings(tab) == [""]
}

test "the whole book offers an extension to keep a copper adapter off the pipe" {
  tab = open_tab("/?wall=iron-half-male&reach=copper-half-male")
  expect shown(tab) == 11 and tab.texts(css("#total")) == ["11 answers"]
  expect tab.texts(css("#stock .count"))[0] == "11"
  expect chains(tab)[1] == "222 372" and tab.texts(css("#chains .overall"))[1] == "2 1/8 in overall"
}

// All that each chain is marked with.
fn warnings(tab: BrowserTab) -> List<Text> {
  List.filled_by(tab.count(css("#chains > li")), i => {
    chain = "#chains > li:nth-of-type({i + 1})"
    tab.texts(css("{chain} .caution, {chain} .proviso")).join(" ")
  })
}

test "copper that's soldered to the pipes needs no such warning" {
  tab = open_tab("/?wall=copper-half-male&reach=copper-half-male")
  expect singles(tab) == ["302", "342"] and tab.count(css(".proviso")) == 0
}

test "an elbow's two legs add up to its overall length" {
  tab = open_tab("/?wall=iron-half-male&reach=copper-half-male&only=elbow")
  expect singles(tab) == ["392"]

  // From the corner it's 12 sixteenths to each joint. The thread adds 9, and the cup 8.
  expect tab.texts(css("#singles .measure")) == ["1 5/16 in", "1 1/4 in"]
  expect tab.texts(css("#singles .overall")) == ["2 9/16 in overall"]
  tab.click("Swap the pipes")
  expect tab.texts(css("#singles .measure")) == ["1 1/4 in", "1 5/16 in"]
}

test "an elbow's gap is measured via its corner, and each chain has an elbow if that's asked" {
  tab = open_tab("/?wall=iron-half-male&reach=copper-half-male&only=elbow")
  expect tab.texts(css("#total")) == ["7 answers"] and singles(tab) == ["392"]
  expect tab.texts(css("#singles .gap"))
    == ["Fills a gap of 1 1/2 in. Both are measured via the corner."]
  expect chains(tab) == ["372 352", "382 342", "402 352", "142 402", "142 372", "132 363"]
}

const iron_to_iron_needs = "A bridge needs a gap of 2 1/8 in at the least. That comes with a corrosion warning. A bridge with none needs 2 7/8 in."

// Between like pipes a bridge may be shown either way round, so this reads from the lower number.
fn either_way(tab: BrowserTab) -> List<Text> {
  bridges(tab).map(row => min(row, row.split(' ').list().reversed().join(" ")))
}

fn cuts(tab: BrowserTab) -> List<Text> { tab.texts(css("#bridges .cut")) }

test "a long gap is bridged, and each bridge says what to cut" {
  tab = open_tab("{iron_to_iron}&gap=14")
  expect tab.texts(css("#total")) == ["5 answers"]
  expect tab.texts(css(".subhead")) == ["Single pieces 0", "Short chains 0", "Cut to length 5"]
  expect bridges(tab) == [
    "402 312 402",
    "951 911 951",
    "841 801 791 801 841",
    "881 851 891 851 881",
    "241 371 311 371 241",
  ]
  expect cuts(tab) == [
    "Cut No. 312 to 12 in", "Cut No. 911 to 13 1/2 in", "Cut No. 791 to 11 7/8 in",
    "Cut No. 891 to 12 1/4 in", "Cut No. 311 to 12 1/4 in",
  ]

  expect tab.texts(css(".overall")) == List.filled(5, "15 1/8 in overall")
  expect tab.texts(css("#bridges > li:first-child .measure")) == ["cut 12 in", "15 1/8 in"]
  expect tab.count(css("#bridges .break")) == 5 and tab.count(css("#least-gap")) == 0
  expect tab.count(css(".caution, .proviso")) == 1
  expect tab.has_text(css("#bridges > li:last-child .caution"), "costs flow")
  tab.visit("{iron_to_iron}&gap=120")
  expect cuts(tab)[0] == "Cut No. 312 to 118 in"
}

test "bridges are counted and narrowed by material and shape" {
  tab = open_tab("{iron_to_iron}&gap=14")
  expect tab.texts(css("#material .count"))[..3] == ["5", "0", "4"]
  expect tab.texts(css("#shape .count"))[5..] == ["0", "5"]
  choose(tab, "shape", "Union")
  expect either_way(tab)[1] == "152 941 911 951" and cuts(tab)[1] == "Cut No. 911 to 11 7/8 in"
  tab.back()
  choose(tab, "material", "Copper")
  expect bridges(tab)[0] == "372 312 372"
  expect cuts(tab)
    == ["Cut No. 312 to 13 1/2 in"] + List<Text>.filled(3, "Cut No. 311 to 11 7/8 in")
  expect tab.texts(css(".proviso")).count(text => text.starts_with("Not for a galvanized pipe"))
    == 4
}

test "counts are what's shown across a gap too" {
  set_time_limit(480s)
  tab = open_tab(each("{iron_to_iron}&gap=2.25", "/?wall=lead-half-male&reach=pex-female&gap=30"))
  stock_van(tab, [312, 372, 372, 721, 961])
  expect_true_counts(tab)
}

test "the van's bridge is the best that it holds, and is stamped" {
  tab = open_tab("{iron_to_iron}&gap=14&only=van")
  for (carried, row, cut, provisos) in [
    ([312, 372, 402].list(), "372 312 402", "12 3/4 in", 1),
    ([312, 372, 402, 222].list(), "222 372 312 402", "11 15/16 in", 0),
    ([312, 372, 402, 402, 222].list(), "402 312 402", "12 in", 0),
  ] {
    stock_van(tab, carried)
    expect shown(tab) == 1 and either_way(tab) == [row] and cuts(tab) == ["Cut No. 312 to {cut}"]
    expect tab.count(css(".proviso")) == provisos and tab.count(css(".caution")) == 0
    expect tab.texts(css("#bridges .stamp")) == ["All in the van"]
  }

  stock_van(tab, [372, 402, 402, 222])
  expect shown(tab) == 0 and tab.count(css("#least-gap")) == 0
  expect tab.is_visible("With any material, shape and stock, the book lists 5 bridges.")
  tab.click("Allow any material, shape and stock")
  expect bridges(tab).size == 5
  expect tab.texts(css("#bridges > li:first-child .stamp")) == ["2 in the van", "2 in the van"]
}

test "each piece or chain says how far over or short it is" {
  tab = open_tab("{iron_to_iron}&gap=1")
  expect shown(tab) == 3 and singles(tab) == ["152"] and chains(tab) == ["372 382", "121 241"]
  expect tab.texts(css(".gap")) == [
    "Fills a gap of 1 in, which is exact.",
    "Fills a gap of 1 1/16 in, which is 1/16 in over.",
    "Fills a gap of 1 1/16 in, which is 1/16 in over.",
  ]

  tab.visit("{iron_to_iron}&gap=0.875")
  expect singles(tab) == ["152"] and tab.texts(css(".gap b")) == ["1/8 in over"]
  tab.visit("{iron_to_iron}&gap=1.125")
  expect tab.texts(css("#singles .gap b")) == ["1/8 in short"]
}

test "a gap that's too short for any bridge says how long it has to be" {
  tab = open_tab("{iron_to_iron}&gap=2.125")
  expect shown(tab) == 2 and bridges(tab) == ["372 312 372"]
  expect cuts(tab) == ["Cut No. 312 to 1 5/8 in"] and tab.count(css("#least-gap")) == 0
  for (gap, count) in [("1", 3), ("0.875", 1), ("2", 1), ("0.8125", 0)] {
    tab.visit("{iron_to_iron}&gap={gap}")
    expect shown(tab) == count
    expect tab.texts(css("#least-gap")) == [iron_to_iron_needs]
  }

  expect tab.texts(css(".nothing")) == [
    "None of the usual single pieces fills the gap.",
    "None of the usual chains fills the gap.",
    "No bridge fits.",
  ]
}

test "the least gap is for what's allowed, and the whole book is cited only for what fills the gap" {
  tab = open_tab("{iron_to_iron}&gap=2.125&only=van")
  stock_van(tab, [312, 402, 402])
  expect tab.texts(css("#least-gap b")) == ["3 5/8 in"]

  // The whole book has a stopgap and a bridge for this gap, and then only bridges for the next.
  expect tab.texts(css(".nothing")).map(text => text.contains("book lists")) == [false, true, true]
  tab.visit("{iron_to_iron}&gap=2.875&only=van")
  expect tab.texts(css(".nothing")).map(text => text.contains("book lists")) == [false, false, true]
  tab.visit("{iron_to_iron}&gap=1&only=van")
  expect tab.texts(css(".nothing")).map(text => text.contains("book lists")) == [true, true, false]
}

test "pipes that would mate still need their gap filled" {
  tab = open_tab("/?wall=copper-half-male&reach=copper-half-female&gap=10")
  expect not tab.screen().contains("need no fitting") and shown(tab) == 5
  expect bridges(tab)[0] == "302 312" and cuts(tab)[0] == "Cut No. 312 to 10 3/8 in"
  expect tab.texts(css(".overall"))[0] == "11 in overall"
  expect bridges(tab)[4] == "321 311 331" and cuts(tab)[4] == "Cut No. 311 to 9 7/16 in"
  expect tab.has_text(css("#bridges > li:last-child .caution"), "costs flow")
}

test "a swap reverses the bridges and keeps their cuts, and so does a reload after it" {
  tab = open_tab("/?wall=lead-three_quarters-male&reach=pex-half-female&gap=30")
  (rows, lengths) = (bridges(tab), cuts(tab))
  expect shown(tab) == 5 and rows[..3] == ["722 333 312 961", "722 313 364 951", "712 952 912 921"]
  expect lengths[..3]
    == ["Cut No. 312 to 28 5/16 in", "Cut No. 313 to 28 5/16 in", "Cut No. 912 to 28 1/2 in"]
  tab.click("Swap the pipes")
  expect bridges(tab) == rows.map(row => row.split(' ').list().reversed().join(" "))
  expect cuts(tab) == lengths
  before = tab.screen()
  tab.reload()
  expect tab.screen() == before
}

// The numbers of the chain that's stamped "Stopgap", which has to be the first.
fn stopgap(tab: BrowserTab) -> Text? {
  stamps = tab.count(css(".stamp", text: "Stopgap"))
  if stamps == 0 { return none }
  expect stamps == 1 and tab.count(css("#chains > li:first-child .stamp", text: "Stopgap")) == 1
  chains(tab)[0]
}

fn misfits(tab: BrowserTab) -> List<Text> { tab.texts(css("#chains .gap b")) }

const not_for_galvanized = "Not for a galvanized pipe, which the copper would corrode."

test "a gap that had no answer gets a stopgap, which is shown and counted like any chain" {
  tab = open_tab("{iron_to_iron}&gap=2")
  expect shown(tab) == 1 and stopgap(tab) == "102 212 202" and warnings(tab) == [""]
  expect tab.texts(css("#total")) == ["1 answer"]
  expect tab.texts(css(".subhead")) == ["Single pieces 0", "Short chains 1", "Cut to length 0"]
  expect misfits(tab) == ["exact"] and tab.texts(css(".overall")) == ["3 1/8 in overall"]
  expect tab.texts(css("#chains .measure")) == ["3 1/8 in"]
  expect tab.texts(css("#least-gap")) == [iron_to_iron_needs]
  expect tab.texts(css(".nothing"))
    == ["None of the usual single pieces fills the gap.", "No bridge fits."]

  // These are Nipple, Reducer, Elbow and Union.
  expect tab.texts(css("#shape .count"))[3..] == ["2", "1", "0", "0"]
  choose(tab, "shape", "Reducer")
  expect shown(tab) == 1 and stopgap(tab) == "102 243 233"
  choose(tab, "shape", "Nipple")
  expect shown(tab) == 2 and stopgap(tab) is none
}

test "a stopgap is listed beside a bridge that corrodes, until some bridge doesn't" {
  tab = open_tab("{iron_to_iron}&gap=2.125")
  expect shown(tab) == 2 and stopgap(tab) == "202 112 202" and misfits(tab) == ["exact"]
  expect bridges(tab) == ["372 312 372"] and cuts(tab) == ["Cut No. 312 to 1 5/8 in"]
  tab.visit("{iron_to_iron}&gap=2.8125")
  expect stopgap(tab) == "102 212 152"
  tab.visit("{iron_to_iron}&gap=2.875")
  expect shown(tab) == 2 and stopgap(tab) is none
  expect bridges(tab) == ["951 911 951", "372 312 372"]
}

test "a stopgap comes ahead of a usual chain that corrodes" {
  tab = open_tab("{iron_to_iron}&gap=1.9375")
  expect shown(tab) == 2 and stopgap(tab) == "152 222" and misfits(tab)[0] == "1/8 in short"
  expect chains(tab)[1] == "382 402" and warnings(tab) == ["", not_for_galvanized]
  expect tab.texts(css(".subhead"))[1] == "Short chains 2"
}

test "there's no stopgap if nothing fills the gap, if something good does, or with no gap" {
  (gap, count) = each(("0.8125", 0), ("1", 3), ("", 10))
  tab = open_tab("{iron_to_iron}&gap={gap}")
  expect shown(tab) == count and stopgap(tab) is none
}

test "the van has to hold every piece of its stopgap" {
  tab = open_tab("{iron_to_iron}&gap=2.125&only=van")
  stock_van(tab, [102, 102, 212])
  expect shown(tab) == 1 and stopgap(tab) == "102 212 102" and misfits(tab) == ["1/16 in over"]
  expect tab.texts(css("#chains .stamp")) == ["All in the van", "Stopgap"]
  stock_van(tab, [102, 212])
  expect shown(tab) == 0
  tab.click("Allow any material, shape and stock")
  tab.visit("{iron_to_iron}&gap=2")
  expect tab.texts(css("#chains .stamp")) == ["Stopgap", "1 in the van", "1 in the van"]
}

test "a stopgap that corrodes is listed only if there's no other answer" {
  tab = open_tab("{iron_to_iron}&gap=1.75&only=copper")
  expect shown(tab) == 1 and stopgap(tab) == "382 302 382" and warnings(tab) == [not_for_galvanized]
  stock_van(tab, [382, 382, 302, 402])
  choose(tab, "material", "Any")
  choose(tab, "stock", "In the van")
  expect shown(tab) == 1 and stopgap(tab) is none
  expect chains(tab) == ["382 402"] and warnings(tab) == [not_for_galvanized]
}

test "iron reaches copper by a stopgap, and a swap reverses it" {
  job = "/?wall=iron-half-male&reach=copper-half-male"
  tab = open_tab("{job}&gap=1.6875")
  expect shown(tab) == 1 and stopgap(tab) == "222 402" and misfits(tab) == ["1/8 in over"]
  tab.visit("{job}&gap=2.0625")
  expect shown(tab) == 3 and stopgap(tab) == "102 212 372" and misfits(tab)[0] == "exact"
  expect chains(tab)[1] == "152 363"
  expect warnings(tab) == ["", "Copper meets galvanized iron, which will corrode."]
  expect bridges(tab) == ["372 312 302"] and cuts(tab) == ["Cut No. 312 to 1 11/16 in"]
  tab.click("Swap the pipes")
  expect stopgap(tab) == "372 212 102" and chains(tab) == ["372 212 102", "363 152"]
}

test "pipes that would mate get a stopgap too, even one that chokes" {
  job = "/?wall=iron-half-male&reach=iron-half-female"
  tab = open_tab("{job}&gap=1.1875")
  expect shown(tab) == 1 and stopgap(tab) == "102 212" and misfits(tab) == ["1/16 in over"]
  tab.visit("{job}&gap=0.75")
  expect shown(tab) == 1 and stopgap(tab) == "241 231"
  expect warnings(tab) == ["Steps down below both pipes, which costs flow."]
}

test "a choke brings no stopgap" {
  tab = open_tab("/?wall=iron-half-female&reach=iron-half-female&gap=1")
  expect shown(tab) == 1 and chains(tab) == ["231 251"] and stopgap(tab) is none
  expect misfits(tab) == ["1/16 in short"]
  expect warnings(tab) == ["Steps down below both pipes, which costs flow."]
  choose(tab, "shape", "Adapter")
  expect shown(tab) == 1 and chains(tab) == ["212 222"] and stopgap(tab) is none
  expect misfits(tab) == ["1/8 in over"] and warnings(tab) == [""]
}

test "between like pipes a swap reverses the stopgap, and a reload keeps it so" {
  tab = open_tab("{iron_to_iron}&gap=2")
  expect stopgap(tab) == "102 212 202"
  tab.click("Swap the pipes")
  expect stopgap(tab) == "202 212 102"
  tab.reload()
  expect stopgap(tab) == "202 212 102"
  tab.click("Swap the pipes")
  expect stopgap(tab) == "102 212 202"
}
