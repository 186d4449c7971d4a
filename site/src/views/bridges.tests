// The bridges under "Cut to length".
import test_tabs { BrowserTab, css, open_tab }
import ../reader { bridges, chains, choose, cuts, iron_to_iron, shown, stock_van }

with test_tabs

// Between like pipes a bridge may be shown either way round, so this reads from the lower number.
fn either_way(tab: BrowserTab) -> List<Text> {
  bridges(tab).map(row => min(row, row.split(' ').list().reversed().join(" ")))
}

test "a long gap is bridged, and each bridge says what to cut" {
  tab = open_tab("{iron_to_iron}&gap=14")
  expect tab.texts(css("#total")) == ["5 answers"]
  expect tab.texts(css(".subhead")) == ["Single pieces 0", "Short chains 0", "Cut to length 5"]
  expect bridges(tab) == [
    "402 312 402",
    "951 911 951",
    "841 801 791 801 841",
    "881 851 891 851 881",
    "241 371 311 371 241",
  ]
  expect cuts(tab) == [
    "Cut No. 312 to 12 in", "Cut No. 911 to 13 1/2 in", "Cut No. 791 to 11 7/8 in",
    "Cut No. 891 to 12 1/4 in", "Cut No. 311 to 12 1/4 in",
  ]

  expect tab.texts(css(".overall")) == List.filled(5, "15 1/8 in overall")
  expect tab.texts(css("#bridges > li:first-child .measure")) == ["cut 12 in", "15 1/8 in"]
  expect tab.count(css("#bridges .break")) == 5 and tab.count(css("#least-gap")) == 0
  expect tab.count(css(".caution, .not-for-galvanized")) == 1
  expect tab.has_text(css("#bridges > li:last-child .caution"), "costs flow")
  tab.visit("{iron_to_iron}&gap=120")
  expect cuts(tab)[0] == "Cut No. 312 to 118 in"
}

test "bridges are counted and narrowed by material and shape" {
  tab = open_tab("{iron_to_iron}&gap=14")
  expect tab.texts(css("#material .count"))[..3] == ["5", "0", "4"]
  expect tab.texts(css("#shape .count"))[5..] == ["0", "5"]
  choose(tab, "shape", "Union")
  expect either_way(tab)[1] == "152 941 911 951" and cuts(tab)[1] == "Cut No. 911 to 11 7/8 in"
  tab.back()
  choose(tab, "material", "Copper")
  expect bridges(tab)[0] == "372 312 372"
  expect cuts(tab)
    == ["Cut No. 312 to 13 1/2 in"] + List<Text>.filled(3, "Cut No. 311 to 11 7/8 in")
  expect tab.texts(css(".not-for-galvanized"))
      .count(text => text.starts_with("Not for a galvanized pipe"))
    == 4
}

test "the van's bridge is the best that it holds, and is stamped" {
  tab = open_tab("{iron_to_iron}&gap=14&only=van")
  for (carried, row, cut, warning_count) in [
    ([312, 372, 402].list(), "372 312 402", "12 3/4 in", 1),
    ([312, 372, 402, 222].list(), "222 372 312 402", "11 15/16 in", 0),
    ([312, 372, 402, 402, 222].list(), "402 312 402", "12 in", 0),
  ] {
    stock_van(tab, carried)
    expect shown(tab) == 1 and either_way(tab) == [row] and cuts(tab) == ["Cut No. 312 to {cut}"]
    expect tab.count(css(".not-for-galvanized")) == warning_count
      and tab.count(css(".caution")) == 0
    expect tab.texts(css("#bridges .stamp")) == ["All in the van"]
  }

  stock_van(tab, [372, 402, 402, 222])
  expect shown(tab) == 0 and tab.count(css("#least-gap")) == 0
  expect tab.is_visible("With any material, shape and stock, the book lists 5 bridges.")
  tab.click("Allow any material, shape and stock")
  expect bridges(tab).size == 5
  expect tab.texts(css("#bridges > li:first-child .stamp")) == ["2 in the van", "2 in the van"]
}

test "pipes that would mate still need their gap filled" {
  tab = open_tab("/?wall=copper-half-male&reach=copper-half-female&gap=10")
  expect not tab.screen().contains("need no fitting") and shown(tab) == 5
  expect bridges(tab)[0] == "302 312" and cuts(tab)[0] == "Cut No. 312 to 10 3/8 in"
  expect tab.texts(css(".overall"))[0] == "11 in overall"
  expect bridges(tab)[4] == "321 311 331" and cuts(tab)[4] == "Cut No. 311 to 9 7/16 in"
  expect tab.has_text(css("#bridges > li:last-child .caution"), "costs flow")
}

test "a swap reverses the bridges and keeps their cuts, and so does a reload after it" {
  tab = open_tab("/?wall=lead-three_quarters-male&reach=pex-half-female&gap=30")
  (rows, lengths) = (bridges(tab), cuts(tab))
  expect shown(tab) == 5 and rows[..3] == ["722 333 312 961", "722 313 364 951", "712 952 912 921"]
  expect lengths[..3]
    == ["Cut No. 312 to 28 5/16 in", "Cut No. 313 to 28 5/16 in", "Cut No. 912 to 28 1/2 in"]
  tab.click("Swap the pipes")
  expect bridges(tab) == rows.map(row => row.split(' ').list().reversed().join(" "))
  expect cuts(tab) == lengths
  before = tab.screen()
  tab.reload()
  expect tab.screen() == before
}
