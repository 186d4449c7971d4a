// How single pieces and chains are listed. The counts, the warnings, the bridges, the stopgaps and
// the notices each have a file of their own.
import test_tabs { css, open_tab }
import ../reader { chains, describe, iron_to_iron, shown, singles, stock_van }

with test_tabs

test "a chain is shown with its parts, its lengths and its drawing" {
  tab = open_tab("/")
  describe(tab, "wall", "Lead", "½ in", "Male (pipe)")
  describe(tab, "reach", "PEX crimp", "½ in", "Female (tube)")
  expect tab.is_visible("No single piece joins them.")
  expect tab.texts(css(".subhead")) == ["Single pieces 0", "Short chains 1"]
  expect chains(tab) == ["711 951"]
  expect tab.texts(css("#chains .ends"))
    == ["½ in lead clamp × ½ in iron male thread", "½ in iron female thread × ½ in PEX barb"]

  // That's 18 + 6 + 9 + 4 + 11 sixteenths, of which the pipes take the first and the last.
  expect tab.texts(css(".overall")) == ["3 in overall"]
  expect tab.texts(css(".gap")) == ["Fills a gap of 1 3/16 in."]
  expect tab.texts(css("#chains .measure")) == ["3 in"]
  expect tab.count(css("#chains g[data-material=brass]")) == 2
}

test "an elbow's two legs add up to its overall length" {
  tab = open_tab("/?wall=iron-half-male&reach=copper-half-male&only=elbow")
  expect singles(tab) == ["392"]

  // From the corner it's 12 sixteenths to each joint. The thread adds 9, and the cup 8.
  expect tab.texts(css("#singles .measure")) == ["1 5/16 in", "1 1/4 in"]
  expect tab.texts(css("#singles .overall")) == ["2 9/16 in overall"]
  tab.click("Swap the pipes")
  expect tab.texts(css("#singles .measure")) == ["1 1/4 in", "1 5/16 in"]
}

test "an elbow's gap is measured via its corner, and each chain has an elbow if that's asked" {
  tab = open_tab("/?wall=iron-half-male&reach=copper-half-male&only=elbow")
  expect tab.texts(css("#total")) == ["7 answers"] and singles(tab) == ["392"]
  expect tab.texts(css("#singles .gap"))
    == ["Fills a gap of 1 1/2 in. Both are measured via the corner."]
  expect chains(tab) == ["372 352", "382 342", "402 352", "142 402", "142 372", "132 363"]
}

test "each piece or chain says how far over or short it is" {
  tab = open_tab("{iron_to_iron}&gap=1")
  expect shown(tab) == 3 and singles(tab) == ["152"] and chains(tab) == ["372 382", "121 241"]
  expect tab.texts(css(".gap")) == [
    "Fills a gap of 1 in, which is exact.",
    "Fills a gap of 1 1/16 in, which is 1/16 in over.",
    "Fills a gap of 1 1/16 in, which is 1/16 in over.",
  ]

  tab.visit("{iron_to_iron}&gap=0.875")
  expect singles(tab) == ["152"] and tab.texts(css(".gap b")) == ["1/8 in over"]
  tab.visit("{iron_to_iron}&gap=1.125")
  expect tab.texts(css("#singles .gap b")) == ["1/8 in short"]
}

test "an answer is stamped only when the van has all of it" {
  tab = open_tab("/?wall=lead-three_quarters-male&reach=pex-half-female&chapter=van")
  tab.click("Load a starter kit")
  tab.click("Fittings")
  expect chains(tab) == ["712 243 951", "712 123 941"]
  expect tab.texts(css("#chains > li:nth-of-type(1) .stamp")) == ["1 in the van", "1 in the van"]
  expect tab.texts(css("#chains > li:nth-of-type(2) .stamp")) == ["All in the van"]
}

test "a chain isn't stamped while the van has one of an entry that it needs twice" {
  tab = open_tab("/?wall=lead-half-male&reach=lead-half-male&only=nipple")
  at = chains(tab).find("721 312 721") else panic("that chain joins them")
  stamps = css("#chains > li:nth-of-type({at + 1}) .stamp")
  stock_van(tab, [721, 312])
  expect tab.texts(stamps) == ["1 in the van", "1 in the van", "1 in the van"]
  stock_van(tab, [721, 721, 312])
  expect tab.texts(stamps) == ["All in the van"]
}

test "swapping the pipes shows the same answers reversed" {
  tab = open_tab("/")
  tab.click(each("Old iron to new copper", "A lead main to PEX", "PVC to a British tap"))
  (pieces, rows, lengths) = (singles(tab), chains(tab), tab.texts(css(".overall")))
  captions = tab.texts(css(".caption"))
  expect rows.size > 1

  tab.click("Swap the pipes")
  expect tab.texts(css(".caption")) == captions.reversed()
  expect chains(tab) == rows.map(row => row.split(' ').list().reversed().join(" "))
  expect singles(tab) == pieces and tab.texts(css(".overall")) == lengths
  tab.click("Swap the pipes")
  expect chains(tab) == rows
}

test "swapping two pipes that are alike reverses the answers too" {
  tab = open_tab("/?wall=pex-half-female&reach=pex-half-female")
  expect singles(tab) == ["901", "931"] and chains(tab) == ["941 951"]
  tab.click("Swap the pipes")
  expect singles(tab) == ["901", "931"] and chains(tab) == ["951 941"]
}

test "a swap keeps the narrowing, and turns each piece round" {
  tab = open_tab("/?wall=lead-half-male&reach=pex-female&only=brass-coupling")
  ends = tab.texts(css("#chains > li:first-child .ends"))
  expect chains(tab) == ["711 202 941", "711 202 942", "701 731 941", "701 731 942"]
  tab.click("Swap the pipes")
  expect chains(tab) == ["941 202 711", "942 202 711", "941 731 701", "942 731 701"]
  expect tab.texts(css("#chains > li:first-child .ends"))
    == ends.reversed().map(pair => pair.split_text(" × ").list().reversed().join(" × "))
}
