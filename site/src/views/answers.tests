import test_tabs { BrowserTab, css, open_tab }
import ../reader { chains, choose, describe, singles }

with test_tabs

test "a chain is shown with its parts, its lengths and its drawing" {
  tab = open_tab("/")
  describe(tab, "wall", "Lead", "½ in", "Male (pipe)")
  describe(tab, "reach", "PEX crimp", "½ in", "Female (tube)")
  expect tab.is_visible("No single piece joins them.")
  expect tab.texts(css(".subhead")) == ["Single pieces 0", "Short chains 1"]
  expect chains(tab) == ["711 951"]
  expect tab.texts(css("#chains .ends"))
    == ["½ in lead clamp × ½ in iron male thread", "½ in iron female thread × ½ in PEX barb"]

  // That's 18 + 6 + 9 + 4 + 11 sixteenths, of which the pipes take the first and the last.
  expect tab.texts(css(".overall")) == ["3 in overall"]
  expect tab.texts(css(".gap")) == ["Fills a gap of 1 3/16 in."]
  expect tab.texts(css("#chains .measure")) == ["3 in"]
  expect tab.count(css("#chains g[data-material=brass]")) == 2
}

test "swapping the pipes shows the same answers reversed" {
  tab = open_tab("/")
  tab.click(each("Old iron to new copper", "A lead main to PEX", "PVC to a British tap"))
  (pieces, rows, lengths) = (singles(tab), chains(tab), tab.texts(css(".overall")))
  captions = tab.texts(css(".caption"))
  expect rows.size > 1

  tab.click("Swap the pipes")
  expect tab.texts(css(".caption")) == captions.reversed()
  expect chains(tab) == rows.map(row => row.split(' ').list().reversed().join(" "))
  expect singles(tab) == pieces and tab.texts(css(".overall")) == lengths
  tab.click("Swap the pipes")
  expect chains(tab) == rows
}

test "swapping two pipes that are alike reverses the answers too" {
  tab = open_tab("/?wall=pex-half-female&reach=pex-half-female")
  expect singles(tab) == ["901", "931"] and chains(tab) == ["941 951"]
  tab.click("Swap the pipes")
  expect singles(tab) == ["901", "931"] and chains(tab) == ["951 941"]
}

test "a swap keeps the narrowing, and turns each piece round" {
  tab = open_tab("/?wall=lead-half-male&reach=pex-female&only=brass-coupling")
  ends = tab.texts(css("#chains > li:first-child .ends"))
  expect chains(tab) == ["711 202 941", "711 202 942", "701 731 941", "701 731 942"]
  tab.click("Swap the pipes")
  expect chains(tab) == ["941 202 711", "942 202 711", "941 731 701", "942 731 701"]
  expect tab.texts(css("#chains > li:first-child .ends"))
    == ends.reversed().map(pair => pair.split_text(" × ").list().reversed().join(" × "))
}

fn shown(tab: BrowserTab) -> Int {
  tab.count(css("#singles > li")) + tab.count(css("#chains > li"))
}

fn expect_true_counts(tab: BrowserTab) {
  for facet in [
    "kind-wall", "size-wall", "gender-wall", "kind-reach", "size-reach", "gender-reach", "material",
    "shape", "stock",
  ] {
    for i, count in tab.texts(css("#{facet} .count")) {
      option = css("#{facet} label:nth-of-type({i + 1}) input")
      was_chosen = tab.is_checked(option)
      tab.click(option)
      expect "{shown(tab)}" == count and tab.texts(css("#total"))[0].starts_with("{count} answer")
      if not was_chosen { tab.back() }
    }
  }
}

test "every option's count is what choosing it shows" {
  set_time_limit(120s)
  tab = open_tab(
    each(
      "/?wall=lead-half-male",
      "/?wall=copper-one-male&reach=pex-half-female",
      "/?wall=iron-half&reach=iron-half-male&only=brass",
    )
  )
  expect_true_counts(tab)
}

test "counts are what's shown with a shape chosen and a stocked van too" {
  set_time_limit(120s)
  tab = open_tab("/?wall=lead-half-male&reach=pex-female&only=union-van")
  tab.store(:unsent, "van", `{"stock":[[711,1],[152,1],[102,1],[941,2],[942,1],[951,1]]}`)
  expect chains(tab) == ["711 152 941", "711 152 942"]
  expect_true_counts(tab)
}

test "pipes that mate as they are say so" {
  tab = open_tab("/?wall=iron-half-male&reach=iron-half-female")
  expect tab.is_visible("These two pipes mate as they are, and need no fitting.")
  choose(tab, "kind-reach", "British pipe")
  expect not tab.is_visible("These two pipes mate as they are, and need no fitting.")
  expect singles(tab) == ["631"]
}

test "a dead end offers a way out, which keeps the pipes" {
  only = each("pvc-union", "van")
  tab = open_tab("/?wall=lead-half-male&reach=pex-half-female&only={only}")
  expect shown(tab) == 0
  tab.click("Allow any material, shape and stock")
  expect chains(tab) == ["711 951"]
}

test "a piece that's only missing from the van isn't said not to exist" {
  tab = open_tab("/?wall=lead-half-male&reach=copper-half-male")
  tab.store(:unsent, "van", `{"stock":[[711,1],[372,1]]}`)
  expect singles(tab) == ["721"]
  choose(tab, "stock", "In the van")
  expect singles(tab).is_empty() and chains(tab) == ["711 372"]
  expect tab.texts(css(".nothing"))[0]
    == "Your material, shape or stock rules out every single piece that joins them."
}

test "an empty list blames the narrowing just when the whole book has an answer" {
  set_time_limit(120s)

  // The whole book has singles and chains for the first job, then just one of those, then neither.
  job = each(
    "wall=lead-half-male&reach=copper-half-male",
    "wall=lead-half-male&reach=pex-half-female",
    "wall=iron-half-male&reach=iron-half-female",
    "wall=lead-half-male&reach=lead-half-female",
  )
  tab = open_tab("/?{job}")
  (has_singles, has_chains) = (not singles(tab).is_empty(), not chains(tab).is_empty())
  for only in ["", "van", "brass", "pvc", "elbow", "adapter"] {
    tab.visit("/?{job}&only={only}")
    said = tab.texts(css(".nothing")).join(" ")
    expect said.contains("No single piece") == not has_singles
    expect said.contains("rules out every single") == (has_singles and singles(tab).is_empty())
    expect said.contains("There’s no chain") == (not has_chains and chains(tab).is_empty())
    expect said.contains("rules out every chain") == (has_chains and chains(tab).is_empty())
  }
}

test "a chain that will corrode or choke carries a caution" {
  tab = open_tab("/?wall=copper-half-male&reach=iron-half-female")
  for (row, cautions) in [
    ("372 212", ""),
    ("372 112", "Copper meets galvanized iron, which will corrode."),
  ] {
    at = chains(tab).find(row) else panic("that chain joins them")
    expect tab.texts(css("#chains > li:nth-of-type({at + 1}) .caution")).join("") == cautions
  }

  tab.visit("/?wall=iron-half-male&reach=iron-half-male")
  expect chains(tab).last() == "121 241"
  expect tab.texts(css(".caution")) == ["Steps down below both pipes, which costs flow."]
}

test "copper that goes straight on a threaded pipe says when it won't do" {
  tab = open_tab("/?wall=iron-half-male&reach=copper-half-male")
  if each(false, true) { tab.click("Swap the pipes") }
  expect singles(tab) == ["372", "392", "402"]
  expect tab.count(css("#singles .proviso")) == 1
  expect tab.has_text(css("#singles > li:nth-of-type(1)"), "Not for a galvanized pipe")
}

test "the piece that keeps copper off iron is offered ahead of the pair that corrodes" {
  tab = open_tab("/?wall=iron-half-male&reach=copper-half-male&only=van")
  tab.store(:unsent, "van", `{"stock":[[102,1],[222,1],[363,1]]}`)
  expect chains(tab) == ["102 222 363", "102 363"] and tab.texts(css("#total")) == ["2 answers"]
  expect tab.texts(css(".overall"))[0] == "3 3/16 in overall"
  expect tab.texts(css(".gap"))[0] == "Fills a gap of 2 1/8 in."
  expect warnings(tab) == ["", "Copper meets galvanized iron, which will corrode."]
  tab.click("Swap the pipes")
  expect chains(tab) == ["363 222 102", "363 102"]
}

test "copper that's not for a galvanized pipe stays listed beside what keeps it off" {
  (carried, chain, length) = each(
    ("[222,1],[363,1]", "222 363", "2 1/4 in overall"),
    ("[202,1],[212,1],[363,1]", "212 202 363", "3 1/16 in overall"),
  )
  tab = open_tab("/?wall=iron-half-female&reach=copper-half-male&only=van")
  tab.store(:unsent, "van", "\{\"stock\":[{carried}]}")
  expect singles(tab) == ["363"] and chains(tab) == [chain]
  expect tab.has_text(css("#singles > li"), "Not for a galvanized pipe")
  expect tab.texts(css("#chains .overall")) == [length] and warnings(tab) == [""]
}

test "the whole book offers an extension to keep a copper adapter off the pipe" {
  tab = open_tab("/?wall=iron-half-male&reach=copper-half-male")
  expect shown(tab) == 11 and tab.texts(css("#total")) == ["11 answers"]
  expect tab.texts(css("#stock .count"))[0] == "11"
  expect chains(tab)[1] == "222 372" and tab.texts(css("#chains .overall"))[1] == "2 1/8 in overall"
}

// All that each chain is marked with.
fn warnings(tab: BrowserTab) -> List<Text> {
  List.filled_by(tab.count(css("#chains > li")), i => {
    chain = "#chains > li:nth-of-type({i + 1})"
    tab.texts(css("{chain} .caution, {chain} .proviso")).join(" ")
  })
}

test "copper that's soldered to the pipes needs no such warning" {
  tab = open_tab("/?wall=copper-half-male&reach=copper-half-male")
  expect singles(tab) == ["302", "342"] and tab.count(css(".proviso")) == 0
}

test "an elbow's two legs add up to its overall length" {
  tab = open_tab("/?wall=iron-half-male&reach=copper-half-male&only=elbow")
  expect singles(tab) == ["392"]

  // From the corner it's 12 sixteenths to each joint. The thread adds 9, and the cup 8.
  expect tab.texts(css("#singles .measure")) == ["1 5/16 in", "1 1/4 in"]
  expect tab.texts(css("#singles .overall")) == ["2 9/16 in overall"]
  tab.click("Swap the pipes")
  expect tab.texts(css("#singles .measure")) == ["1 1/4 in", "1 5/16 in"]
}
