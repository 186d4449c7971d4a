// The stopgap, which comes first under "Short chains".
import test_tabs { css, open_tab }
import ../reader {
  bridges, chains, choose, cuts, iron_to_iron, misfits, shown, stock_van, stopgap, warnings,
}

with test_tabs

const not_for_galvanized = "Not for a galvanized pipe, which the copper would corrode."

test "a gap that had no answer gets a stopgap, which is shown and counted like any chain" {
  tab = open_tab("{iron_to_iron}&gap=2")
  expect shown(tab) == 1 and stopgap(tab) == "102 212 202" and warnings(tab) == [""]
  expect tab.texts(css("#total")) == ["1 answer"]
  expect tab.texts(css(".subhead")) == ["Single pieces 0", "Short chains 1", "Cut to length 0"]
  expect misfits(tab) == ["exact"] and tab.texts(css(".overall")) == ["3 1/8 in overall"]
  expect tab.texts(css("#chains .measure")) == ["3 1/8 in"]

  // These are Nipple, Reducer, Elbow and Union.
  expect tab.texts(css("#shape .count"))[3..] == ["2", "1", "0", "0"]
  choose(tab, "shape", "Reducer")
  expect shown(tab) == 1 and stopgap(tab) == "102 243 233"
  choose(tab, "shape", "Nipple")
  expect shown(tab) == 2 and stopgap(tab) is none
}

test "a stopgap is listed beside a bridge that corrodes, until some bridge doesn't" {
  tab = open_tab("{iron_to_iron}&gap=2.125")
  expect shown(tab) == 2 and stopgap(tab) == "202 112 202" and misfits(tab) == ["exact"]
  expect bridges(tab) == ["372 312 372"] and cuts(tab) == ["Cut No. 312 to 1 5/8 in"]
  tab.visit("{iron_to_iron}&gap=2.8125")
  expect stopgap(tab) == "102 212 152"
  tab.visit("{iron_to_iron}&gap=2.875")
  expect shown(tab) == 2 and stopgap(tab) is none
  expect bridges(tab) == ["951 911 951", "372 312 372"]
}

test "a stopgap comes ahead of a usual chain that corrodes" {
  tab = open_tab("{iron_to_iron}&gap=1.9375")
  expect shown(tab) == 2 and stopgap(tab) == "152 222" and misfits(tab)[0] == "1/8 in short"
  expect chains(tab)[1] == "382 402" and warnings(tab) == ["", not_for_galvanized]
  expect tab.texts(css(".subhead"))[1] == "Short chains 2"
}

test "there's no stopgap if nothing fills the gap, if something good does, or with no gap" {
  (gap, count) = each(("0.8125", 0), ("1", 3), ("", 10))
  tab = open_tab("{iron_to_iron}&gap={gap}")
  expect shown(tab) == count and stopgap(tab) is none
}

test "a choke brings no stopgap" {
  tab = open_tab("/?wall=iron-half-female&reach=iron-half-female&gap=1")
  expect shown(tab) == 1 and chains(tab) == ["231 251"] and stopgap(tab) is none
  expect misfits(tab) == ["1/16 in short"]
  expect warnings(tab) == ["Steps down below both pipes, which costs flow."]
  choose(tab, "shape", "Adapter")
  expect shown(tab) == 1 and chains(tab) == ["212 222"] and stopgap(tab) is none
  expect misfits(tab) == ["1/8 in over"] and warnings(tab) == [""]
}

test "a stopgap that corrodes is listed only if there's no other answer" {
  tab = open_tab("{iron_to_iron}&gap=1.75&only=copper")
  expect shown(tab) == 1 and stopgap(tab) == "382 302 382" and warnings(tab) == [not_for_galvanized]
  stock_van(tab, [382, 382, 302, 402])
  choose(tab, "material", "Any")
  choose(tab, "stock", "In the van")
  expect shown(tab) == 1 and stopgap(tab) is none
  expect chains(tab) == ["382 402"] and warnings(tab) == [not_for_galvanized]
}

test "the van has to hold every piece of its stopgap" {
  tab = open_tab("{iron_to_iron}&gap=2.125&only=van")
  stock_van(tab, [102, 102, 212])
  expect shown(tab) == 1 and stopgap(tab) == "102 212 102" and misfits(tab) == ["1/16 in over"]
  expect tab.texts(css("#chains .stamp")) == ["All in the van", "Stopgap"]
  stock_van(tab, [102, 212])
  expect shown(tab) == 0
  tab.click("Allow any material, shape and stock")
  tab.visit("{iron_to_iron}&gap=2")
  expect tab.texts(css("#chains .stamp")) == ["Stopgap", "1 in the van", "1 in the van"]
}

test "pipes that would mate get a stopgap too, even one that chokes" {
  job = "/?wall=iron-half-male&reach=iron-half-female"
  tab = open_tab("{job}&gap=1.1875")
  expect shown(tab) == 1 and stopgap(tab) == "102 212" and misfits(tab) == ["1/16 in over"]
  tab.visit("{job}&gap=0.75")
  expect shown(tab) == 1 and stopgap(tab) == "241 231"
  expect warnings(tab) == ["Steps down below both pipes, which costs flow."]
}

test "iron reaches copper by a stopgap, and a swap reverses it" {
  job = "/?wall=iron-half-male&reach=copper-half-male"
  tab = open_tab("{job}&gap=1.6875")
  expect shown(tab) == 1 and stopgap(tab) == "222 402" and misfits(tab) == ["1/8 in over"]
  tab.visit("{job}&gap=2.0625")
  expect shown(tab) == 3 and stopgap(tab) == "102 212 372" and misfits(tab)[0] == "exact"
  expect chains(tab)[1] == "152 363"
  expect warnings(tab) == ["", "Copper meets galvanized iron, which will corrode."]
  expect bridges(tab) == ["372 312 302"] and cuts(tab) == ["Cut No. 312 to 1 11/16 in"]
  tab.click("Swap the pipes")
  expect stopgap(tab) == "372 212 102" and chains(tab) == ["372 212 102", "363 152"]
}

test "between like pipes a swap reverses the stopgap, and a reload keeps it so" {
  tab = open_tab("{iron_to_iron}&gap=2")
  expect stopgap(tab) == "102 212 202"
  tab.click("Swap the pipes")
  expect stopgap(tab) == "202 212 102"
  tab.reload()
  expect stopgap(tab) == "202 212 102"
  tab.click("Swap the pipes")
  expect stopgap(tab) == "102 212 202"
}
