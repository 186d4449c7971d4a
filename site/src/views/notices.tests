// What the page says beside its lists has to be true of the job.
import test_tabs { BrowserTab, css, open_tab }
import ../reader { bridges, chains, choose }

with test_tabs

const iron_to_cup = "/?wall=iron-half-male&reach=copper-half-female"

fn least_gap(tab: BrowserTab) -> Text { tab.texts(css("#least-gap")).join(" ") }

test "a least gap that leads to corrosion says so, and gives the gap that doesn't" {
  tab = open_tab("{iron_to_cup}&gap=1")
  is_swapped = each(false, true)
  if is_swapped { tab.click("Swap the pipes") }
  expect tab.texts(css("#total")) == ["1 answer"]
  expect chains(tab) == [if is_swapped { "382 222" } else { "222 382" }]
  expect least_gap(tab)
    == "A bridge needs a gap of 1 3/8 in at the least. That comes with a corrosion warning. A bridge with none needs 2 1/8 in."

  tab.visit("{iron_to_cup}&gap=2.0625")
  expect bridges(tab) == ["372 312"] and tab.count(css("#bridges .proviso")) == 1
  expect least_gap(tab) == ""
  tab.visit("{iron_to_cup}&gap=2.125")
  expect bridges(tab) == ["402 312"] and tab.count(css("#bridges .proviso, .caution")) == 0
  expect tab.texts(css("#bridges .cut")) == ["Cut No. 312 to 1 5/8 in"]
}

test "the gap that avoids corrosion is for the material and the stock, and there may be none" {
  corrodes = "A bridge needs a gap of 1 3/8 in at the least. That comes with a corrosion warning."
  tab = open_tab("{iron_to_cup}&gap=1&only=copper")
  expect least_gap(tab) == "{corrodes} So does any longer gap."
  choose(tab, "material", "Any")
  choose(tab, "stock", "In the van")
  tab.store(:unsent, "van", `{"stock":[[372,1],[312,1]]}`)
  expect least_gap(tab) == "{corrodes} So does any longer gap."
  tab.store(:unsent, "van", `{"stock":[[372,1],[312,1],[222,1]]}`)
  expect least_gap(tab) == "{corrodes} A bridge with none needs 2 3/16 in."
}

test "nothing is added to a least gap whose bridge doesn't corrode" {
  tab = open_tab("/?wall=copper-half-male&reach=copper-half-male&gap=0.125")
  expect least_gap(tab) == "A bridge needs a gap of 1 7/8 in at the least."
}
