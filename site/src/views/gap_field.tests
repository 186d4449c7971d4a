import test_tabs { BrowserTab, css, open_tab, wait }
import ../reader { bridges, chains, choose, iron_to_iron, singles }

with test_tabs

fn give(tab: BrowserTab, typed: Str) {
  tab.type("The gap", typed)
  tab.press("enter")
}

fn is_refused(tab: BrowserTab) -> Bool {
  is_said = tab.is_visible("Not taken. Give whole sixteenths, from 1/16 to 120 in.")
  expect is_said == (tab.attribute("The gap", "aria-invalid") == "true")
  is_said
}

fn answers(tab: BrowserTab) -> List<Text> { tab.texts(css("#answers")) }

test "each way of typing a gap gives the same job" {
  tab = open_tab("/?wall=copper-half-male&reach=copper-half-male")
  give(tab, each("6 1/4", "6.25", "6 1/4 in"))
  expect tab.value("The gap") == "6 1/4" and not is_refused(tab) and tab.is_focused("The gap")
  expect bridges(tab)[0] == "302 312 302" and tab.texts(css(".cut"))[0] == "Cut No. 312 to 6 in"
}

test "anything else is refused beside the field, and changes nothing" {
  tab = open_tab("/?wall=copper-half-male&reach=copper-half-male&gap=6.25")
  (address, before) = (tab.address(), answers(tab))
  for typed in ["0", "-3", "6.3", "1/3", "1/0", "120 1/16", "six"] {
    give(tab, typed)
    expect is_refused(tab) and tab.value("The gap") == typed
    expect tab.address() == address and answers(tab) == before
  }

  give(tab, "6 1/4")
  expect not is_refused(tab) and tab.address() == address
}

test "a missed space is taken as it's typed, and a hyphen for a space is refused" {
  tab = open_tab("/?wall=copper-half-male&reach=copper-half-male")
  give(tab, "11/2")
  expect tab.value("The gap") == "5 1/2" and tab.texts(css("#total")) == ["5 answers"]
  expect bridges(tab)[0] == "302 312 302" and tab.texts(css(".cut"))[0] == "Cut No. 312 to 5 1/4 in"
  before = answers(tab)
  give(tab, "14-3/8")
  expect is_refused(tab) and answers(tab) == before
}

test "an empty field means no gap" {
  tab = open_tab(iron_to_iron)
  before = answers(tab)
  give(tab, "14")
  expect bridges(tab).size == 5
  give(tab, each("", "  "))
  expect answers(tab) == before and tab.value("The gap") == "" and not is_refused(tab)
}

test "Back, Swap, a choice and a reload keep the gap, and Start over clears it" {
  tab = open_tab(iron_to_iron)
  give(tab, "14 3/8")
  give(tab, "30")
  tab.back()
  expect tab.value("The gap") == "14 3/8"
  tab.click("Swap the pipes")
  choose(tab, "material", "Copper")
  tab.click("The van")
  tab.click("Fittings")
  tab.reload()
  expect tab.value("The gap") == "14 3/8"
    and tab.texts(css(".cut"))[0] == "Cut No. 312 to 13 7/8 in"
  tab.click("Start over")
  expect tab.value("The gap") == "" and tab.is_disabled("Start over")
}

test "a sample job clears the gap and the narrowing" {
  tab = open_tab("/")
  choose(tab, "material", "Brass")
  give(tab, "14")
  tab.click("A lead main to PEX")
  expect tab.value("The gap") == "" and tab.texts(css("#material .chosen .choice")) == ["Any"]
  expect tab.texts(css("#total")) == ["2 answers"] and chains(tab) == ["712 243 951", "712 123 941"]
}

test "refused text goes when the job starts over, or when Back brings another gap" {
  tab = open_tab("/")
  give(tab, "six")
  tab.click("Start over")
  expect tab.value("The gap") == "" and not is_refused(tab)
  give(tab, "14")
  give(tab, "30")
  give(tab, "six")
  choose(tab, "material", "Copper")
  expect is_refused(tab)
  tab.back()
  tab.back()
  expect tab.value("The gap") == "14" and not is_refused(tab)
}

test "a gap is kept, and isn't used, while a pipe isn't fully described" {
  tab = open_tab("/?wall=iron-half&reach=iron-half-male")
  usual = (singles(tab), chains(tab), tab.texts(css(".gap")))
  tab.visit("{iron_to_iron}&gap=14")
  bridged = answers(tab)
  choose(tab, "gender-wall", "Any")
  expect (singles(tab), chains(tab), tab.texts(css(".gap"))) == usual and bridges(tab).is_empty()
  expect tab.value("The gap") == "14" and tab.texts(css("#gender-wall .count"))[1] == "5"
  expect tab.is_visible("Not used yet. The gap needs both pipes fully described.")
  choose(tab, "gender-wall", "Male")
  expect answers(tab) == bridged and not tab.screen().contains("fully described")
}

test "a press on a choice takes the gap that was just typed, and the choice too" {
  set_time_limit(120s)
  (typed, cuts) = each(("14", 4), ("six", 0))
  tab = open_tab(iron_to_iron)
  tab.resize(each(360, 1280), 900)
  tab.type("The gap", typed)
  tab.point_at(css("#material label:nth-of-type(3) input"), 10.0, 10.0)
  tab.pointer_down()
  wait(200ms)
  tab.pointer_up()
  wait(1s)
  expect tab.texts(css("#material .chosen .choice")) == ["Copper"]
  expect bridges(tab).size == cuts and tab.value("The gap") == typed
}

test "a gap that isn't used yet doesn't move the right-hand page from under a press" {
  set_time_limit(120s)
  tab = open_tab(each("/", "/?chapter=van"))
  tab.resize(1280, 900)
  tab.type("The gap", "0.5")
  tab.click(if tab.address() == "/" { "511 Compression connector" } else { "101 Banded coupling" })
  expect tab.count(css("#entry-title")) == 1
  tab.click("Close")
  expect tab.value("The gap") == "1/2"
  tab.back()
  tab.back()
  tab.back()
  expect tab.value("The gap") == ""
}
