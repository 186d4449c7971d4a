// The cautions and corrosion warnings, on answers, on cards and in entries.
import random
import test_tabs { BrowserTab, css, open_tab }
import ../reader { chains, iron_to_iron, shown, singles, stock_van, warnings }
import ../rules/catalog { fittings }
import ../rules/samples { entry }

with test_tabs

const warning = "Not for a galvanized pipe"

// The entries that are copper and have an iron thread. They're typed out so that the list
// doesn't rest on the code that picks them.
const threaded_copper = [361, 362, 363, 364, 365, 366, 367, 371, 372, 373, 374, 381, 382, 383, 384]

// The single pieces that are listed with the warning.
fn warned(tab: BrowserTab) -> List<Int> {
  var numbers = List<Int>()
  for i, number in singles(tab) {
    if tab.has_text(css("#singles > li:nth-of-type({i + 1})"), warning) {
      numbers.push(number.to_int() else panic("it's a number"))
    }
  }

  numbers
}

test "copper on an iron thread has its warning before both pipes are described" {
  set_time_limit(120s)
  (job, count, numbers) = each(
    ("wall=iron-half-male", 24, [372, 382].list()),
    ("wall=copper-half-male", 15, [363, 372].list()),
    ("", 189, threaded_copper.list()),
  )
  tab = open_tab("/?{job}")
  expect singles(tab).size == count and warned(tab) == numbers
}

test "an entry has the warning that its piece would" {
  (number, is_warned) = each((372, true), (302, false), (402, false), (102, false))
  tab = open_tab("/?wall=iron-half-male&entry={number}")
  expect tab.has_text(css("#entry"), warning) == is_warned
}

test "a single piece has the same warning at every stage of describing its job" {
  set_time_limit(120s)
  fitting = entry(each([361, 364, 367, 371, 374, 382, 383, 102, 302, 392, 402]))
  var dice = random.new(u64(fitting.number))
  var pipes = [fitting.first.partner(), fitting.second.partner()]
  dice.shuffle(edit pipes)
  var words = List<(Int, Text)>()
  for side, end in pipes {
    words.extend([
      (side, "{end.kind.name}"),
      (side, "{end.size.name}"),
      (side, "{end.gender.name}"),
    ])
  }

  dice.shuffle(edit words)
  tab = open_tab("/?chapter=van")

  // The gap applies only at the last stage, and an elbow fills none.
  gap = if fitting.pattern.shape == :elbow { "" } else { "{F64(fitting.body) / 16.0}" }
  for told in 1..=words.size {
    said = [0, 1].map(side => words[..told].filter(word => word.0 == side).map(word => word.1))
    tab.visit("/?wall={said[0].join("-")}&reach={said[1].join("-")}&gap={gap}")
    listed = singles(tab)
    expect listed.has("{fitting.number}")
    expect warned(tab) == threaded_copper.filter(number => listed.has("{number}"))
  }
}

test "just the entries for threaded copper have the warning, and no look-alike does" {
  set_time_limit(120s)
  tab = open_tab("/?chapter=van")
  for fitting in fittings.chunks(50).list()[each(0..4)] {
    tab.visit("/?wall=hose-one&entry={fitting.number}")
    expect (fitting.number, tab.has_text(css("#entry"), warning))
      == (fitting.number, threaded_copper.has(fitting.number))
    expect tab.count(css(".look-alikes"), showing: warning) == 0
  }
}

test "a chain that will corrode or choke carries a caution" {
  tab = open_tab("/?wall=copper-half-male&reach=iron-half-female")
  for (row, cautions) in [
    ("372 212", ""),
    ("372 112", "Copper meets galvanized iron, which will corrode."),
  ] {
    at = chains(tab).find(row) else panic("that chain joins them")
    expect tab.texts(css("#chains > li:nth-of-type({at + 1}) .caution")).join("") == cautions
  }

  tab.visit(iron_to_iron)
  expect chains(tab).last() == "121 241"
  expect tab.texts(css(".caution")) == ["Steps down below both pipes, which costs flow."]
}

test "copper that goes straight on a threaded pipe says when it won't do" {
  tab = open_tab("/?wall=iron-half-male&reach=copper-half-male")
  if each(false, true) { tab.click("Swap the pipes") }
  expect singles(tab) == ["372", "392", "402"]
  expect tab.count(css("#singles .not-for-galvanized")) == 1
  expect tab.has_text(css("#singles > li:nth-of-type(1)"), "Not for a galvanized pipe")
}

test "copper that's soldered to the pipes needs no such warning" {
  tab = open_tab("/?wall=copper-half-male&reach=copper-half-male")
  expect singles(tab) == ["302", "342"] and tab.count(css(".not-for-galvanized")) == 0
}

test "the piece that keeps copper off iron is offered ahead of the pair that corrodes" {
  tab = open_tab("/?wall=iron-half-male&reach=copper-half-male&only=van")
  stock_van(tab, [102, 222, 363])
  expect chains(tab) == ["102 222 363", "102 363"] and tab.texts(css("#total")) == ["2 answers"]
  expect tab.texts(css(".overall"))[0] == "3 3/16 in overall"
  expect tab.texts(css(".gap"))[0] == "Fills a gap of 2 1/8 in."
  expect warnings(tab) == ["", "Copper meets galvanized iron, which will corrode."]
  tab.click("Swap the pipes")
  expect chains(tab) == ["363 222 102", "363 102"]
}

test "copper that's not for a galvanized pipe stays listed beside what keeps it off" {
  (carried, chain, length) = each(
    ([222, 363].list(), "222 363", "2 1/4 in overall"),
    ([202, 212, 363].list(), "212 202 363", "3 1/16 in overall"),
  )
  tab = open_tab("/?wall=iron-half-female&reach=copper-half-male&only=van")
  stock_van(tab, carried)
  expect singles(tab) == ["363"] and chains(tab) == [chain]
  expect tab.has_text(css("#singles > li"), "Not for a galvanized pipe")
  expect tab.texts(css("#chains .overall")) == [length] and warnings(tab) == [""]
}

test "the whole book offers an extension to keep a copper adapter off the pipe" {
  tab = open_tab("/?wall=iron-half-male&reach=copper-half-male")
  expect shown(tab) == 11 and tab.texts(css("#total")) == ["11 answers"]
  expect tab.texts(css("#stock .count"))[0] == "11"
  expect chains(tab)[1] == "222 372" and tab.texts(css("#chains .overall"))[1] == "2 1/8 in overall"
}
