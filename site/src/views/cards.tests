import random
import test_tabs { BrowserTab, css, open_tab }
import ../reader { singles }
import ../rules/catalog { fittings }
import ../rules/samples { entry }

with test_tabs

const warning = "Not for a galvanized pipe"

// The entries that are copper and have an iron thread, from the ticket.
const threaded_copper = [361, 362, 363, 364, 365, 366, 367, 371, 372, 373, 374, 381, 382, 383, 384]

// The single pieces that are listed with the warning.
fn warned(tab: BrowserTab) -> List<Int> {
  var numbers = List<Int>()
  for i, number in singles(tab) {
    if tab.has_text(css("#singles > li:nth-of-type({i + 1})"), warning) {
      numbers.push(number.to_int() else panic("it's a number"))
    }
  }

  numbers
}

test "copper on an iron thread has its warning before both pipes are described" {
  set_time_limit(120s)
  (job, count, numbers) = each(
    ("wall=iron-half-male", 24, [372, 382].list()),
    ("wall=copper-half-male", 15, [363, 372].list()),
    ("", 189, threaded_copper.list()),
  )
  tab = open_tab("/?{job}")
  expect singles(tab).size == count and warned(tab) == numbers
}

test "an entry has the warning that its piece would" {
  (number, is_warned) = each((372, true), (302, false), (402, false), (102, false))
  tab = open_tab("/?wall=iron-half-male&entry={number}")
  expect tab.has_text(css("#entry"), warning) == is_warned
}

test "a single piece has the same warning at every stage of describing its job" {
  set_time_limit(120s)
  fitting = entry(each([361, 364, 367, 371, 374, 382, 383, 102, 302, 392, 402]))
  var dice = random.new(u64(fitting.number))
  var pipes = [fitting.first.partner(), fitting.second.partner()]
  dice.shuffle(edit pipes)
  var words = List<(Int, Text)>()
  for side, end in pipes {
    words.extend([
      (side, "{end.kind.name}"),
      (side, "{end.size.name}"),
      (side, "{end.gender.name}"),
    ])
  }

  dice.shuffle(edit words)
  tab = open_tab("/?chapter=van")

  // The gap applies only at the last stage, and an elbow fills none.
  gap = if fitting.pattern.shape == :elbow { "" } else { "{F64(fitting.body) / 16.0}" }
  for told in 1..=words.size {
    said = [0, 1].map(side => words[..told].filter(word => word.0 == side).map(word => word.1))
    tab.visit("/?wall={said[0].join("-")}&reach={said[1].join("-")}&gap={gap}")
    listed = singles(tab)
    expect listed.has("{fitting.number}")
    expect warned(tab) == threaded_copper.filter(number => listed.has("{number}"))
  }
}

test "just the entries for threaded copper have the warning, and no look-alike does" {
  set_time_limit(120s)
  tab = open_tab("/?chapter=van")
  for fitting in fittings.chunks(50).list()[each(0..4)] {
    tab.visit("/?wall=hose-one&entry={fitting.number}")
    expect (fitting.number, tab.has_text(css("#entry"), warning))
      == (fitting.number, threaded_copper.has(fitting.number))
    expect tab.count(css(".look-alikes"), showing: warning) == 0
  }
}
