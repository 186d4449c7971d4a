import test_tabs { BrowserTab, css, open_tab }
import ../reader { singles }

with test_tabs

const warning = "Not for a galvanized pipe"

// The entries that are copper and have an iron thread, from the ticket.
const threaded_copper = [361, 362, 363, 364, 365, 366, 367, 371, 372, 373, 374, 381, 382, 383, 384]

// The single pieces that are listed with the warning.
fn warned(tab: BrowserTab) -> List<Int> {
  var numbers = List<Int>()
  for i, number in singles(tab) {
    if tab.has_text(css("#singles > li:nth-of-type({i + 1})"), warning) {
      numbers.push(number.to_int() else panic("it's a number"))
    }
  }

  numbers
}

test "copper on an iron thread has its warning before both pipes are described" {
  set_time_limit(120s)
  (job, count, numbers) = each(
    ("wall=iron-half-male", 24, [372, 382].list()),
    ("wall=copper-half-male", 15, [363, 372].list()),
    ("", 189, threaded_copper.list()),
  )
  tab = open_tab("/?{job}")
  expect singles(tab).size == count and warned(tab) == numbers
}

test "an entry has the warning that its piece would" {
  (number, is_warned) = each((372, true), (302, false), (402, false), (102, false))
  tab = open_tab("/?wall=iron-half-male&entry={number}")
  expect tab.has_text(css("#entry"), warning) == is_warned
}
