// Searching the van's list of entries.
import random
import test_tabs { BrowserTab, css, open_tab }
import ../reader { search_for, stock_van }
import ../rules/plain_lookup { drawn_search, right_entries }
import ../rules/samples { entry }

with test_tabs

fn numbers_in_view(tab: BrowserTab) -> List<Int> {
  tab.texts(css("tbody .entry-number")).map(text => text.to_int() else panic("it's a number"))
}

// The entries that a search finds, on all of its pages.
fn found_by(tab: BrowserTab, typed: Str) -> List<Int> {
  search_for(tab, typed)
  var numbers = numbers_in_view(tab)
  while not numbers.is_empty() and not tab.is_disabled("Next page") {
    tab.click("Next page")
    numbers.append(numbers_in_view(tab))
  }

  numbers
}

test "a size can be searched for as it's typed" {
  tab = open_tab("/?chapter=van")
  search_for(tab, "3/4 lead")
  expect tab.texts(css("tbody .entry-number")) == ["702", "712", "722", "732"]
}

test "what a search finds is sorted and paged, and a new search starts at its first page" {
  set_time_limit(120s)
  tab = open_tab("/?chapter=van")
  search_for(tab, "iron")
  tab.click("Page 5")
  expect tab.is_visible("101–120 of 120")
  search_for(tab, "copper")
  expect tab.is_visible("1–25 of 57")

  // Counting leaves the reader on his page.
  tab.click("Page 3")
  tab.click("One more of No. 962")
  expect tab.is_visible("51–57 of 57")

  tab.type("Sort by", "-name")
  search_for(tab, "lead")
  expect numbers_in_view(tab) == [732, 731, 722, 721, 712, 711, 702, 701]
  tab.type("Sort by", "material")
  search_for(tab, "3/8 coupling")
  expect numbers_in_view(tab) == [201, 301, 101]
}

test "a search looks only at what's carried if that's ticked, and keeps a row that runs out" {
  tab = open_tab("/?chapter=van")
  stock_van(tab, [102, 363, 711])
  search_for(tab, "adapter")
  tab.click("Only what I carry")
  tab.click("One fewer of No. 363")
  expect numbers_in_view(tab) == [363, 711] and tab.texts(css("#load")) == ["2 pieces aboard"]
  search_for(tab, "")
  expect numbers_in_view(tab) == [102, 363, 711]
}

test "a search that finds nothing doesn't call the van empty, and can be cleared" {
  tab = open_tab("/?chapter=van")
  search_for(tab, "tee")
  expect tab.is_visible("Try other words, or fewer filters.")
  expect not tab.is_visible("The van is empty.")
  tab.click("Clear filters")
  expect tab.value("Search the entries") == "" and tab.is_visible("1–25 of 189")
}

test "a search for a size, a gender or a material finds no other" {
  set_time_limit(120s)
  tab = open_tab("/?chapter=van")
  (inch, male, pvc) = (found_by(tab, "1 in"), found_by(tab, "male thread"), found_by(tab, "PVC"))
  expect inch.size == 43 and inch[0] == 104
  expect found_by(tab, "1 in iron").size == 28
  expect male.size == 70 and male[0] == 111
  expect pvc.size == 18 and pvc.all(number => entry(number).pattern.material == :pvc)
}

test "a search goes by the beginnings of words, in any order" {
  tab = open_tab("/?chapter=van")
  expect found_by(tab, "coup").size == 21
  expect found_by(tab, "36") == [361, 362, 363, 364, 365, 366, 367]
  expect found_by(tab, "lead ¾") == [702, 712, 722, 732]
}

test "a hyphen in a search separates words as a space does" {
  tab = open_tab("/?chapter=van")
  expect found_by(tab, "joint-ground") == [151, 152, 153, 154]
  expect found_by(tab, "3/4-lead") == [702, 712, 722, 732]
}

test "any search shows every row that matches, and no other" {
  set_time_limit(120s)
  var dice = random.new(u64(each(0..3)))
  tab = open_tab("/?chapter=van")
  for _ in 0..12 {
    typed = drawn_search(edit dice)
    expect (typed, found_by(tab, typed)) == (typed, right_entries(typed))
  }
}
