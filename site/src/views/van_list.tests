import random
import test_tabs { BrowserTab, TabStorageArea, css, open_tab, wait }
import ../reader { chains, choose, saved_van, singles, stock_van }
import ../rules/plain_lookup { drawn_search, right_entries }
import ../rules/samples { entry }

with test_tabs

test "what's counted into the van narrows the book, and outlasts a reload" {
  tab = open_tab("/")
  tab.click("The van")
  tab.click("One more of No. 102")
  tab.click("One more of No. 102")
  tab.click("One more of No. 123")
  expect tab.texts(css("#load")) == ["3 pieces aboard"]
  tab.reload()
  expect tab.texts(css("#stock .count")) == ["189", "2"]
  tab.click("Only what I carry")
  expect tab.texts(css("tbody .entry-number")) == ["102", "123"]
  choose(tab, "stock", "In the van")
  expect singles(tab) == ["102", "123"]
  expect tab.texts(css("#singles .stamp")) == ["2 in the van", "1 in the van"]
}

// A test can't kill its browser, so this takes away what a crash can: the latest saves in :local.
test "what's counted into the van outlasts a crash" {
  tab = open_tab("/?chapter=van")
  tab.click("One more of No. 102")
  for key in tab.stored_keys(:local) { tab.store(:local, key, none, is_heard: false) }
  tab.reload()
  expect tab.texts(css("#load")) == ["1 piece aboard"]
}

test "a van that the first edition saved still holds the same fittings" {
  tab = open_tab("/?only=van")
  tab.store(:local, "van", saved_van([971, 971, 101, 363, 363, 363]))
  tab.reload()
  expect tab.texts(css("#singles .title"))
    == ["101 Banded coupling", "363 Sweat male adapter", "971 PEX tailpiece"]
  expect tab.texts(css("#singles .stamp")) == ["1 in the van", "3 in the van", "2 in the van"]
}

test "a first edition's van can be added to, and doesn't come back once it's emptied" {
  tab = open_tab("/?chapter=van")
  tab.store(:local, "van", saved_van([971, 971, 101]))
  tab.reload()
  tab.click("One more of No. 102")
  tab.reload()
  expect tab.texts(css("#load")) == ["4 pieces aboard"]
  tab.click("Empty the van")
  tab.click("Empty it")
  tab.reload()
  expect tab.texts(css("#load")) == ["0 pieces aboard"]
}

test "a saved van that can't be read isn't passed off as an empty one" {
  tab = open_tab("/?chapter=van")
  expect tab.count(css("#unread")) == 0
  area = each(TabStorageArea.unsent, TabStorageArea.local)
  damaged = `{"stock":[[102,3],[103,-1]]}`
  tab.store(area, "van", damaged)
  tab.reload()
  expect tab.count(css("#unread")) == 1

  // Counting starts a new list, and the old text is still there to be rescued.
  tab.click("One more of No. 102")
  expect tab.count(css("#unread")) == 1
  tab.reload()
  expect tab.count(css("#unread")) == 0 and tab.texts(css("#load")) == ["1 piece aboard"]
  expect tab.stored_keys(area).any(key => tab.stored(area, key) == damaged)
}

test "a chain that needs two of an entry isn't in the van until he has both" {
  tab = open_tab("/?wall=lead-half-male&reach=lead-half-male&only=van&entry=711")
  stock_van(tab, [102])
  tab.click("One more of No. 711")
  tab.click("Close")
  expect chains(tab).is_empty()
  tab.back()
  tab.click("One more of No. 711")
  tab.click("Close")
  expect chains(tab) == ["711 102 711"]
  expect tab.texts(css("#stock .chosen .count")) == ["1"]
}

test "an answer is stamped only when the van has all of it" {
  tab = open_tab("/?wall=lead-three_quarters-male&reach=pex-half-female&chapter=van")
  tab.click("Load a starter kit")
  tab.click("Fittings")
  expect chains(tab) == ["712 243 951", "712 123 941"]
  expect tab.texts(css("#chains > li:nth-of-type(1) .stamp")) == ["1 in the van", "1 in the van"]
  expect tab.texts(css("#chains > li:nth-of-type(2) .stamp")) == ["All in the van"]
}

test "a chain isn't stamped while the van has one of an entry that it needs twice" {
  tab = open_tab("/?wall=lead-half-male&reach=lead-half-male&only=nipple")
  at = chains(tab).find("721 312 721") else panic("that chain joins them")
  stamps = css("#chains > li:nth-of-type({at + 1}) .stamp")
  stock_van(tab, [721, 312])
  expect tab.texts(stamps) == ["1 in the van", "1 in the van", "1 in the van"]
  stock_van(tab, [721, 721, 312])
  expect tab.texts(stamps) == ["All in the van"]
}

test "a press too many on one entry takes nothing from the next" {
  set_time_limit(120s)
  tab = open_tab("/?chapter=van")
  tab.click("Load a starter kit")
  tab.click("Only what I carry")
  tab.point_at("One fewer of No. 102", 10.0, 10.0)
  for _ in 0..3 {
    tab.pointer_down()
    tab.pointer_up()
    wait(1s)
  }

  expect tab.texts(css("#load")) == ["34 pieces aboard"]
}

test "no counting, here or in another tab, takes a row off the list" {
  set_time_limit(120s)
  var dice = random.new(u64(each(0..3)))
  (tab, other) = (open_tab("/?chapter=van"), open_tab("/?chapter=van"))
  tab.click("One more of No. 102")
  tab.click("Only what I carry")
  var counts = Map.of([102], number => (number, 1))
  for _ in 0..30 {
    picked = 101 + dice.below(4)
    is_fewer = (counts.get(picked) else 0) > 0 and dice.below(3) > 0

    // An entry that has no row here yet can only be counted in the other tab.
    pressed = if counts.has(picked) and dice.below(2) == 0 { tab } else { other }
    pressed.click("One {if is_fewer { "fewer" } else { "more" }} of No. {picked}")
    counts.get_or_insert(picked, 0) += if is_fewer { -1 } else { 1 }
    wait(1s)

    numbers = counts.keys().sorted()
    expect tab.texts(css("tbody .entry-number")) == numbers.map(number => "{number}")
    expect tab.texts(css("tbody output")).map(text => text.to_int())
      == numbers.map(number => counts.get(number))
  }
}

test "a row that has run out goes when the list is asked for afresh, or the van is emptied" {
  tab = open_tab("/?chapter=van")
  stock_van(tab, [102, 103])
  tab.click("Only what I carry")
  tab.click("One fewer of No. 102")
  for _ in 0..2 { tab.click("Only what I carry") }
  expect tab.texts(css("tbody .entry-number")) == ["103"]
  tab.click("Empty the van")
  tab.click("Empty it")
  expect tab.is_visible("The van is empty.")
}

test "emptying the van asks first" {
  tab = open_tab("/?chapter=van")
  tab.click("Load a starter kit")
  tab.click("Empty the van")
  tab.press("escape")
  expect tab.texts(css("#load")) == ["35 pieces aboard"]
  tab.click("Empty the van")
  tab.click("Empty it")
  expect tab.texts(css("#load")) == ["0 pieces aboard"] and tab.is_disabled("One fewer of No. 102")
}

test "the starter kit only tops up a van that another tab has just stocked" {
  tab = open_tab("/?chapter=van")
  tab.store(:unsent, "van", saved_van([101, 101, 101, 101, 102, 102, 102]), is_heard: false)
  tab.click("Load a starter kit")

  // The kit has 35 entries, including 102 and 103 but not 101.
  expect tab.texts(css("tbody output"))[..4] == ["4", "3", "1", "0"]
  expect tab.texts(css("#load")) == ["41 pieces aboard"]
}

test "the starter kit has copper and PEX tube to cut" {
  tab = open_tab("/?chapter=van")
  tab.click("Load a starter kit")
  tab.click("Only what I carry")
  search_for(tab, "stub")
  expect tab.texts(css("tbody .entry-number")) == ["312", "313", "911", "912"]
}

test "two tabs count into the same van" {
  (first, second) = (open_tab("/?chapter=van"), open_tab("/?chapter=van"))
  first.click("One more of No. 102")
  second.click("One more of No. 102")
  second.click("One more of No. 103")
  first.click("One fewer of No. 102")
  wait(1s)
  expect first.texts(css("#load")) == ["2 pieces aboard"]
  expect second.texts(css("output.carried")) == ["1", "1"]
}

test "an empty van points to where it's stocked" {
  tab = open_tab("/?only=van")
  tab.click("Stock the van")
  expect tab.is_visible("Load a starter kit")
}

test "a size can be searched for as it's typed" {
  tab = open_tab("/?chapter=van")
  tab.type("Search the entries", "3/4 lead")
  wait(1s)
  expect tab.texts(css("tbody .entry-number")) == ["702", "712", "722", "732"]
}

fn search_for(tab: BrowserTab, typed: Str) {
  tab.type("Search the entries", typed)
  wait(1s)
}

fn numbers_in_view(tab: BrowserTab) -> List<Int> {
  tab.texts(css("tbody .entry-number")).map(text => text.to_int() else panic("it's a number"))
}

test "what a search finds is sorted and paged, and a new search starts at its first page" {
  set_time_limit(120s)
  tab = open_tab("/?chapter=van")
  search_for(tab, "iron")
  tab.click("Page 5")
  expect tab.is_visible("101–120 of 120")
  search_for(tab, "copper")
  expect tab.is_visible("1–25 of 57")

  // Counting leaves the reader on his page.
  tab.click("Page 3")
  tab.click("One more of No. 962")
  expect tab.is_visible("51–57 of 57")

  tab.type("Sort by", "-name")
  search_for(tab, "lead")
  expect numbers_in_view(tab) == [732, 731, 722, 721, 712, 711, 702, 701]
  tab.type("Sort by", "material")
  search_for(tab, "3/8 coupling")
  expect numbers_in_view(tab) == [201, 301, 101]
}

test "a search looks only at what's carried if that's ticked, and keeps a row that runs out" {
  tab = open_tab("/?chapter=van")
  stock_van(tab, [102, 363, 711])
  search_for(tab, "adapter")
  tab.click("Only what I carry")
  tab.click("One fewer of No. 363")
  expect numbers_in_view(tab) == [363, 711] and tab.texts(css("#load")) == ["2 pieces aboard"]
  search_for(tab, "")
  expect numbers_in_view(tab) == [102, 363, 711]
}

test "a search that finds nothing doesn't call the van empty, and can be cleared" {
  tab = open_tab("/?chapter=van")
  search_for(tab, "tee")
  expect tab.is_visible("Try other words, or fewer filters.")
  expect not tab.is_visible("The van is empty.")
  tab.click("Clear filters")
  expect tab.value("Search the entries") == "" and tab.is_visible("1–25 of 189")
}

// The entries that a search finds, on all of its pages.
fn found_by(tab: BrowserTab, typed: Str) -> List<Int> {
  search_for(tab, typed)
  var numbers = numbers_in_view(tab)
  while not numbers.is_empty() and not tab.is_disabled("Next page") {
    tab.click("Next page")
    numbers.append(numbers_in_view(tab))
  }

  numbers
}

test "a search for a size, a gender or a material finds no other" {
  set_time_limit(120s)
  tab = open_tab("/?chapter=van")
  (inch, male, pvc) = (found_by(tab, "1 in"), found_by(tab, "male thread"), found_by(tab, "PVC"))
  expect inch.size == 43 and inch[0] == 104
  expect found_by(tab, "1 in iron").size == 28
  expect male.size == 70 and male[0] == 111
  expect pvc.size == 18 and pvc.all(number => entry(number).pattern.material == :pvc)
}

test "a search goes by the beginnings of words, in any order" {
  tab = open_tab("/?chapter=van")
  expect found_by(tab, "coup").size == 21
  expect found_by(tab, "36") == [361, 362, 363, 364, 365, 366, 367]
  expect found_by(tab, "lead ¾") == [702, 712, 722, 732]
}

test "a hyphen in a search separates words as a space does" {
  tab = open_tab("/?chapter=van")
  expect found_by(tab, "joint-ground") == [151, 152, 153, 154]
  expect found_by(tab, "3/4-lead") == [702, 712, 722, 732]
}

test "any search shows every row that matches, and no other" {
  set_time_limit(120s)
  var dice = random.new(u64(each(0..3)))
  tab = open_tab("/?chapter=van")
  for _ in 0..12 {
    typed = drawn_search(edit dice)
    expect (typed, found_by(tab, typed)) == (typed, right_entries(typed))
  }
}
