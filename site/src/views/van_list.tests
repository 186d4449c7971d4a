// Counting the van, in its chapter and in an entry. stock.tests has how it's saved.
import random
import test_tabs { css, open_tab, wait }
import ../reader { chains, choose, search_for, singles, stock_van }

with test_tabs

test "what's counted into the van narrows the book, and outlasts a reload" {
  tab = open_tab("/")
  tab.click("The van")
  tab.click("One more of No. 102")
  tab.click("One more of No. 102")
  tab.click("One more of No. 123")
  expect tab.texts(css("#load")) == ["3 pieces aboard"]
  tab.reload()
  expect tab.texts(css("#stock .count")) == ["189", "2"]
  tab.click("Only what I carry")
  expect tab.texts(css("tbody .entry-number")) == ["102", "123"]
  choose(tab, "stock", "In the van")
  expect singles(tab) == ["102", "123"]
  expect tab.texts(css("#singles .stamp")) == ["2 in the van", "1 in the van"]
}

test "a chain that needs two of an entry isn't in the van until he has both" {
  tab = open_tab("/?wall=lead-half-male&reach=lead-half-male&only=van&entry=711")
  stock_van(tab, [102])
  tab.click("One more of No. 711")
  tab.click("Close")
  expect chains(tab).is_empty()
  tab.back()
  tab.click("One more of No. 711")
  tab.click("Close")
  expect chains(tab) == ["711 102 711"]
  expect tab.texts(css("#stock .chosen .count")) == ["1"]
}

test "a press too many on one entry takes nothing from the next" {
  set_time_limit(120s)
  tab = open_tab("/?chapter=van")
  tab.click("Load a starter kit")
  tab.click("Only what I carry")
  tab.point_at("One fewer of No. 102", 10.0, 10.0)
  for _ in 0..3 {
    tab.pointer_down()
    tab.pointer_up()
    wait(1s)
  }

  expect tab.texts(css("#load")) == ["34 pieces aboard"]
}

test "no counting, here or in another tab, takes a row off the list" {
  set_time_limit(120s)
  var dice = random.new(u64(each(0..3)))
  (tab, other) = (open_tab("/?chapter=van"), open_tab("/?chapter=van"))
  tab.click("One more of No. 102")
  tab.click("Only what I carry")
  var counts = Map.of([102], number => (number, 1))
  for _ in 0..30 {
    picked = 101 + dice.below(4)
    is_fewer = (counts.get(picked) else 0) > 0 and dice.below(3) > 0

    // An entry that has no row here yet can only be counted in the other tab.
    pressed = if counts.has(picked) and dice.below(2) == 0 { tab } else { other }
    pressed.click("One {if is_fewer { "fewer" } else { "more" }} of No. {picked}")
    counts.get_or_insert(picked, 0) += if is_fewer { -1 } else { 1 }
    wait(1s)

    numbers = counts.keys().sorted()
    expect tab.texts(css("tbody .entry-number")) == numbers.map(number => "{number}")
    expect tab.texts(css("tbody output")).map(text => text.to_int())
      == numbers.map(number => counts.get(number))
  }
}

test "a row that has run out goes when the list is asked for afresh, or the van is emptied" {
  tab = open_tab("/?chapter=van")
  stock_van(tab, [102, 103])
  tab.click("Only what I carry")
  tab.click("One fewer of No. 102")
  for _ in 0..2 { tab.click("Only what I carry") }
  expect tab.texts(css("tbody .entry-number")) == ["103"]
  tab.click("Empty the van")
  tab.click("Empty it")
  expect tab.is_visible("The van is empty.")
}

test "emptying the van asks first" {
  tab = open_tab("/?chapter=van")
  tab.click("Load a starter kit")
  tab.click("Empty the van")
  tab.press("escape")
  expect tab.texts(css("#load")) == ["35 pieces aboard"]
  tab.click("Empty the van")
  tab.click("Empty it")
  expect tab.texts(css("#load")) == ["0 pieces aboard"] and tab.is_disabled("One fewer of No. 102")
}

test "the starter kit has copper and PEX tube to cut" {
  tab = open_tab("/?chapter=van")
  tab.click("Load a starter kit")
  tab.click("Only what I carry")
  search_for(tab, "stub")
  expect tab.texts(css("tbody .entry-number")) == ["312", "313", "911", "912"]
}

test "an empty van points to where it's stocked" {
  tab = open_tab("/?only=van")
  tab.click("Stock the van")
  expect tab.is_visible("Load a starter kit")
}
