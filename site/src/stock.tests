// Saving the van: across crashes, tabs and editions, and when what was saved can't be read.
import random
import test_tabs { BrowserTab, TabStorageArea, css, open_tab, wait }
import ./reader { saved_van }

with test_tabs

const cut_off = `{"stock":[[102,1],[103`

// A tab that's frozen misses the damage, and finds it only as it saves.
type Step = damage | miss_damage | count | refill | move | count_elsewhere | reload

// Whether the notice is in the open entry, or else in the chapter.
fn has_notice(tab: BrowserTab) -> Bool {
  place = if tab.count(css("#entry")) > 0 { "#entry" } else { "#answers" }
  tab.has_text(css(place), "The list that was saved here couldn’t be read")
}

fn count_one(tab: BrowserTab, is_fewer: Bool) {
  place = if tab.count(css("#entry")) > 0 { "#entry" } else { "#answers" }
  fewer = css("{place} [aria-label='One fewer of No. 101']")
  more = css("{place} [aria-label='One more of No. 101']")
  tab.click(if is_fewer and not tab.is_disabled(fewer) { fewer } else { more })
}

fn empty_or_fill(tab: BrowserTab) {
  if tab.count(css("#entry")) > 0 { tab.click("Close") }
  if tab.is_visible("Load a starter kit") { return tab.click("Load a starter kit") }
  tab.click("Empty the van")
  tab.click("Empty it")
}

// A test can't kill its browser, so this takes away what a crash can: the latest saves in :local.
test "what's counted into the van outlasts a crash" {
  tab = open_tab("/?chapter=van")
  tab.click("One more of No. 102")
  for key in tab.stored_keys(:local) { tab.store(:local, key, none, is_heard: false) }
  tab.reload()
  expect tab.texts(css("#load")) == ["1 piece aboard"]
}

test "two tabs count into the same van" {
  (first, second) = (open_tab("/?chapter=van"), open_tab("/?chapter=van"))
  first.click("One more of No. 102")
  second.click("One more of No. 102")
  second.click("One more of No. 103")
  first.click("One fewer of No. 102")
  wait(1s)
  expect first.texts(css("#load")) == ["2 pieces aboard"]
  expect second.texts(css("output.carried")) == ["1", "1"]
}

test "the starter kit only tops up a van that another tab has just stocked" {
  tab = open_tab("/?chapter=van")
  tab.store(:unsent, "van", saved_van([101, 101, 101, 101, 102, 102, 102]), is_heard: false)
  tab.click("Load a starter kit")

  // The kit has 35 entries, including 102 and 103 but not 101.
  expect tab.texts(css("tbody output"))[..4] == ["4", "3", "1", "0"]
  expect tab.texts(css("#load")) == ["41 pieces aboard"]
}

test "a van that the first edition saved still holds the same fittings" {
  tab = open_tab("/?only=van")
  tab.store(:local, "van", saved_van([971, 971, 101, 363, 363, 363]))
  tab.reload()
  expect tab.texts(css("#singles .title"))
    == ["101 Banded coupling", "363 Sweat male adapter", "971 PEX tailpiece"]
  expect tab.texts(css("#singles .stamp")) == ["1 in the van", "3 in the van", "2 in the van"]
}

test "a first edition's van can be added to, and doesn't come back once it's emptied" {
  tab = open_tab("/?chapter=van")
  tab.store(:local, "van", saved_van([971, 971, 101]))
  tab.reload()
  tab.click("One more of No. 102")
  tab.reload()
  expect tab.texts(css("#load")) == ["4 pieces aboard"]
  tab.click("Empty the van")
  tab.click("Empty it")
  tab.reload()
  expect tab.texts(css("#load")) == ["0 pieces aboard"]
}

test "a saved van that can't be read isn't passed off as an empty one" {
  tab = open_tab("/?chapter=van")
  expect tab.count(css("#unread")) == 0
  area = each(TabStorageArea.unsent, TabStorageArea.local)
  damaged = `{"stock":[[102,3],[103,-1]]}`
  tab.store(area, "van", damaged)
  tab.reload()
  expect tab.count(css("#unread")) == 1

  // Counting starts a new list, and the old text is still there to be rescued.
  tab.click("One more of No. 102")
  expect tab.count(css("#unread")) == 1
  tab.reload()
  expect tab.count(css("#unread")) == 0 and tab.texts(css("#load")) == ["1 piece aboard"]
  expect tab.stored_keys(area).any(key => tab.stored(area, key) == damaged)
}

test "an entry says that the van couldn't be read, before a press and after it" {
  text: Text? = each(some(Text(cut_off)), some(saved_van([])), none)
  is_damaged = text == cut_off
  tab = open_tab("/?wall=lead&entry=101")
  tab.store(:unsent, "van", text)
  tab.reload()
  expect has_notice(tab) == is_damaged
  tab.click("One more of No. 101")
  expect has_notice(tab) == is_damaged
  tab.click("Close")
  tab.click("The van")
  expect tab.texts(css("#load")) == ["1 piece aboard"] and has_notice(tab) == is_damaged
  expect tab.stored_keys(:unsent).any(key => tab.stored(:unsent, key) == cut_off) == is_damaged
}

test "once a tab has met a van that it can't read, it says so wherever he counts" {
  set_time_limit(120s)
  var dice = random.new(u64(each(0..12)))
  address = "/?wall=lead&chapter=van"
  (tab, other) = (open_tab(address), open_tab(address))
  var is_damaged = false, has_met_damage = false, lost: Text? = none
  for i in 0..20 {
    step = Step.all[dice.below(Step.all.size)]
    match step {
      :damage | :miss_damage => {
        lost = "{cut_off}{i}"
        tab.store(:unsent, "van", lost, is_heard: step == :damage)
      }
      :count => count_one(tab, dice.below(2) == 0)
      :refill => empty_or_fill(tab)
      :move => tab.click(if tab.count(css("#entry")) > 0 { "Close" } else { "101 Banded coupling" })
      :count_elsewhere => count_one(other, false)
      :reload => tab.reload()
    }

    wait(1s)
    has_met_damage = match step {
      :damage => true
      :count | :refill => has_met_damage or is_damaged
      :reload => is_damaged
      :miss_damage | :move | :count_elsewhere => has_met_damage
    }

    if step is :damage | :miss_damage { is_damaged = true }
    if step is :count | :refill | :count_elsewhere { is_damaged = false }
    expect (i, step, has_notice(tab)) == (i, step, has_met_damage)
    expect lost is none or tab.stored_keys(:unsent).any(key => tab.stored(:unsent, key) == lost)
  }
}
