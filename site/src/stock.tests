import random
import test_tabs { BrowserTab, css, open_tab, wait }
import ./reader { saved_van }

with test_tabs

const cut_off = `{"stock":[[102,1],[103`

// Whether the notice is in the open entry, or else in the chapter.
fn has_notice(tab: BrowserTab) -> Bool {
  place = if tab.count(css("#entry")) > 0 { "#entry" } else { "#answers" }
  tab.has_text(css(place), "The list that was saved here couldn’t be read")
}

test "an entry says that the van couldn't be read, before a press and after it" {
  text: Text? = each(some(Text(cut_off)), some(saved_van([])), none)
  is_damaged = text == cut_off
  tab = open_tab("/?wall=lead&entry=101")
  tab.store(:unsent, "van", text)
  tab.reload()
  expect has_notice(tab) == is_damaged
  tab.click("One more of No. 101")
  expect has_notice(tab) == is_damaged
  tab.click("Close")
  tab.click("The van")
  expect tab.texts(css("#load")) == ["1 piece aboard"] and has_notice(tab) == is_damaged
  expect tab.stored_keys(:unsent).any(key => tab.stored(:unsent, key) == cut_off) == is_damaged
}

// A tab that's frozen misses the damage, and finds it only as it saves.
type Step = damage | miss_damage | count | refill | move | count_elsewhere | reload

fn count_one(tab: BrowserTab, is_fewer: Bool) {
  place = if tab.count(css("#entry")) > 0 { "#entry" } else { "#answers" }
  fewer = css("{place} [aria-label='One fewer of No. 101']")
  more = css("{place} [aria-label='One more of No. 101']")
  tab.click(if is_fewer and not tab.is_disabled(fewer) { fewer } else { more })
}

fn empty_or_fill(tab: BrowserTab) {
  if tab.count(css("#entry")) > 0 { tab.click("Close") }
  if tab.is_visible("Load a starter kit") { return tab.click("Load a starter kit") }
  tab.click("Empty the van")
  tab.click("Empty it")
}

test "once a tab has met a van that it can't read, it says so wherever he counts" {
  set_time_limit(120s)
  var dice = random.new(u64(each(0..12)))
  address = "/?wall=lead&chapter=van"
  (tab, other) = (open_tab(address), open_tab(address))
  var is_damaged = false, has_met_damage = false, lost: Text? = none
  for i in 0..20 {
    step = Step.all[dice.below(Step.all.size)]
    match step {
      :damage | :miss_damage => {
        lost = "{cut_off}{i}"
        tab.store(:unsent, "van", lost, is_heard: step == :damage)
      }
      :count => count_one(tab, dice.below(2) == 0)
      :refill => empty_or_fill(tab)
      :move => tab.click(if tab.count(css("#entry")) > 0 { "Close" } else { "101 Banded coupling" })
      :count_elsewhere => count_one(other, false)
      :reload => tab.reload()
    }

    wait(1s)
    has_met_damage = match step {
      :damage => true
      :count | :refill => has_met_damage or is_damaged
      :reload => is_damaged
      :miss_damage | :move | :count_elsewhere => has_met_damage
    }

    if step is :damage | :miss_damage { is_damaged = true }
    if step is :count | :refill | :count_elsewhere { is_damaged = false }
    expect (i, step, has_notice(tab)) == (i, step, has_met_damage)
    expect lost is none or tab.stored_keys(:unsent).any(key => tab.stored(:unsent, key) == lost)
  }
}
