import test_tabs { BrowserTab, css, open_tab }

with test_tabs

const cut_off = `{"stock":[[102,1],[103`

// Whether the notice is in the open entry, or else in the chapter.
fn has_notice(tab: BrowserTab) -> Bool {
  place = if tab.count(css("#entry")) > 0 { "#entry" } else { "#answers" }
  tab.has_text(css(place), "The list that was saved here couldn’t be read")
}

test "an entry says that the van couldn't be read, before a press and after it" {
  text: Str? = each(some(cut_off), some(`{"stock":[]}`), none)
  is_damaged = text == cut_off
  tab = open_tab("/?wall=lead&entry=101")
  tab.store(:unsent, "van", text)
  tab.reload()
  expect has_notice(tab) == is_damaged
  tab.click("One more of No. 101")
  expect has_notice(tab) == is_damaged
  tab.click("Close")
  tab.click("The van")
  expect tab.texts(css("#load")) == ["1 piece aboard"] and has_notice(tab) == is_damaged
  expect tab.stored_keys(:unsent).any(key => tab.stored(:unsent, key) == cut_off) == is_damaged
}
