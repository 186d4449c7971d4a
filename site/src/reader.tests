// What page tests do with the book.
import test_tabs { BrowserTab, css }

// Picks an option of the facet that has this id, such as "kind-wall".
pub fn choose(tab: BrowserTab, facet: Str, option: Str) {
  at = tab.texts(css("#{facet} .choice")).find(option) else panic("there's no such option")
  tab.click(css("#{facet} label:nth-of-type({at + 1}) input"))
}

pub fn describe(tab: BrowserTab, side: Str, kind: Str, size: Str, gender: Str) {
  choose(tab, "kind-{side}", kind)
  choose(tab, "size-{side}", size)
  choose(tab, "gender-{side}", gender)
}

pub fn singles(tab: BrowserTab) -> List<Text> { tab.texts(css("#singles .entry-number")) }

// Each chain's entry numbers, such as "711 951".
pub fn chains(tab: BrowserTab) -> List<Text> { rows_in(tab, "chains") }

pub fn bridges(tab: BrowserTab) -> List<Text> { rows_in(tab, "bridges") }

fn rows_in(tab: BrowserTab, list: Str) -> List<Text> {
  List.filled_by(tab.count(css("#{list} > li")), i => {
    tab.texts(css("#{list} > li:nth-of-type({i + 1}) .entry-number")).join(" ")
  })
}
