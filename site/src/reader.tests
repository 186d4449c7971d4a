// What page tests do with the book.
import test_tabs { BrowserTab, css }

// The address of the job that most tests start from, between two ½ in iron male threads.
pub const iron_to_iron = "/?wall=iron-half-male&reach=iron-half-male"

// The text of a saved van that holds these entries, as many times as each is named. It's written
// out here, and not by the book's own code, so that a change to the saved form fails the tests.
pub fn saved_van(numbers: [Int]) -> Text {
  counts = Set.of(numbers).keys().map(number => "[{number},{numbers.count(it => it == number)}]")
  "\{\"stock\":[{counts.join(",")}]}"
}

expect saved_van([971, 101, 971]) == `{"stock":[[971,2],[101,1]]}`

// Replaces the van, as another tab would.
pub fn stock_van(tab: BrowserTab, numbers: [Int]) { tab.store(:unsent, "van", saved_van(numbers)) }

// Picks an option of the facet that has this id, such as "kind-wall".
pub fn choose(tab: BrowserTab, facet: Str, option: Str) {
  at = tab.texts(css("#{facet} .choice")).find(option) else panic("there's no such option")
  tab.click(css("#{facet} label:nth-of-type({at + 1}) input"))
}

pub fn describe(tab: BrowserTab, side: Str, kind: Str, size: Str, gender: Str) {
  choose(tab, "kind-{side}", kind)
  choose(tab, "size-{side}", size)
  choose(tab, "gender-{side}", gender)
}

pub fn singles(tab: BrowserTab) -> List<Text> { tab.texts(css("#singles .entry-number")) }

// Each chain's entry numbers, such as "711 951".
pub fn chains(tab: BrowserTab) -> List<Text> { rows_in(tab, "chains") }

pub fn bridges(tab: BrowserTab) -> List<Text> { rows_in(tab, "bridges") }

fn rows_in(tab: BrowserTab, list: Str) -> List<Text> {
  List.filled_by(tab.count(css("#{list} > li")), i => {
    tab.texts(css("#{list} > li:nth-of-type({i + 1}) .entry-number")).join(" ")
  })
}
