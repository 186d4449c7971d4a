// What page tests do with the book.
import test_tabs { BrowserTab, css, wait }

// The address of the job that most tests start from, between two ½ in iron male threads.
pub const iron_to_iron = "/?wall=iron-half-male&reach=iron-half-male"

// The text of a saved van that holds these entries, as many times as each is named. It's written
// out here, and not by the book's own code, so that a change to the saved form fails the tests.
pub fn saved_van(numbers: [Int]) -> Text {
  counts = Set.of(numbers).keys().map(number => "[{number},{numbers.count(it => it == number)}]")
  "\{\"stock\":[{counts.join(",")}]}"
}

expect saved_van([971, 101, 971]) == `{"stock":[[971,2],[101,1]]}`

// Replaces the van, as another tab would.
pub fn stock_van(tab: BrowserTab, numbers: [Int]) { tab.store(:unsent, "van", saved_van(numbers)) }

// Picks an option of the facet that has this id, such as "kind-wall".
pub fn choose(tab: BrowserTab, facet: Str, option: Str) {
  at = tab.texts(css("#{facet} .choice")).find(option) else panic("there's no such option")
  tab.click(css("#{facet} label:nth-of-type({at + 1}) input"))
}

pub fn describe(tab: BrowserTab, side: Str, kind: Str, size: Str, gender: Str) {
  choose(tab, "kind-{side}", kind)
  choose(tab, "size-{side}", size)
  choose(tab, "gender-{side}", gender)
}

// Types into the search in The van, and waits for its rows.
pub fn search_for(tab: BrowserTab, typed: Str) {
  tab.type("Search the entries", typed)
  wait(1s)
}

pub fn singles(tab: BrowserTab) -> List<Text> { tab.texts(css("#singles .entry-number")) }

// Each chain's entry numbers, such as "711 951".
pub fn chains(tab: BrowserTab) -> List<Text> { rows_in(tab, "chains") }

pub fn bridges(tab: BrowserTab) -> List<Text> { rows_in(tab, "bridges") }

fn rows_in(tab: BrowserTab, list: Str) -> List<Text> {
  List.filled_by(tab.count(css("#{list} > li")), i => {
    tab.texts(css("#{list} > li:nth-of-type({i + 1}) .entry-number")).join(" ")
  })
}

// How many answers are listed, under all the headings.
pub fn shown(tab: BrowserTab) -> Int {
  tab.count(css("#singles > li")) + tab.count(css("#chains > li")) + tab.count(css("#bridges > li"))
}

pub fn cuts(tab: BrowserTab) -> List<Text> { tab.texts(css("#bridges .cut")) }

// How far over or short each chain is.
pub fn misfits(tab: BrowserTab) -> List<Text> { tab.texts(css("#chains .gap b")) }

// All that each chain is marked with.
pub fn warnings(tab: BrowserTab) -> List<Text> {
  List.filled_by(tab.count(css("#chains > li")), i => {
    chain = "#chains > li:nth-of-type({i + 1})"
    tab.texts(css("{chain} .caution, {chain} .not-for-galvanized")).join(" ")
  })
}

// The numbers of the chain that's stamped "Stopgap", which has to be the first.
pub fn stopgap(tab: BrowserTab) -> Text? {
  stamps = tab.count(css(".stamp", text: "Stopgap"))
  if stamps == 0 { return none }
  expect stamps == 1 and tab.count(css("#chains > li:first-child .stamp", text: "Stopgap")) == 1
  chains(tab)[0]
}
