// The count beside an option has to be what choosing it shows.
import test_tabs { BrowserTab, css, open_tab }
import ../reader { chains, iron_to_iron, shown, stock_van }

with test_tabs

fn expect_true_counts(tab: BrowserTab) {
  for facet in [
    "kind-wall", "size-wall", "gender-wall", "kind-reach", "size-reach", "gender-reach", "material",
    "shape", "stock",
  ] {
    for i, count in tab.texts(css("#{facet} .count")) {
      option = css("#{facet} label:nth-of-type({i + 1}) input")
      was_chosen = tab.is_checked(option)
      tab.click(option)
      expect "{shown(tab)}" == count and tab.texts(css("#total"))[0].starts_with("{count} answer")
      if not was_chosen { tab.back() }
    }
  }
}

test "every option's count is what choosing it shows" {
  set_time_limit(120s)
  tab = open_tab(
    each(
      "/?wall=lead-half-male",
      "/?wall=copper-one-male&reach=pex-half-female",
      "/?wall=iron-half&reach=iron-half-male&only=brass",
    )
  )
  expect_true_counts(tab)
}

test "counts are what's shown with a shape chosen and a stocked van too" {
  set_time_limit(120s)
  tab = open_tab("/?wall=lead-half-male&reach=pex-female&only=union-van")
  stock_van(tab, [711, 152, 102, 941, 941, 942, 951])
  expect chains(tab) == ["711 152 941", "711 152 942"]
  expect_true_counts(tab)
}

test "counts are what's shown across a gap too" {
  set_time_limit(480s)
  tab = open_tab(each("{iron_to_iron}&gap=2.25", "/?wall=lead-half-male&reach=pex-female&gap=30"))
  stock_van(tab, [312, 372, 372, 721, 961])
  expect_true_counts(tab)
}
