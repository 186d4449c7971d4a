import test_tabs { css, open_tab }

with test_tabs

test "the guide draws both halves of each kind, and lists every size by its diameter" {
  tab = open_tab("/")
  tab.click("Know your ends")
  expect tab.count(css(".kinds svg")) == 20
  expect tab.texts(css(".kinds li:last-child figcaption")) == ["Male (barb)", "Female (tube)"]
  expect tab.count(css("tbody tr")) == all_ends.size / 2
  expect tab.texts(css("tbody tr:first-child > *")) == ["0.475 in", "PEX crimp", "½ in", "none"]
  expect tab.texts(css("tbody tr:nth-child(20) > *")) == ["1.062 in", "Garden hose", "¾ in", "11½"]
}

test "nine kinds are sold as ½ in, as the guide says" {
  expect Kind.all.count(kind => kind.sizes().has(:half)) == 9
}
