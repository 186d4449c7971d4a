import test_tabs { css, open_tab }

with test_tabs

test "the book opens at its whole catalog, with a drawing for each entry" {
  tab = open_tab("/")
  expect tab.count(css(".fitting svg")) == 184
  expect tab.texts(css(".fitting h3"))[0] == "101 Banded coupling"
  expect tab.texts(css(".fitting .particulars"))[0] == "Galvanized, 1 3/8 in overall"
}
