import test_tabs { css, open_tab }

with test_tabs

test "the book opens at its whole catalog, with a drawing for each entry" {
  tab = open_tab("/")
  expect tab.count(css(".fitting svg")) == 189
  expect tab.texts(css(".fitting .title"))[0] == "101 Banded coupling"
  expect tab.texts(css(".fitting .remark"))[0] == "Galvanized, 1 3/8 in overall"
}
