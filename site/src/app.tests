import test_tabs { css, open_tab }

with test_tabs

test "the day opens with eight people in town, and one of them lucky" {
  tab = open_tab("/")
  expect tab.count(css(".resident")) == 8
  expect tab.texts(css(".resident.lucky .name")) == ["Odile"]
}
