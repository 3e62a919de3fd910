import test_tabs { css, open_tab }

test "a later round shows a tower with a shaft" with test_tabs {
  tab = open_tab("/")
  expect tab.count(css(".real .wall")) == 1 and tab.count(css(".real .shaft")) == 0
  tab.click("Hollow heart")
  expect tab.count(css(".real .shaft")) == 1
}
