import test_tabs { css, open_tab }

with test_tabs

test "the help opens and closes" {
  tab = open_tab("/")
  tab.click("Help")
  expect tab.has_text(css("dialog"), "Stars come at 50, 65 and 80 points.")
  expect tab.texts(css("dialog h3")).has("The workshop")
  expect tab.has_text(css("dialog"), "The Gallons switch shows the water in US gallons")
  tab.press("escape")
  expect tab.count(css("dialog")) == 0
}
