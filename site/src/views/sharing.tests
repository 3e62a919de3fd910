// test/copy_link.py tries a browser that refuses the clipboard.
import test_tabs { open_tab }

with test_tabs

test "the link can be copied" {
  tab = open_tab("/?round=4&tower=12")
  tab.click("Copy link")
  link = tab.copied() else ""
  expect link.starts_with("http") and link.ends_with("/?round=4&tower=12")
}
