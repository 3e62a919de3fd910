import test_tabs { css, open_blank_tab }
import ../steps {
  aim_at_wall, draft_figures, drag_wall, open_workshop, round_tab, take_handle, upright, wall,
}

with test_tabs

const waisted = "3.0 3.0 3.0 1.0 3.0 3.0 3.0"

test "a reload comes back to the workshop and its draft, even in mid-drag" {
  tab = open_workshop()
  take_handle(tab, 6)
  aim_at_wall(tab, 6, 1.0)
  if each(false, true) { tab.pointer_up() }
  tab.reload()
  expect wall(tab) == waisted and draft_figures(tab).ends_with("1,169 L/min")
  expect tab.texts(css("[aria-selected=true]")) == ["Workshop"]
  expect tab.stored(:local, "draft") == "wall=3,3,3,1,3,3,3"
}

test "of two windows, the last change wins, and just looking changes nothing" {
  (first, second) = (open_workshop(), open_workshop())
  drag_wall(first, 0, 2.0)
  drag_wall(second, 6, 1.0)
  take_handle(first, 2)
  first.pointer_up()
  first.click(round_tab("Oddball"))
  first.click(round_tab("Workshop"))
  expect wall(first) == waisted and first.is_disabled("Undo") and wall(open_workshop()) == waisted
}

test "a saved draft that breaks a limit gives way to the barrel" {
  tab = open_blank_tab()
  tab.store(:local, "draft", each("?", "wall=3,3,3,3,3,3,9", "wall=1,1,1,1,1,1,1&shaft=1,1"))
  tab.visit("/?workshop")
  expect wall(tab) == upright
}

test "a draft that can't be saved is still there, and the page says so" {
  tab = open_workshop()
  tab.set_storage_full(true)
  drag_wall(tab, 6, 1.0)
  tab.click(round_tab("Oddball"))
  tab.click(round_tab("Workshop"))
  expect wall(tab) == waisted and tab.count(css(".save-notice")) == 1
}
