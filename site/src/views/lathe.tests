import test_tabs { BrowserTab, css }
import ../steps {
  aim_at_wall, draft_figures, drag_wall, handle, hourly_levels, open_on_touch_screen, open_workshop,
  take_handle, upright, wall,
}

with test_tabs

const warning = "A straight line would earn a star."

// The tank's outline and its true curve.
fn pictures(tab: BrowserTab) -> (Text?, Text?) {
  (tab.attribute(css(".wall"), "points"), tab.attribute(css(".traced"), "points"))
}

test "the workshop begins with a barrel and a warning, and a funnel has none" {
  tab = open_workshop()
  expect tab.texts(css("[role=tab]")).last() == "Workshop" and wall(tab) == upright
  expect draft_figures(tab) == "Holds 339,360 L. The town draws 1,414 L/min"
  expect hourly_levels(tab, ".traced") == [9.0, 6.0, 3.0] and tab.is_visible(warning)
  for i in 0..7 { drag_wall(tab, 2 * i, 1.0 + F64(i) / 2.0) }
  expect wall(tab) == "1.0 1.5 2.0 2.5 3.0 3.5 4.0"
  expect draft_figures(tab) == "Holds 264,000 L. The town draws 1,100 L/min"
  expect hourly_levels(tab, ".traced") == [10.6, 8.8, 6.2] and not tab.is_visible(warning)
}

test "it all follows a drag, which stops at the limits and is one change" {
  tab = open_workshop()
  before = pictures(tab)
  take_handle(tab, 6)
  aim_at_wall(tab, 6, 4.8)
  expect wall(tab) == "3.0 3.0 3.0 4.0 3.0 3.0 3.0"
  aim_at_wall(tab, 10, -3.0)
  expect wall(tab) == "3.0 3.0 3.0 1.0 3.0 3.0 3.0" and draft_figures(tab).ends_with("1,169 L/min")
  expect pictures(tab).0 != before.0 and pictures(tab).1 != before.1
  tab.pointer_up()
  aim_at_wall(tab, 6, 2.0)
  tab.click("Undo")
  expect pictures(tab) == before and tab.is_disabled("Undo")
  tab.click("Redo")
  expect wall(tab) == "3.0 3.0 3.0 1.0 3.0 3.0 3.0" and tab.is_disabled("Redo")
}

test "a handle that's clicked off its center stays where it is" {
  tab = open_workshop()
  aim_at_wall(tab, 6, 3.5)
  tab.pointer_down()
  tab.pointer_up()
  expect wall(tab) == upright and tab.is_disabled("Undo") and tab.is_focused(handle(6))
}

test "the keys move a handle a tenth at a time, and undo and redo" {
  tab = open_workshop()
  for key in ["right", "up", "right", "left"] { tab.press_in(handle(2), key) }
  for key in ["home", "down", "left"] { tab.press_in(handle(12), key) }
  expect wall(tab) == "3.0 3.2 3.0 3.0 3.0 3.0 1.0"
  for _ in 0..2 { tab.press("ctrl+z") }
  expect wall(tab) == "3.0 3.3 3.0 3.0 3.0 3.0 3.0"
  tab.press("ctrl+shift+z")
  expect wall(tab) == "3.0 3.2 3.0 3.0 3.0 3.0 3.0"
}

test "Undo in mid-drag takes the drag back, and ends it" {
  tab = open_workshop()
  take_handle(tab, 6)
  aim_at_wall(tab, 6, 2.0)
  tab.press("ctrl+z")
  aim_at_wall(tab, 6, 1.5)
  tab.pointer_up()
  expect wall(tab) == upright
}

test "on a phone, a finger moves a handle and not the page, with the tank and the curve in view" {
  tab = open_on_touch_screen("/?workshop")
  tab.resize(390, 800)
  (before, boxes) = (pictures(tab), tab.bounding_boxes(css(".lathe, .true-curve")))
  expect boxes.all(box => box.y >= 0.0 and box.y + box.height <= 800.0)
  expect not tab.overflows_horizontally(css("html"))
    and not tab.overflows_horizontally(css(".rounds"))

  // A second finger that rests on the tank does no harm.
  tab.finger_down(css(".lathe svg"), 96.0, 248.0)
  tab.finger_move(css(".lathe svg"), 80.0, 200.0)
  tab.finger_down(css(".lathe svg"), -100.0, 100.0, finger: 2)
  tab.finger_up(finger: 2)
  tab.finger_move(css(".lathe svg"), 48.0, 120.0)
  expect wall(tab) == "3.0 3.0 3.0 1.5 3.0 3.0 3.0"
  expect pictures(tab).0 != before.0 and pictures(tab).1 != before.1
  expect tab.bounding_boxes(css(".lathe, .true-curve")) == boxes
  tab.finger_up()
  tab.tap("Undo")
  expect wall(tab) == upright
}
