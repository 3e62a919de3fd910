import test_tabs { BrowserTab, css }
import ../steps {
  draft_figures, drag_wall, hourly_levels, open_on_touch_screen, open_workshop, upright, wall,
}

with test_tabs

fn readings(tab: BrowserTab) -> List<Text> { tab.texts(css(".slider b")) }

// Drags along a slider's track, through these shares of its length.
fn slide(tab: BrowserTab, label: Str, shares: [F64]) {
  box = tab.bounding_box(label)
  for i, share in shares {
    tab.point_at(label, 8.0 + (box.width - 16.0) * share, box.height / 2.0)
    if i == 0 { tab.pointer_down() }
  }

  tab.pointer_up()
}

test "the wall and the shaft stop at each other, and a change that can't be made isn't a step" {
  tab = open_workshop()
  tab.type("Shaft at the brim", "2")
  expect draft_figures(tab) == "Holds 288,960 L. The town draws 1,204 L/min"
  for height in [12, 10, 6, 0] { drag_wall(tab, height, 0.0) }
  expect wall(tab) == "1.0 3.0 3.0 1.3 3.0 2.0 2.3"
  tab.press_in("Shaft at the brim", "right")
  expect tab.value("Shaft at the brim") == "2"
  slide(tab, "Shaft at the brim", [0.6, 0.8, 1.0])
  expect readings(tab) == ["0.0 m", "2.0 m"] and tab.value("Shaft at the brim") == "2"
  expect wall(tab) == "1.0 3.0 3.0 1.3 3.0 2.0 2.3"
  for _ in 0..4 { tab.click("Undo") }
  expect wall(tab) == upright and readings(tab) == ["0.0 m", "2.0 m"]
  expect tab.count(css(".shaft")) == 1
}

test "a slider's drag is one change, even when it ends at a limit, and each key is another" {
  tab = open_workshop()
  slide(tab, "Shaft at the floor", [0.0, 0.2, 0.5, 1.0])
  expect readings(tab) == ["2.7 m", "0.0 m"]
  for _ in 0..2 { tab.press_in("Shaft at the floor", "left") }
  for expected in ["2.6 m", "2.7 m", "0.0 m"] {
    tab.press("ctrl+z")
    expect readings(tab)[0] == expected
  }

  expect tab.is_disabled("Undo") and tab.count(css(".shaft")) == 0
}

test "a rush's ends stop at twenty minutes and at two hours, and the curve follows" {
  tab = open_workshop()
  tab.type("Rush", "Rush ×3")
  expect readings(tab)[2..] == ["7:00", "8:00"]
    and hourly_levels(tab, ".traced") == [10.0, 4.0, 2.0]
  expect draft_figures(tab) == "Holds 339,120 L. The town draws 942 L/min"
  for (label, key, from, until) in [
    ("Rush ends", "end", "7:00", "9:00"),
    ("Rush starts", "home", "7:00", "9:00"),
    ("Rush starts", "end", "8:40", "9:00"),
    ("Rush ends", "home", "8:40", "9:00"),
    ("Rush ends", "end", "8:40", "10:00"),
  ] {
    tab.press_in(label, key)
    expect readings(tab)[2..] == [from, until]
  }

  tab.type("Rush", "Rush ×5")
  expect readings(tab)[2..] == ["8:40", "10:00"] and tab.texts(css(".rush-rate"))[0] == "Rush ×5"
  tab.type("Rush", "No rush")
  expect readings(tab).size == 2 and hourly_levels(tab, ".traced") == [9.0, 6.0, 3.0]
  tab.click("Undo")
  expect tab.value("Rush") == "5"
}

test "the wall can be curved" {
  tab = open_workshop()
  for i in 0..7 {
    drag_wall(tab, 2 * i, if i % 2 == 0 { 4.0 } else { 1.0 })
  }

  expect draft_figures(tab).ends_with("1,100 L/min")
  tab.click("Curved wall")
  expect draft_figures(tab).ends_with("1,153 L/min")
  tab.click("Undo")
  expect not tab.is_checked("Curved wall")
}

test "on a phone the fields stand beside the tank, and a finger's slide is one change" {
  tab = open_on_touch_screen("/?workshop")
  tab.resize(390, 800)
  chart = tab.bounding_box(css(".true-curve"))
  tab.type("Rush", "Rush ×4")
  expect tab.bounding_box(css(".true-curve")) == chart and chart.y + chart.height <= 800.0
  expect not tab.overflows_horizontally(css(".fittings"))

  tab.finger_down("Shaft at the brim", 8.0, 13.0)
  for x in [30.0, 60.0, 150.0] { tab.finger_move("Shaft at the brim", x, 13.0) }
  expect readings(tab)[1] == "2.7 m"
  tab.finger_up()
  tab.tap("Undo")
  expect readings(tab) == ["0.0 m", "0.0 m", "7:00", "8:00"]
}
