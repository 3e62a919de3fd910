import test_tabs { css }
import ../steps {
  aim, chart, draw, hourly_levels, number_in, open_barrel, points_of, round_tab, tap_and_race,
  tap_points, x_at, y_at,
}

with test_tabs

test "a stroke replaces the invitation with a curve that follows the pen" {
  tab = open_barrel()
  expect tab.is_visible("Start here, and draw the fall")
  draw(tab, [(6.0, 12.0), (8.0, 4.0), (10.0, 0.0)])
  expect hourly_levels(tab) == [8.0, 4.0, 2.0]
  expect not tab.is_visible("Start here, and draw the fall")
}

test "taps are joined by straight lines" {
  tab = open_barrel()
  tap_points(tab, [(9.0, 1.0), (7.0, 11.0)])
  expect hourly_levels(tab) == [11.0, 6.0, 1.0] and tab.count(css(".dot")) == 2
}

test "the rush is drawn at its hours, three times as tall as the usual demand" {
  tab = open_barrel()
  expect tab.texts(css(".rate, .rush-rate"))
    == ["The town draws 780 L/min", "Rush ×3", "2,340 L/min"]
  expect number_in(tab, ".rush", "x") == x_at(7.0) and number_in(tab, ".rush", "width") == 144.0
  expect number_in(tab, ".rush", "height") == 3.0 * number_in(tab, ".usual", "height")
  tab.click(round_tab("Two drums"))
  expect tab.count(css(".rush")) == 0
}

test "a rise is marked over just its own hours, until it's drawn over" {
  tab = open_barrel()
  tap_points(tab, [(7.0, 6.0), (8.0, 8.0)])
  marked = points_of(tab, ".impossible polyline").map(((x, _)) => x)
  expect marked.first() == x_at(7.0) and marked.last() == x_at(8.0)
  expect number_in(tab, ".impossible rect", "x") == x_at(7.0)
  expect number_in(tab, ".impossible rect", "width") == 144.0
  draw(tab, [(8.0, 4.0)])
  expect tab.count(css(".impossible")) == 0
}

test "each stroke, Smooth and Clear can be undone and redone" {
  tab = open_barrel()
  expect ["Undo", "Redo", "Smooth", "Clear"].all(label => tab.is_disabled(label))
  draw(tab, [(6.5, 11.0), (7.0, 11.0), (7.1, 5.0)])
  drawn = hourly_levels(tab)
  tab.click("Smooth")
  smoothed = hourly_levels(tab)
  expect smoothed[0] < drawn[0]
  tab.click("Clear")
  expect tab.count(css(".sketched")) == 0
  tab.click("Undo")
  tab.click("Undo")
  expect hourly_levels(tab) == drawn
  tab.click("Redo")
  expect hourly_levels(tab) == smoothed
}

test "a round keeps its sketch, and a new tower starts with none" {
  tab = open_barrel()
  draw(tab, [(8.0, 4.0)])
  tab.click(round_tab("Oddball"))
  expect tab.count(css(".sketched")) == 0 and tab.is_disabled("Undo")
  tab.click(round_tab("Breakfast rush"))
  expect hourly_levels(tab) == [8.0, 4.0, 2.0]
  tab.click("New tower")
  expect tab.count(css(".sketched")) == 0 and tab.is_disabled("Undo")
}

test "a stroke can leave the chart, and moving after it ends draws nothing" {
  tab = open_barrel()
  draw(tab, [(6.0, 12.0), (11.0, -8.0)])
  aim(tab, 7.0, 1.0)
  aim(tab, 9.5, 11.0)
  expect hourly_levels(tab) == [8.0, 4.0, 0.0]
}

test "a second finger doesn't disturb a stroke, and a canceled touch leaves no mark" {
  tab = open_barrel()
  tab.finger_down(chart(), x_at(6.0), y_at(12.0))
  tab.finger_down(chart(), x_at(9.0), y_at(11.0), finger: 2)
  tab.finger_move(chart(), x_at(7.0), y_at(1.0), finger: 2)
  tab.finger_up(finger: 2)
  tab.finger_move(chart(), x_at(8.5), y_at(2.0))
  tab.finger_up()
  expect hourly_levels(tab) == [8.0, 4.0, 1.3]

  tab.finger_down(chart(), x_at(6.5), y_at(1.0))
  tab.finger_move(chart(), x_at(9.5), y_at(11.0))
  tab.cancel_touch()
  expect hourly_levels(tab) == [8.0, 4.0, 1.3]
}

test "the right button draws nothing" {
  tab = open_barrel()
  aim(tab, 8.0, 6.0)
  tab.right_click(chart())
  expect tab.count(css(".sketched")) == 0
  draw(tab, [(8.0, 6.0)])
  expect tab.count(css(".sketched")) == 1
}

test "a stroke stays in its own round if the round changes under it" {
  tab = open_barrel()
  aim(tab, 8.0, 4.0)
  tab.pointer_down()
  tab.press_in(round_tab("Breakfast rush"), "right")
  aim(tab, 9.0, 9.0)
  tab.pointer_up()
  expect tab.count(css(".sketched")) == 0
  tab.click(round_tab("Breakfast rush"))
  expect hourly_levels(tab) == [8.0, 4.0, 2.0]
}

test "the ink is solid only where the pen has been" {
  tab = open_barrel()
  draw(tab, [(6.95, 8.0), (7.1, 8.0)])
  expect tab.attribute(css(".inked"), "d")?.trim()
    == "M 44 56 L 44 56 M 188 184 L 188 184 L 200 184 M 620 440 L 620 440"
}

test "the axes' labels stand at their own levels and hours" {
  tab = open_barrel()
  expect tab.texts(css(".meters")) == ["0", "2", "4", "6", "8", "10", "12"]
  expect tab.texts(css(".hour")) == ["6:00", "7:00", "8:00", "9:00", "10:00"]
  expect tab.attribute(css(".meters", text: "4"), "y")?.to_float() == y_at(4.0)
  expect tab.attribute(css(".hour", text: "7:00"), "x")?.to_float() == x_at(7.0)
}

test "in a small window, stairs of the screen's larger pixels are read as a slope too" {
  tab = open_barrel()
  tab.resize(800, 700)
  pixel = 540.0 / tab.bounding_box(chart()).height
  expect pixel > 1.5
  tread = each(4, 22)
  aim(tab, 6.0, 12.0)
  tab.pointer_down()
  for i in 1..=24 {
    tab.point_at(chart(), 44.0 + F64(i) * 6.0, 56.0 + F64(i / tread) * pixel)
  }

  tab.pointer_up()
  expect tab.count(css(".sketched")) == 1 and tab.count(css(".impossible")) == 0
}

test "each impossible stretch gets a mark of its own" {
  tab = open_barrel()
  tap_points(tab, [(6.5, 9.0), (7.0, 9.0), (8.0, 3.0), (9.0, 5.0)])
  marks = [(6.5, 72), (8.0, 144)].map(((hour, width)) => {
    tab.count(css(".impossible rect[x='{x_at(hour)}'][width='{width}']"))
  })

  expect marks == [1, 1] and tab.count(css(".impossible")) == 2
}

test "on a small phone, the chart stays under the pen as the coach's words change" {
  tab = open_barrel()
  tab.resize(320, 568)
  tab.scroll_by(css("h1"), 0.0, 5000.0)
  aim(tab, 7.0, 10.0)
  before = tab.bounding_box(chart())
  tab.pointer_down()
  expect tab.has_text(css(".coach"), "Some tower") and tab.bounding_box(chart()) == before
}

test "nothing that a stroke changes can move the chart, in any window, before or after the race" {
  set_time_limit(120s)
  (width, height) = each((320, 568), (360, 740), (430, 800), (700, 800), (800, 560), (1366, 600))
  tab = open_barrel()
  if each(false, true) { tap_and_race(tab, [(8.0, 6.0)]) }

  tab.resize(width, height)
  tab.scroll_by(css("h1"), 0.0, 5000.0)
  aim(tab, 7.0, 10.0)
  before = tab.bounding_box(chart())
  tab.pointer_down()

  // On the way, the curve is wrong, impossible in one place and in two, and exactly right.
  for (hour, meters) in [
    (7.0, 10.0), (7.5, 11.0), (9.0, 0.0), (7.0, 10.0), (8.0, 4.0), (10.0, 0.0),
  ] {
    aim(tab, hour, meters)
    expect tab.bounding_box(chart()) == before
  }

  tab.pointer_up()
  expect hourly_levels(tab) == [10.0, 4.0, 2.0]
}

test "whenever the real line shows, a key names each line, clear of the chart's other words" {
  (width, height) = each((390, 800), (1280, 800))
  tab = open_barrel()
  tab.resize(width, height)
  draw(tab, [(8.0, 6.0)])
  expect tab.count(css(".key, .traced")) == 0
  for step in ["Race!", "Skip", "Clear", "Undo", "Replay", "Skip"] {
    tab.click(step)
    names: List<Text> = if tab.count(css(".sketched")) == 1 { ["Real", "Yours"] } else { ["Real"] }
    expect tab.count(css(".traced")) == 1 and tab.texts(css(".key text")) == names
  }

  expect tab.texts(css(".key .real")) == ["Real"] and tab.texts(css(".key .yours")) == ["Yours"]
  aim(tab, 10.0, 11.0)
  key = tab.bounding_box(css(".key"))
  expect not tab.bounding_boxes(css(".heading, .tip-text, .spotlight")).any(it => it.overlaps(key))
  tab.click("New tower")
  expect tab.count(css(".key, .traced")) == 0
}
