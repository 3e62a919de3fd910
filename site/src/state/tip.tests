import test_tabs { css, open_tab }
import ../steps { aim, chart, draw, hourly_levels, number_in, open_barrel, y_at }

with test_tabs

test "the pen measures the real tank at its own height" {
  // This tank holds 85,908 liters in its top 2 m, and 21,809 in its bottom 2 m.
  tab = open_tab("/?round=1&tower=1")
  aim(tab, 7.5, 11.0)
  expect tab.texts(css(".real .reading, .tip-text"))
    == ["Level 11.00 m Area 43.0 m²", "11.00 m at 7:30"]
  aim(tab, 7.5, 1.0)
  expect tab.texts(css(".real .reading")) == ["Level 1.00 m Area 10.9 m²"]
  expect number_in(tab, ".hoop", "cy") == y_at(1.0)
  aim(tab, 7.5, each(-1.0, 13.0))
  expect tab.count(css(".hoop")) == 0 and tab.is_visible("The real tower")
}

test "the true curve can be drawn with the keys alone" {
  tab = open_barrel()
  tab.focus(chart())
  for _ in 0..3 { tab.press("right") }
  for _ in 0..4 { tab.press("up") }
  for _ in 0..3 { tab.press("right") }
  for _ in 0..10 { tab.press("down") }
  for _ in 0..3 { tab.press("shift+down") }
  expect tab.texts(css(".tip-text")) == ["4.02 m at 8:00"]
  expect hourly_levels(tab) == [10.0, 4.0, 2.0]
  tab.press_in("Race!", "enter")
  tab.press("enter")
  expect tab.texts(css(".points")) == ["100"]
}

test "Shift makes the pen's moves small, and an arrow with Ctrl is left to the browser" {
  tab = open_barrel()
  tab.focus(chart())
  for key in ["right", "right", "right", "shift+right"] { tab.press(key) }
  expect tab.texts(css(".tip-text")) == ["8.75 m at 7:05"] and tab.count(css(".sketched")) == 0
  tab.press("ctrl+up")
  expect tab.texts(css(".tip-text")) == ["8.75 m at 7:05"] and tab.count(css(".sketched")) == 0
  tab.press("shift+up")
  expect tab.texts(css(".tip-text")) == ["8.80 m at 7:05"] and tab.count(css(".dot")) == 1
}

test "an arrow nudges the point that has just been tapped" {
  tab = open_barrel()
  draw(tab, [(7.0, 10.0)])
  tab.press("down")
  expect tab.texts(css(".tip-text")) == ["9.75 m at 7:00"] and tab.count(css(".dot")) == 1
}

test "each arrow acts from the five-minute point that's nearest to the pen" {
  set_time_limit(120s)
  tab = open_barrel()
  tab.focus(chart())
  (key, steps, rise) = each(("left", -4, 0), ("right", 4, 0), ("up", 0, 250), ("down", 0, -250))
  for minute in -3..=243 by 6 {
    aim(tab, 6.0 + F64(minute) / 60.0, 5.0)
    tab.press(key)

    // The sketch is blank, so it falls 250 mm a step. Its two ends can't be reached.
    step = (((minute + 2) / 5).clamp(1, 47) + steps).clamp(1, 47)
    meters = F64(12_000 - 250 * step + rise) / 1000.0
    expect tab.texts(css(".tip-text"))
      == ["{meters.to_fixed(2)} m at {6 + step / 12}:{(step % 12 * 5).zero_pad(2)}"]
    tab.press("ctrl+z")
  }
}

test "the keys can't move either end, or leave the tank" {
  tab = open_barrel()
  tab.focus(chart())
  for key in ["left", "left", "up", "up"] { tab.press(key) }
  expect tab.texts(css(".tip-text")) == ["12.00 m at 6:05"]
  for _ in 0..13 { tab.press("right") }
  for _ in 0..2 { tab.press("down") }
  expect tab.texts(css(".tip-text")) == ["0.00 m at 9:55"]
}

test "the keys can't change a curve that's racing" {
  tab = open_barrel()
  tab.press_in(chart(), "down")
  before = hourly_levels(tab)
  tab.click("Race!")
  tab.press_in(chart(), "down")
  expect hourly_levels(tab) == before
}
