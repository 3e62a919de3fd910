import test_tabs { BrowserTab, css, open_blank_tab }
import ../steps {
  draw, open_barrel, open_on_touch_screen, race_to_the_end, switch_unit, tap_and_race, tap_points,
  wind_clock,
}

with test_tabs

fn scroll_to_the_game(tab: BrowserTab) { tab.scroll_by(css(".coach"), 0.0, 5000.0) }

// Each part that matters is wholly in the window, and none lies over another.
fn expect_all_in_view(tab: BrowserTab, width: Int, height: Int) {
  boxes = tab.bounding_boxes(css(".scene, .chart, .coach, .score, .controls button, .save-notice"))
  for i, box in boxes {
    expect box.x >= 0.0 and box.x + box.width <= F64(width)
    expect box.y >= 0.0 and box.y + box.height <= F64(height)
    expect not boxes[..i].any(other => other.overlaps(box))
  }
}

test "a phone shows the towers, the chart, the coach, the score and the buttons at once" {
  tab = open_barrel()
  tab.resize(390, 800)
  scroll_to_the_game(tab)
  tap_points(tab, [(7.0, 4.0), (8.0, 6.0)])
  expect tab.has_text(css(".coach"), "Impossible from 7:00 to 8:00") and tab.is_visible("Race!")
  expect tab.has_text(css(".yours .sign"), "No tower fits")
  expect_all_in_view(tab, 390, 800)
  race_to_the_end(tab)
  expect tab.is_visible(css(".score"))
  expect_all_in_view(tab, 390, 800)
}

test "it all stays in view on a phone without another scroll, whatever the page has to say" {
  set_time_limit(120s)
  (width, height) = each((390, 800), (360, 740), (430, 900))
  address = each("/?round=5&tower=1", "/?round=8&tower=3")
  tab = open_on_touch_screen(address, is_storage_full: each(false, true))
  tab.resize(width, height)
  scroll_to_the_game(tab)
  chart = tab.bounding_box(css(".chart"))
  expect_all_in_view(tab, width, height)

  // Before the race and after it, the curve is possible, and impossible in each way.
  for _ in 0..2 {
    for corners in [
      [(7.0, 6.0), (7.5, 6.0), (9.0, 2.0), (9.5, 2.0)],
      [(7.0, 6.0), (8.0, 8.0), (9.0, 0.0)],
      [(7.0, 10.0), (8.0, 4.0), (9.0 + 2.0 / 3.0, 3.9)],
      [(7.0, 9.0), (8.0, 6.0), (10.0, 0.0)],
    ] {
      draw(tab, corners)
      expect_all_in_view(tab, width, height)
    }

    for _ in 0..2 {
      tab.click(css(".race"))
      expect_all_in_view(tab, width, height)
    }
  }

  expect tab.bounding_box(css(".chart")) == chart
}

test "the coach's longest lessons fit a small phone, in either unit" {
  set_time_limit(120s)

  // The first is the longest that's in the usual size of text, and the last is the longest of all.
  (address, corners, words) = each(
    (
      "/?round=7&tower=2",
      [(7.0, 7.0), (8.0, 6.0), (9.0 + 2.0 / 3.0, 5.0)].list(),
      "The ring of water is broader",
    ),
    (
      "/?wall=3,3,3,1,3,3,3&rush=7:00-9:00x2",
      [(7.0, 10.0), (9.0, 2.0)].list(),
      "twice as fast. The tank is narrower",
    ),
    (
      "/?round=8&tower=2",
      [(7.0, 6.0), (8.0, 2.0)].list(),
      "three times as fast. The levels were at different heights",
    ),
  )

  tab = open_on_touch_screen(address, is_storage_full: true)
  tab.resize(360, 740)
  if each(false, true) { switch_unit(tab) }
  scroll_to_the_game(tab)
  draw(tab, corners)
  race_to_the_end(tab)
  expect tab.has_text(css(".coach"), words)
  expect_all_in_view(tab, 360, 740)
}

test "the largest amounts stay apart under the clock, and switching moves nothing" {
  set_time_limit(120s)
  tab = open_blank_tab()
  tab.visit("/?wall=4,4,4,4,4,4,4&rush=9:40-10:00x5")
  tap_and_race(tab, [(8.0, 6.0)])
  wind_clock(tab, 220)
  for (width, height) in [(320, 568), (360, 740), (770, 900), (1000, 800), (1280, 800)] {
    tab.resize(width, height)
    tab.scroll_by(css(".coach"), 0.0, -5000.0)
    before = tab.bounding_boxes(css(".chart, .ledger, .below"))
    for _ in 0..2 {
      switch_unit(tab)
      expect tab.bounding_boxes(css(".chart, .ledger, .below")) == before
      expect not tab.overflows_horizontally(css(".sum"))
      boxes = tab.bounding_boxes(css(".sum > span:not(.amount), .amount b"))
      for i, box in boxes { expect not boxes[..i].any(other => other.overlaps(box)) }
    }
  }
}
