import test_tabs { BrowserTab, css, open_tab }
import ../steps { chart, hourly_levels, liters, number_in, switch_unit, tap_and_race }

with test_tabs

// The labels are wholly on the chart, and neither they nor the rush's bar cover another's words.
fn expect_legible(tab: BrowserTab) {
  paper = tab.bounding_box(chart())
  (usual, bar) = (tab.bounding_box(css(".rate")), tab.bounding_box(css(".rush")))
  rushed = tab.bounding_boxes(css(".rush-rate"))
  hours = tab.bounding_boxes(css(".hour"))
  for box in rushed + [usual, bar] {
    expect paper.x <= box.x and box.x + box.width <= paper.x + paper.width
    expect box.y + box.height <= paper.y + paper.height
    expect not hours.any(hour => hour.overlaps(box))
  }

  expect rushed.size == 2 and not (rushed + [bar]).any(box => box.overlaps(usual))
}

test "the least tower and the greatest give their own rush, on a desktop and on a phone" {
  (address, total, labels, levels) = each(
    (
      "/?wall=1,1,1,1,1,1,1&shaft=0.7,0.7&rush=6:00-8:00x5",
      "19,440 L",
      "The town draws 27 L/min; Rush ×5; 135 L/min",
      [7.0, 2.0, 1.0],
    ),
    (
      "/?wall=4,4,4,4,4,4,4&rush=9:40-10:00x5",
      "603,200 L",
      "The town draws 1,885 L/min; Rush ×5; 9,425 L/min",
      [9.8, 7.5, 5.3],
    ),
  )

  tab = open_tab(address)
  expect liters(tab) == total and tab.texts(css(".rate, .rush-rate")).join("; ") == labels
  expect number_in(tab, ".rush", "height").is_near(5.0 * number_in(tab, ".usual", "height"), 0.01)
  expect_legible(tab)
  tab.resize(390, 800)
  expect_legible(tab)
  tap_and_race(tab, [(8.0, 6.0)])
  expect hourly_levels(tab, ".traced") == levels
}

test "the greatest tower's gallons can be read whole, on a desktop and on a small phone" {
  (width, height) = each((1280, 800), (360, 740))
  tab = open_tab("/?wall=4,4,4,4,4,4,4&rush=9:40-10:00x5")
  tab.resize(width, height)
  switch_unit(tab)
  expect liters(tab) == "159,349 gal"
  expect tab.texts(css(".rate, .rush-rate"))
    == ["The town draws 498 gal/min", "Rush ×5", "2,490 gal/min"]
  expect_legible(tab)
  expect not tab.overflows_horizontally(css("html"))
}

fn clock(tick: Int) -> Text { "{6 + tick / 3}:{tick % 3 * 2}0" }

test "a rush can be read wherever it falls, in either unit" {
  set_time_limit(120s)
  length = each(1..=6)
  tab = open_tab("/")
  if each(false, true) { switch_unit(tab) }
  for from in 0..=12 - length {
    rush = "{clock(from)}-{clock(from + length)}x{2 + (from + length) % 4}"
    tab.visit("/?wall=4,4,4,4,4,4,4&rush={rush}")
    for width in [390, 1280] {
      tab.resize(width, 800)
      expect_legible(tab)
    }
  }
}
