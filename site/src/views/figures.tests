import test_tabs { css, open_tab }
import ../steps {
  draw, open_barrel, open_on_touch_screen, race_to_the_end, switch_unit, tap_and_race,
}

test "the numbers are offered only after the race, and give every twenty minutes" with test_tabs {
  tab = open_barrel()
  draw(tab, [(8.0, 6.0)])
  expect tab.is_disabled("Numbers")
  race_to_the_end(tab)
  tab.click("Numbers")
  rows = tab.texts(css("tbody tr"))
  expect rows.size == 13
  expect [rows[0], rows[4], rows[12]] == [
    "6:00 0 280,800 12.00 m 12.00 m",
    "7:20 93,600 187,200 8.00 m 8.00 m",
    "10:00 280,800 0 0.00 m 0.00 m",
  ]
  expect rows[6] == "8:00 187,200 93,600 4.00 m 6.00 m"
  tab.click("Close")
  tab.click("Clear")
  tab.click("Numbers")
  expect tab.texts(css("tbody tr"))[6] == "8:00 187,200 93,600 4.00 m –"
}

test "going Back under the numbers doesn't give away an unraced tower's" with test_tabs {
  tab = open_barrel()
  tab.click("New tower")
  tap_and_race(tab, [(8.0, 6.0)])
  tab.click("Numbers")
  tab.back()
  expect tab.address() == "/?round=5&tower=1" and tab.count(css("tbody tr")) == 0
}

test "on a small phone, the gallons and their headings fit their columns" with test_tabs {
  tab = open_tab("/?wall=4,4,4,4,4,4,4&rush=9:40-10:00x5")
  tab.resize(360, 740)
  switch_unit(tab)
  tap_and_race(tab, [(8.0, 6.0)])
  tab.click("Numbers")
  expect tab.texts(css("tbody tr"))[12] == "10:00 159,349 0 0.00 m 0.00 m"
  expect tab.bounding_box(css("table")).width < tab.bounding_box(css("dialog")).width
  for text in ["Gallons drawn", "Gallons left", "109,552", "149,390"] {
    expect not tab.overflows_horizontally(css("th, td", text: text))
  }
}

test "on a touch screen, no amount is cut off and no level wraps" with test_tabs {
  (address, is_in_gallons, row, expected) = each(
    ("/?round=5&tower=1", false, 5, "7:40 140,400 140,400 6.00 m 7.00 m"),
    ("/?wall=4,4,4,4,4,4,4&rush=9:40-10:00x5", true, 0, "6:00 0 159,349 12.00 m 12.00 m"),
  )

  tab = open_on_touch_screen(address)
  if is_in_gallons { switch_unit(tab) }
  tap_and_race(tab, [(8.0, 6.0)])
  tab.click("Numbers")
  for width in [390, 320] {
    tab.resize(width, 800)
    expect tab.texts(css("tbody tr"))[row] == expected
    expect not tab.overflows_horizontally(css("dialog, .data-table, th, td"))

    // The row for 8:00 has shorter levels than the first, which has "12.00 m".
    rows = tab.bounding_boxes(css("tbody tr"))
    expect rows[0].height < rows[6].height + 1.0
  }
}
