import test_tabs { BrowserTab, css, open_tab, wait }
import ../steps {
  drag_wall, draw, hourly_levels, ledger, liters, open_barrel, open_on_touch_screen, open_workshop,
  scores, switch_unit, tap_and_race, upright, wall, wind_clock,
}

with test_tabs

test "the switch writes a tower's water in gallons, and leaves its lengths and its address" {
  tab = open_barrel()
  expect liters(tab) == "280,800 L" and not tab.is_checked("Gallons")
  switch_unit(tab)
  expect tab.is_checked("Gallons")
  expect tab.texts(css(".amount")) == ["0 gal drawn", "74,180 gal left", "74,180 gal in all"]
  expect tab.texts(css(".rate, .rush-rate"))
    == ["The town draws 206 gal/min", "Rush ×3", "618 gal/min"]
  expect tab.texts(css(".real .reading")) == ["Level 12.00 m Area 23.4 m²"]
  expect tab.address() == "/?round=5&tower=1" and tab.is_disabled("Undo")
}

test "a race runs on through a switch, and the clock stays where it was wound" {
  tab = open_barrel()
  draw(tab, [(8.0, 6.0)])
  tab.click("Race!")
  wait(5s)
  clock = ledger(tab)[0]
  switch_unit(tab)
  expect clock != "6:00" and ledger(tab)[0] == clock and tab.is_visible("Skip")
  wait(7s)
  expect scores(tab) == ["39"] and ledger(tab) == ["10:00", "74,180 gal", "0 gal", "74,180 gal"]
  wind_clock(tab, 120)
  expect ledger(tab) == ["8:00", "49,453 gal", "24,727 gal", "74,180 gal"]

  tab.click("Numbers")
  expect tab.texts(css("th")) == ["Time", "Gallons drawn", "Gallons left", "Real", "Yours"]
  rows = tab.texts(css("tbody tr"))
  expect rows[6] == "8:00 49,453 24,727 4.00 m 6.00 m"
  expect rows[1] == "6:20 4,121 70,059 11.33 m 11.00 m"
  tab.click("Close")

  switch_unit(tab)
  expect ledger(tab) == ["8:00", "187,200 L", "93,600 L", "280,800 L"]
  tab.click("Numbers")
  expect tab.texts(css("th")) == ["Time", "Liters drawn", "Liters left", "Real", "Yours"]
}

test "the gallons on the page add up all through a race" {
  tab = open_barrel()
  draw(tab, [(8.0, 6.0)])
  switch_unit(tab)
  tab.click("Race!")
  for _ in 0..40 {
    wait(300ms)
    counts = ledger(tab)[1..].filter_map(it => it.replace(",", "").replace(" gal", "").to_int())
    expect counts[0] + counts[1] == 74_180 and counts[2] == 74_180
  }
}

test "a made tower drains to its last gallon" {
  tab = open_tab("/?wall=2,2,2,2,2,2,2&rush=7:00-7:20x5")
  switch_unit(tab)
  expect liters(tab) == "39,816 gal"
  tap_and_race(tab, [(8.0, 6.0)])
  expect scores(tab) == ["42"]
  expect tab.texts(css(".coach"))[0].ends_with("Redraw that part, and watch your tower change.")
  wind_clock(tab, 120)
  expect ledger(tab) == ["8:00", "24,885 gal", "14,931 gal", "39,816 gal"]
  wind_clock(tab, 240)
  expect ledger(tab) == ["10:00", "39,816 gal", "0 gal", "39,816 gal"]
}

fn expect_to_hold(tab: BrowserTab, amount: Str, rate: Str) {
  expect tab.texts(css(".holds, .rate")) == ["Holds {amount}", "The town draws {rate}"]
  expect tab.name_of(css(".true-curve")) == "The true curve. Holds {amount}, at {rate}."
}

test "the workshop shows gallons and reads them out, but its link and its Undo know nothing of them" {
  tab = open_workshop()
  drag_wall(tab, 6, 1.0)
  expect_to_hold(tab, "280,560 L", "1,169 L/min")
  switch_unit(tab)
  expect_to_hold(tab, "74,116 gal", "309 gal/min")
  tab.click("Copy link")
  address = "/?wall=3,3,3,1,3,3,3"
  expect tab.copied()?.ends_with(address) == true
  expect liters(open_tab(address, browser: "friend")) == "280,560 L"
  tab.click("Undo")
  expect wall(tab) == upright and tab.is_disabled("Undo")
  expect_to_hold(tab, "89,649 gal", "374 gal/min")
}

test "the keys work the switch, and from there they still undo and redo the sketch" {
  tab = open_barrel()
  draw(tab, [(8.0, 4.0)])
  tab.focus("New tower")
  tab.press("shift+tab")
  tab.press("space")
  expect liters(tab) == "74,180 gal" and tab.is_focused("Gallons")
  tab.press("ctrl+z")
  expect tab.count(css(".sketched")) == 0 and liters(tab) == "74,180 gal"
  tab.press("space")
  tab.press("ctrl+shift+z")
  expect hourly_levels(tab) == [8.0, 4.0, 2.0] and liters(tab) == "280,800 L"
}

test "a link that opens no tower has no switch" {
  expect not open_tab("/?wall=9").is_visible("Gallons") and open_barrel().is_visible("Gallons")
}

test "a finger works the switch, which covers nothing and adds no row to a phone's tools" {
  set_time_limit(120s)
  tab = open_on_touch_screen(each("/?round=5&tower=1", "/?workshop"))
  for width in [360, 390, 760, 770, 940, 950, 1280] {
    tab.resize(width, 740)
    box = tab.bounding_box(css(".unit-switch"))
    expect box.y >= 0.0 and box.x + box.width <= F64(width) and box.height >= 36.0
    others = tab.bounding_boxes(css("[role=tab], .brief p, .tools button"))
    expect not others.any(other => other.overlaps(box))
    expect not tab.overflows_horizontally(css("html"))
    expect tab.bounding_box(css(".tools")).height == tab.bounding_box("Help").height
    expect tab.bounding_box(css("h1")).height < 30.0
    for rate in [" gal/min", " L/min"] {
      tab.tap("Gallons")
      expect tab.texts(css(".rate"))[0].ends_with(rate)
    }
  }
}
