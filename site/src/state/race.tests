import test_tabs { BrowserTab, becomes_true, css, wait }
import ../steps {
  aim, draw, hourly_levels, ledger, number_in, open_barrel, points_of, round_tab, scores,
  tap_and_race, wind_clock, x_at, y_at,
}

with test_tabs

fn liters_shown(tab: BrowserTab) -> List<Int> {
  ledger(tab)[1..].filter_map(text => text.replace(",", "").replace(" L", "").to_int())
}

test "the answer is hidden, and the clock is stopped, until a curve is raced" {
  tab = open_barrel()
  expect tab.is_disabled("Race!") and tab.is_disabled("Time of morning")
  draw(tab, [(8.0, 5.0)])
  expect tab.count(css(".traced, .runner")) == 0
  expect ledger(tab) == ["6:00", "0 L", "280,800 L", "280,800 L"]
  tab.click("Race!")
  wait(6s)
  expect hourly_levels(tab, ".traced").size < 3
  expect becomes_true(6s, () => tab.is_visible("Replay"))
  expect hourly_levels(tab, ".traced") == [10.0, 4.0, 2.0]
  expect ledger(tab) == ["10:00", "280,800 L", "0 L", "280,800 L"]
}

test "the liters on the page add up all through a race" {
  tab = open_barrel()
  draw(tab, [(8.0, 5.0)])
  tab.click("Race!")
  wait(1s)
  var drawn_before = 0
  for _ in 0..20 {
    wait(450ms)
    [drawn, left, start] = liters_shown(tab) else panic("three amounts show")
    expect drawn + left == 280_800 and start == 280_800 and drawn > drawn_before
    drawn_before = drawn
  }
}

test "winding the clock back moves the liters, the water and both runners" {
  tab = open_barrel()
  tap_and_race(tab, [(8.0, 5.0)])
  wind_clock(tab, 90)
  expect ledger(tab) == ["7:30", "117,000 L", "163,800 L", "280,800 L"]
  expect number_in(tab, ".real .water", "y") == y_at(7.0)
  expect number_in(tab, ".real .runner", "cx") == x_at(7.5)
  expect number_in(tab, ".real .runner", "cy") == y_at(7.0)
  expect number_in(tab, ".yours .runner", "cy") == y_at(6.75)
  expect tab.count(css(".real .rushing")) == 1
  wind_clock(tab, 120)
  expect tab.count(css(".real .rushing")) == 0
}

test "a curve can't be changed while it's racing" {
  tab = open_barrel()
  draw(tab, [(8.0, 4.0)])
  tab.click("Race!")
  draw(tab, [(7.0, 10.0)])
  expect hourly_levels(tab) == [8.0, 4.0, 2.0]
  expect ["Undo", "Smooth", "Clear"].all(label => tab.is_disabled(label))
}

test "a stroke that's under way as the race starts counts so far, and no further" {
  tab = open_barrel()
  draw(tab, [(7.0, 10.0)])
  aim(tab, 8.0, 4.0)
  tab.pointer_down()
  tab.press_in("Race!", "enter")
  aim(tab, 9.0, 9.0)
  tab.pointer_up()
  expect hourly_levels(tab) == [10.0, 4.0, 2.0]
  tab.click("Skip")
  expect tab.texts(css(".points, .practice")) == ["100"]
}

test "a round that's left in mid-race has its result waiting, and the next race still runs" {
  tab = open_barrel()
  draw(tab, [(8.0, 6.0)])
  tab.click("Race!")
  tab.click(round_tab("Oddball"))
  tab.click(round_tab("Breakfast rush"))
  expect tab.texts(css(".points")) == ["39"] and ledger(tab)[0] == "10:00"
  draw(tab, [(7.0, 10.0), (8.0, 4.0)])
  tab.click("Replay")
  expect ledger(tab)[0] == "6:00"
  expect becomes_true(12s, () => tab.texts(css(".points, .practice")) == ["39", "Practice: 100"])
}

test "clearing the sketch after a race leaves just the real level" {
  tab = open_barrel()
  tap_and_race(tab, [(8.0, 6.0)])
  gap_at_eight = points_of(tab, ".gap").filter(((x, _)) => x == x_at(8.0)).map(((_, y)) => y)
  expect gap_at_eight == [y_at(4.0), y_at(6.0)] and tab.count(css(".runner")) == 2
  tab.click("Clear")
  expect hourly_levels(tab, ".traced") == [10.0, 4.0, 2.0]
  expect tab.count(css(".gap, .yours .runner, .yours .wall, .practice, .spotlight")) == 0
}

test "leaving a race stops it, and doesn't give away the next tower" {
  tab = open_barrel()
  draw(tab, [(8.0, 4.0)])
  tab.click("Race!")
  wait(3s)
  tab.click(each("New tower", round_tab("Oddball")))
  wait(3s)
  expect ledger(tab)[..2] == ["6:00", "0 L"] and tab.count(css(".traced")) == 0
}

test "a race waits while its tab is hidden" {
  tab = open_barrel()
  draw(tab, [(8.0, 4.0)])
  tab.click("Race!")
  wait(2s)
  tab.hide()
  wait(1m)
  tab.show()
  wait(500ms)
  expect ledger(tab)[0].starts_with("6:")
}

test "Undo after a race takes back the point, and not the race" {
  tab = open_barrel()
  tap_and_race(tab, [(8.0, 6.0)])
  if each(false, true) { tab.click("Undo") } else { tab.press("ctrl+z") }
  expect tab.count(css(".dot, .sketched")) == 0 and scores(tab) == ["39"]
  expect hourly_levels(tab, ".traced") == [10.0, 4.0, 2.0] and not tab.is_visible("Race!")
  tab.click("Redo")
  expect hourly_levels(tab) == [9.0, 6.0, 3.0] and scores(tab) == ["39"]
}
