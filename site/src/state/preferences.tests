import test_tabs { BrowserTab, css, open_blank_tab }
import ../steps {
  draw, liters, open_barrel, round_tab, scores, start_over, switch_unit, tap_and_race,
}

with test_tabs

fn is_in_gallons(tab: BrowserTab) -> Bool { tab.texts(css(".rate"))[0].ends_with(" gal/min") }

test "the unit lasts through New tower, another round, the workshop, a reload and Start over" {
  tab = open_barrel()
  switch_unit(tab)
  for target in ["New tower", round_tab("Oddball"), round_tab("Workshop")] {
    tab.click(target)
    expect is_in_gallons(tab)
  }

  tab.reload()
  expect is_in_gallons(tab) and tab.is_checked("Gallons")
  start_over(tab)
  expect is_in_gallons(tab)
  tab.reload()
  expect is_in_gallons(tab)
  switch_unit(tab)
  tab.reload()
  expect tab.texts(css(".holds")) == ["Holds 339,360 L"]
}

test "a switch saves the unit and nothing else" {
  tab = open_barrel()
  tap_and_race(tab, [(8.0, 6.0)])
  keys = tab.stored_keys(:local)
  before = keys.map(key => tab.stored(:local, key))
  switch_unit(tab)
  expect keys.map(key => tab.stored(:local, key)) == before
  expect tab.stored(:local, "unit") == "gallons" and tab.stored_keys(:local).size == keys.size + 1
}

test "a saved unit that can't be read is liters" {
  tab = open_blank_tab()
  tab.store(:local, "unit", each("", "pints"))
  tab.visit("/?round=5&tower=1")
  expect liters(tab) == "280,800 L"
}

test "with the storage full, the switch still works and play goes on" {
  tab = open_barrel()
  tab.set_storage_full(true)
  switch_unit(tab)
  expect liters(tab) == "74,180 gal" and tab.count(css(".save-notice")) == 1
  tap_and_race(tab, [(8.0, 6.0)])
  expect scores(tab) == ["39"] and liters(tab) == "74,180 gal"
  start_over(tab)
  expect liters(tab) == "74,180 gal"
  switch_unit(tab)
  expect liters(tab) == "280,800 L"
}

test "a unit that couldn't be saved goes with the next save, or with a Start over in either window" {
  (tab, other) = (open_barrel(), open_barrel())
  tab.set_storage_full(true)
  switch_unit(tab)
  tab.set_storage_full(false)
  match each("draw", "start over here", "start over there") {
    "draw" => draw(tab, [(8.0, 6.0)])
    "start over here" => start_over(tab)
    else => start_over(other)
  }

  expect tab.count(css(".save-notice")) == 0
  tab.reload()
  expect is_in_gallons(tab)
}
