import json
import random
import test_tabs { BrowserTab, css, open_blank_tab, open_tab }
import ../rules/samples { numbers_like }
import ../steps {
  draw, hourly_levels, liters, open_barrel, race_to_the_end, round_tab, says_unsaved, scores, stars,
  tap_and_race, tap_the_true_curve, tower_in_address, true_taps,
}

with test_tabs

test "the keys and the text that a tower's work is saved under stay as they are" {
  straight = List.filled_by(49, step => 12_000 - 250 * step)
  gap = List.filled(23, "null").join(",")
  tab = open_blank_tab()
  tab.store(:local, "tower/rush", "1")
  tab.store(:local, "sketch/rush/1", "\{\"levels\":[12000,{gap},4000,{gap},0]}")
  tab.store(:local, "race/rush/1", "\{\"levels\":{json.encode(straight)}}")
  tab.visit("/?round=5")
  expect tab.address() == "/?round=5&tower=1" and hourly_levels(tab) == [8.0, 4.0, 2.0]
  expect scores(tab)[0] == "39"
}

test "a tower's new work is saved under its lowest number alone, whichever number is showing" {
  tab = open_tab("/?round=5&tower=561")
  draw(tab, [(8.0, 6.0)])
  tab.visit("/?round=5&tower=498")
  expect hourly_levels(tab) == [9.0, 6.0, 3.0] and liters(tab) == "227,200 L"
  race_to_the_end(tab)
  expect scores(tab) == ["44"]
  tab.visit("/?round=5")
  expect tab.address() == "/?round=5&tower=498"
  tab.visit("/?round=5&tower=561")
  expect scores(tab) == ["44"]
  expect tab.stored_keys(:local).sorted()
    == ["progress", "race/rush/124", "sketch/rush/124", "tower/rush"]
}

// Saves what the page would for these taps, which are each an hour and a level in meters.
fn store_work(tab: BrowserTab, number: Int, taps: [(Int, Int)], is_raced: Bool) {
  var drawing = Sketch()
  for (hour, meters) in taps { drawing.place((hour - 6) * 12, meters * 1000) }
  tab.store(:local, "sketch/rush/{number}", json.encode(drawing))
  if is_raced {
    tab.store(:local, "race/rush/{number}", json.encode(drawing.curve()))
  }
}

test "of two races that were saved for one tower, the lower number's counts, and stars stay" {
  tab = open_blank_tab()
  store_work(tab, 136, [(8, 6)], true)
  store_work(tab, 609, [(7, 10), (8, 4)], true)
  tab.store(:local, "progress", `{"best":{"rush":100}}`)
  for number in [1, 136, 609] {
    tab.visit("/?round=5&tower={number}")
    expect scores(tab) == ["39"] and hourly_levels(tab) == [9.0, 6.0, 3.0] and stars(tab, 5) == 3
  }
}

test "whatever was saved under a tower's numbers, each shows the same work, and keeps a change" {
  set_time_limit(120s)
  var rng = random.new(each(1..=12))
  numbers = numbers_like(:rush, rng.between(1, 999))
  tab = open_blank_tab()

  // Each number's point at 8:00 is at a height of its own. A sketch may have been cleared since.
  var first_sketched: Int? = none, first_raced: Int? = none
  for i, number in numbers {
    if rng.chance(0.3) { continue }
    (is_cleared, is_raced) = (rng.chance(0.3), rng.chance(0.2))
    store_work(tab, number, [(8, i + 1)], is_raced)
    if is_cleared { store_work(tab, number, [], false) }
    if not is_cleared and first_sketched is none { first_sketched = i + 1 }
    if is_raced and first_raced is none {
      first_raced = if is_cleared { 0 } else { i + 1 }
    }
  }

  var meters = first_raced else first_sketched else 0
  tab.visit("/?round=5&tower={numbers[0]}")
  points = scores(tab).first()
  expect (points is none) == (first_raced is none)
  for next in [0, 11, 0, 0] {
    tab.visit("/?round=5&tower={numbers[rng.below(numbers.size)]}")
    drawn = if tab.count(css(".sketched")) == 0 { 0.0 } else { hourly_levels(tab)[1] }
    expect drawn == F64(meters) and scores(tab).first() == points
    if next > 0 { draw(tab, [(8.0, F64(next))]) } else if meters > 0 { tab.click("Clear") }
    meters = next
  }
}

test "saved work that can't be read leaves a tower that can be played" {
  damaged = each("?", `{"levels":[]}`, `{"levels":[12000,0]}`)
  tab = open_blank_tab()
  for key in ["tower/rush", "sketch/rush/1", "race/rush/1"] { tab.store(:local, key, damaged) }
  tab.visit("/?round=5")
  tab.visit("/?round=5&tower=1")
  tap_and_race(tab, [(8.0, 6.0)])
  tab.reload()
  expect scores(tab) == ["39"]
}

test "New tower picks one that hasn't been raced while any remain, and then any other" {
  set_time_limit(120s)
  tab = open_barrel()
  tap_and_race(tab, [(8.0, 6.0)])
  raced = tab.stored(:local, "race/rush/1")
  unraced = [numbers_like(:rush, 500), numbers_like(:rush, 999)]

  // Two towers are left, and the barrel's other numbers have no race of their own.
  left_out = unraced[0] + unraced[1] + numbers_like(:rush, 1)
  for number in 2..=998 {
    if not left_out.has(number) {
      tab.store(:local, "race/rush/{number}", raced, is_heard: false)
    }
  }

  var picked = List<Int>()
  for _ in 0..2 {
    tab.click("New tower")
    picked.push(tower_in_address(tab))
    tap_and_race(tab, [(8.0, 6.0)])
  }

  expect unraced.all(numbers => picked.count(it => numbers.has(it)) == 1)
  tab.click("New tower")
  expect not numbers_like(:rush, picked[1]).has(tower_in_address(tab)) and scores(tab).size == 1
}

test "with the storage full, old stars stay, play goes on, and the page says that it couldn't save" {
  tab = open_blank_tab()
  tab.store(:local, "progress", `{"best":{"funnel":75}}`)
  tab.set_storage_full(true)
  tab.visit("/?round=5&tower=1")
  tap_and_race(tab, true_taps)
  expect scores(tab) == ["100"] and says_unsaved(tab)
  tab.click(round_tab("Oddball"))
  tab.click(round_tab("Breakfast rush"))
  expect scores(tab) == ["100"] and tab.count(css(".dot")) == 2
  expect stars(tab, 2) == 2 and stars(tab, 5) == 3
}

test "work that couldn't be saved goes with the next save that works" {
  tab = open_barrel()
  tab.set_storage_full(true)
  expect not says_unsaved(tab)
  tap_the_true_curve(tab)
  expect says_unsaved(tab)
  race_to_the_end(tab)
  tab.set_storage_full(false)
  tab.click(round_tab("Oddball"))
  expect not says_unsaved(tab)
  tab.visit("/?round=5&tower=1")
  expect scores(tab) == ["100"] and stars(tab, 5) == 3 and tab.count(css(".dot")) == 2
}

test "a sketch that couldn't be saved doesn't replace another window's later one" {
  (first, second) = (open_barrel(), open_barrel())
  first.set_storage_full(true)
  draw(first, [(8.0, 6.0)])
  first.set_storage_full(false)
  draw(second, [(8.0, 4.0)])
  first.click(round_tab("Oddball"))
  first.click(round_tab("Breakfast rush"))
  expect hourly_levels(first) == [8.0, 4.0, 2.0] and not says_unsaved(first)
}

test "stars that couldn't be saved join those that another window has saved since" {
  (first, second) = (open_barrel(), open_tab("/?round=4&tower=1"))
  first.set_storage_full(true)
  tap_and_race(first, true_taps)
  first.set_storage_full(false)
  first.store(:local, "progress", `{"best":{"funnel":75}}`, is_heard: each(true, false))
  first.click("Smooth")
  expect not says_unsaved(first)
  for tab in [first, second] { expect stars(tab, 2) == 2 and stars(tab, 5) == 3 }
}
