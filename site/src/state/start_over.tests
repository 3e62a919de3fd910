import random
import test_tabs { BrowserTab, css, open_blank_tab, open_tab, wait }
import ../steps {
  aim_at_wall, drag_wall, draw, handle, hourly_levels, open_barrel, open_workshop, race_to_the_end,
  round_tab, says_unsaved, scores, stars, start_over, switch_unit, take_handle, tap_and_race,
  tap_the_true_curve, true_taps, upright, wall,
}

with test_tabs

test "Start over asks first, and then forgets every sketch, race and star" {
  tab = open_tab("/?round=4&tower=12")
  draw(tab, [(8.0, 6.0)])
  tab.visit("/?round=5&tower=1")
  tap_and_race(tab, true_taps)
  tab.click("Start over")
  tab.click("Cancel")
  expect scores(tab) == ["100"] and stars(tab, 5) == 3 and tab.count(css(".dot")) == 2

  start_over(tab)
  if each(false, true) { tab.reload() }
  expect tab.address() == "/?round=5&tower=1" and tab.texts(css(".clock")) == ["6:00"]
  expect tab.count(css(".sketched, .traced, .earned")) == 0 and tab.is_disabled("Undo")
  tab.click(round_tab("Oddball"))
  expect tab.address() == "/?round=4&tower=12" and tab.count(css(".sketched")) == 0
}

test "Start over forgets a made tower's sketch and race" {
  address = "/?wall=3,3,3,3,3,3,3"
  tab = open_tab(address)
  tap_and_race(tab, [(8.0, 6.0)])
  start_over(tab)
  if each(false, true) { tab.reload() }
  expect tab.address() == address and tab.count(css(".sketched, .traced")) == 0
}

test "a race that's under way in any window brings nothing back after Start over" {
  (racing, other) = (open_barrel(), open_barrel())
  tap_the_true_curve(racing)
  racing.click("Race!")
  start_over(each(racing, other))
  wait(12s)
  expect racing.count(css(".sketched, .traced, .earned")) == 0
  expect racing.texts(css(".clock")) == ["6:00"]
  racing.reload()
  expect racing.count(css(".sketched, .traced, .earned")) == 0
}

test "Start over brings back the barrel in every window, even under a drag" {
  (tab, other) = (open_workshop(), open_workshop())
  drag_wall(tab, 0, 2.0)
  take_handle(tab, 6)
  aim_at_wall(tab, 6, 2.0)
  start_over(other)
  aim_at_wall(tab, 6, 1.0)
  tab.pointer_up()
  expect wall(tab) == upright and tab.is_disabled("Undo")
  tab.reload()
  expect wall(tab) == upright
}

test "Start over forgets work that couldn't be saved, in either window" {
  (tab, other) = (open_barrel(), open_barrel())
  tab.set_storage_full(true)
  tap_and_race(tab, true_taps)
  tab.set_storage_full(false)
  start_over(each(tab, other))
  tab.click(round_tab("Oddball"))
  tab.click(round_tab("Breakfast rush"))
  expect tab.count(css(".sketched, .traced, .earned")) == 0 and not says_unsaved(tab)
}

test "new stars replace ones that can't be read, and Start over leaves an unrelated key" {
  tab = open_blank_tab()
  tab.store(:local, "progress", "?")
  tab.store(:local, "theme", "dark")
  tab.visit("/?round=5&tower=1")
  tap_and_race(tab, true_taps)
  tab.reload()
  expect stars(tab, 5) == 3
  start_over(tab)
  expect stars(tab, 5) == 0 and tab.stored(:local, "theme") == "dark"
}

test "Start over erases any key that begins as the stars' or the draft's does" {
  tab = open_barrel()
  for key in ["progress.unread", "progress-quiz", "drafts"] { tab.store(:local, key, "?") }
  start_over(tab)
  expect tab.stored_keys(:local).sorted() == ["restarts", "tower/rush"]
}

test "Start over works while the storage is full" {
  tab = open_barrel()
  tap_and_race(tab, true_taps)
  tab.set_storage_full(true)
  start_over(tab)
  if each(false, true) { tab.reload() }
  expect tab.count(css(".sketched, .traced, .earned")) == 0
  expect tab.stored_keys(:local) == ["tower/rush"]
}

test "with the storage full, Start over reaches another window, whose work doesn't come back" {
  (first, second) = (open_barrel(), open_barrel())
  for tab in [first, second] { tab.set_storage_full(true) }
  tap_and_race(second, true_taps)
  start_over(first)
  expect second.count(css(".sketched, .traced, .earned")) == 0
  for tab in [first, second] { tab.set_storage_full(false) }
  draw(second, [(9.0, 2.0)])
  first.reload()
  expect first.count(css(".dot")) == 1 and hourly_levels(first)[2] == 2.0
  expect first.count(css(".traced, .earned")) == 0
}

test "a window that started over with the storage full hears a later Start over" {
  (first, second) = (open_barrel(), open_barrel())
  for tab in [first, second] { tab.set_storage_full(true) }
  start_over(first)
  for tab in [first, second] { tab.set_storage_full(false) }
  tap_and_race(first, [(8.0, 6.0)])
  start_over(second)
  expect first.count(css(".sketched, .traced")) == 0
  tap_and_race(first, true_taps)
  expect scores(first) == ["100"] and stars(first, 5) == 3
}

fn expect_no_work(tab: BrowserTab) {
  expect tab.count(css(".earned")) == 0
  if tab.address() == "/?workshop" {
    expect wall(tab) == upright and tab.is_disabled("Undo")
  } else {
    expect tab.count(css(".sketched, .traced, .points")) == 0 and tab.is_disabled("Undo")
  }

  expect not tab.stored_keys(:local)
    .any(key => ["sketch", "race", "draft"].any(it => key.starts_with(it)))
  expect not (tab.stored(:local, "progress") else "").contains("rush")
}

test "after Start over no window shows or saves any work, whenever the storage has been full" {
  set_time_limit(120s)
  var rng = random.new(each(1..=6))
  tabs = [open_blank_tab(), open_blank_tab(), open_blank_tab()]
  var is_full = rng.chance(0.5)
  for tab in tabs {
    tab.set_storage_full(is_full)
    tab.visit("/?round=5&tower=1")
  }

  // Each student works and starts over, and then does what would save any work that's left.
  for _ in 0..3 {
    for move in 0..10 {
      if rng.chance(0.3) { is_full = not is_full }
      for tab in tabs { tab.set_storage_full(is_full) }
      tab = tabs[rng.below(3)]
      is_in_workshop = tab.address() == "/?workshop"
      if move == 5 {
        start_over(tab)
      } else if rng.chance(if move < 5 { 0.2 } else { 0.7 }) {
        tab.click(round_tab(if is_in_workshop { "Breakfast rush" } else { "Workshop" }))
      } else if move > 5 {
        switch_unit(tab)
      } else if is_in_workshop {
        tab.press_in(handle(6), "home")
      } else {
        tap_the_true_curve(tab)
        tab.click(css(".race"))
      }

      if move >= 5 {
        for each_tab in tabs { expect_no_work(each_tab) }
      }
    }
  }
}

test "a window that didn't hear of a Start over saves none of its old work" {
  tab = open_barrel()
  tab.set_storage_full(true)
  tap_the_true_curve(tab)
  next = each("draw", "race", "switch", "leave")
  if next != "race" and each(false, true) { race_to_the_end(tab) }
  tab.set_storage_full(false)
  tab.store(:local, "restarts", "1", is_heard: false)
  match next {
    "draw" => draw(tab, [(9.0, 1.0)])
    "race" => tab.click("Race!")
    "switch" => switch_unit(tab)
    else => tab.click(round_tab("Workshop"))
  }

  expect_no_work(tab)
}

test "a window that finds out as it leaves a tower still saves which one it went to" {
  tab = open_barrel()
  tab.store(:local, "restarts", "1", is_heard: false)
  tab.click(each("New tower", round_tab("Oddball")))
  opened = tab.address()
  tab.visit(opened.cut('&').0)
  expect tab.address() == opened
}

test "a save that crosses a Start over is taken back, and the next student's work is left alone" {
  tab = open_barrel()
  tap_and_race(tab, true_taps)

  // The other window didn't erase this work. If the news is late, it may be the next student's.
  is_late = each(false, true)
  if is_late { test_tabs.wait(2s) }
  tab.store(:local, "restarts", "1")
  if is_late { expect scores(tab) == ["100"] and stars(tab, 5) == 3 } else { expect_no_work(tab) }
}
