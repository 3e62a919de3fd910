// The ways between the workshop and a made tower.
import test_tabs { BrowserTab, css, open_tab, wait }
import ../steps {
  aim, draft_figures, drag_wall, draw, handle, hourly_levels, liters, open_workshop, round_tab,
  scores, start_over, tap_and_race, upright, wall,
}

with test_tabs

test "Play it opens the design with its answer hidden, and Back returns" {
  tab = open_workshop()
  tab.click("Play it")
  expect tab.address() == "/?wall=3,3,3,3,3,3,3" and liters(tab) == "339,360 L"
  expect tab.count(css(".sketched, .traced")) == 0 and not tab.is_visible("Reshape")
  draw(tab, [(8.0, 6.0)])
  tab.click("Race!")
  expect not tab.is_visible("Reshape")
  tab.click("Skip")
  expect scores(tab) == ["100"] and tab.name_of(css(".score .stars")) == "3 stars"
  expect tab.is_visible("Reshape") and tab.count(css("[role=tab] .earned")) == 0
  tab.reload()
  expect scores(tab) == ["100"] and tab.count(css("[role=tab] .earned")) == 0
  tab.click("Numbers")
  tab.back()
  expect wall(tab) == upright and tab.count(css("dialog")) == 0
}

test "Undo still works after Play it and Back, and a race that's left stops" {
  tab = open_workshop()
  drag_wall(tab, 6, 1.0)
  tab.click("Play it")
  draw(tab, [(8.0, 6.0)])
  tab.click("Race!")
  tab.back()
  wait(12s)
  tab.press("ctrl+z")
  expect wall(tab) == upright
  tab.forward()
  expect hourly_levels(tab) == [9.0, 6.0, 3.0] and tab.is_visible("Reshape")
}

test "the pen's tip doesn't outlast the chart" {
  tab = open_workshop()
  tab.click("Play it")
  aim(tab, 8.0, 6.0)
  expect tab.count(css(".tip")) == 1
  tab.back()
  tab.click("Play it")
  expect tab.count(css(".tip")) == 0
}

test "a copied link opens the same tower in another browser, and leaves its draft alone" {
  tab = open_workshop()
  for i in 0..7 { drag_wall(tab, 2 * i, 1.0 + F64(i) / 2.0) }
  tab.click("Copy link")
  copied = tab.copied() else ""
  address = "/?wall=1,1.5,2,2.5,3,3.5,4"
  expect copied.starts_with("http") and copied.ends_with(address)

  friend = open_tab(address, browser: "friend")
  expect friend.attribute(css(".wall"), "points") == tab.attribute(css(".wall"), "points")
  expect liters(friend) == "264,000 L" and friend.count(css(".traced")) == 0
  friend.click("Copy link")
  expect friend.copied()?.ends_with(address) == true
  tap_and_race(friend, [(8.0, 6.0)])
  expect hourly_levels(friend, ".traced") == [10.6, 8.8, 6.2]
  friend.click(round_tab("Workshop"))
  expect wall(friend) == upright
}

test "Reshape replaces the draft, Undo brings it back, and Start over forgets both" {
  address = "/?wall=4,1,4,1,4,1,4&curved=1"
  tab = open_tab(address)

  // The draft to bring back may have been made in another window.
  maker = if each(false, true) { open_workshop() } else { tab }
  maker.click(round_tab("Workshop"))
  drag_wall(maker, 6, 1.0)
  if maker == tab { tab.visit(address) }
  expect tab.texts(css(".rate")) == ["The town draws 1,153 L/min"]
  tap_and_race(tab, [(8.0, 6.0)])
  tab.click("Reshape")
  expect wall(tab) == "4.0 1.0 4.0 1.0 4.0 1.0 4.0" and tab.is_checked("Curved wall")
  tab.click("Undo")
  expect draft_figures(tab).ends_with("1,169 L/min")

  start_over(tab)
  expect wall(tab) == upright and tab.is_disabled("Undo") and tab.is_disabled("Redo")
  tab.back()
  expect tab.address() == address and tab.count(css(".sketched, .traced")) == 0
}

fn tab_to(tab: BrowserTab, target: Str) {
  for _ in 0..30 {
    if tab.is_focused(target) { return }
    tab.press("tab")
  }

  panic("Tab never came to it")
}

test "the example link's design can be made and played with the keys alone" {
  set_time_limit(120s)
  tab = open_tab("/")
  tab.press("tab")
  tab.press("end")
  for (target, key, count) in [
    (handle(8), "left", 5),
    (handle(6), "left", 15),
    (handle(4), "left", 5),
    ("Curved wall", "space", 1),
    ("Shaft at the floor", "right", 5),
    ("Shaft at the brim", "right", 10),
    ("Rush", "down", 3),
    ("Play it", "enter", 1),
  ] {
    tab_to(tab, target)
    for _ in 0..count { tab.press(key) }
  }

  expect tab.address() == "/?wall=3,3,2.5,1.5,2.5,3,3&curved=1&shaft=0.5,1&rush=7:00-8:00x4"
  tab_to(tab, css(".chart"))
  tab.press("down")
  tab_to(tab, "Race!")
  for _ in 0..2 { tab.press("enter") }
  expect scores(tab).size == 1
}

test "random clicks and keys break nothing in the workshop" {
  set_time_limit(120s)
  open_workshop().run_random_steps(60)
}
