import test_tabs { BoundingBox, BrowserTab, becomes_true, css, open_tab, wait }
import ../steps {
  draw, hourly_levels, open_barrel, race_to_the_end, scores, tap_and_race, tap_points,
}

with test_tabs

fn click_middle(tab: BrowserTab, box: BoundingBox) {
  page = tab.bounding_box(css("main"))
  tab.point_at(css("main"), box.x + box.width / 2.0 - page.x, box.y + box.height / 2.0 - page.y)
  tab.pointer_down()
  tab.pointer_up()
}

test "one Smooth mends a flat step late in the morning" {
  tab = open_barrel()
  tap_points(tab, [(9.0 + 20.0 / 60.0, 2.0), (9.0 + 25.0 / 60.0, 2.0)])
  expect tab.texts(css(".coach"))[0].starts_with("Impossible from 9:20 to 9:25.")
  tab.click("Smooth")
  expect tab.texts(css(".coach"))[0].starts_with("Some tower drains")
  expect tab.count(css(".impossible")) == 0
}

test "a double click starts the race and doesn't skip it" {
  tab = open_barrel()
  draw(tab, [(8.0, 6.0)])
  tab.double_click("Race!")
  expect tab.is_visible("Skip")
}

test "after a race comes the next round" {
  tab = open_barrel()
  tap_and_race(tab, [(8.0, 6.0)])
  tab.click("Next round")
  expect tab.address().starts_with("/?round=6&") and tab.count(css(".points")) == 0
}

test "the last round offers another tower" {
  tab = open_tab("/?round=8&tower=3")
  tap_and_race(tab, [(8.0, 4.0)])
  tab.click("Play again")
  expect tab.address().starts_with("/?round=8&") and tab.address() != "/?round=8&tower=3"
  expect tab.is_disabled("Race!")
}

test "a late click on Skip keeps the tower, and Back returns to it after Play again" {
  tab = open_tab("/?round=8&tower=3")
  tab.set_frame_rate(10)
  draw(tab, [(8.0, 4.0)])
  tab.click("Race!")
  skip = tab.bounding_box("Skip")
  expect becomes_true(12s, () => tab.is_visible("Replay"))
  click_middle(tab, skip)
  expect tab.address() == "/?round=8&tower=3"

  wait(12s)
  tab.click("Play again")
  expect tab.address() != "/?round=8&tower=3"
  tab.back()
  expect tab.address() == "/?round=8&tower=3" and hourly_levels(tab) == [8.0, 4.0, 2.0]
  expect scores(tab) == ["33"]
}

test "nothing that leaves the tower comes where Skip was, in any window" {
  set_time_limit(120s)
  (round, onward) = each((5, "Next round"), (8, "Play again"))
  tab = open_tab("/?round={round}&tower=3")
  draw(tab, [(8.0, 4.0)])
  if each(false, true) { draw(tab, [(9.0, 6.0)]) }
  race_to_the_end(tab)
  for (width, height) in [
    (320, 568), (390, 800), (600, 900), (760, 500), (770, 900), (900, 700), (1280, 800),
    (1920, 1080),
  ] {
    tab.resize(width, height)
    tab.press_in("Replay", "enter")
    tab.scroll_by(css(".race"), 0.0, 5000.0)
    skip = tab.bounding_box("Skip")
    tab.press("enter")
    ways_out = [onward, "New tower", css("[role=tab]")].flat_map(it => tab.bounding_boxes(it))
    expect not ways_out.any(box => box.overlaps(skip))
  }
}
