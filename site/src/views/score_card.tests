import test_tabs { css, wait }
import ../steps { draw, open_barrel, race_to_the_end, tap_and_race }

with test_tabs

test "the true curve gets full marks, whether it's drawn in a flash or slowly" {
  tab = open_barrel()
  match each("flash", "slowly") {
    "flash" => draw(tab, [(6.0, 12.0), (7.0, 10.0), (8.0, 4.0), (10.0, 0.0)])
    else => {
      corners = [
        (6.0, 12.0), (6.5, 11.0), (7.0, 10.0), (7.5, 7.0), (8.0, 4.0), (9.0, 2.0), (10.0, 0.0),
      ]
      draw(tab, corners, pause: 20s)
    }
  }

  race_to_the_end(tab)
  expect tab.texts(css(".points")) == ["100"] and tab.name_of(css(".score .stars")) == "3 stars"
  expect tab.has_text(css(".coach"), "You read that tower") and tab.count(css(".spotlight")) == 0
}

test "a curve that misses the rush is scored once its race is over" {
  // This is the straight line that score.tests works out, against the same barrel.
  tab = open_barrel()
  draw(tab, [(8.0, 6.0)])
  tab.click("Race!")
  wait(5s)
  expect tab.count(css(".points")) == 0
  tab.click("Skip")
  expect tab.texts(css(".points, .score small")) == ["39", "Closeness 45 · Steepness 34"]
  expect tab.name_of(css(".score .stars")) == "0 stars"
}

test "redrawing after the race is practice, and a replay doesn't change the score" {
  tab = open_barrel()
  tap_and_race(tab, [(8.0, 6.0)])
  draw(tab, [(7.0, 10.0), (8.0, 4.0)])
  tab.click("Replay")
  tab.click("Skip")
  expect tab.texts(css(".points, .practice")) == ["39", "Practice: 100"]
}

test "an impossible curve can race, but earns no stars" {
  // It stays flat for two steps, which is an average gap of only 10 mm.
  tab = open_barrel()
  draw(tab, [(7.0, 10.0), (8.0, 4.0), (9.75, 0.5), (10.0, 0.5)])
  race_to_the_end(tab)
  expect tab.texts(css(".points, .score small")) == ["100", "No tower, so no stars"]
  expect tab.name_of(css(".score .stars")) == "0 stars"
}
