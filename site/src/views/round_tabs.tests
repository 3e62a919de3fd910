import test_tabs { becomes_true, css, open_blank_tab, open_tab, wait }
import ../steps {
  draw, open_barrel, race_to_the_end, round_tab, stars, tap_and_race, tap_the_true_curve,
}

with test_tabs

test "stars show once the race is over, and a worse race or a reload doesn't take them away" {
  tab = open_barrel()
  tap_the_true_curve(tab)
  tab.click("Race!")
  wait(5s)
  expect stars(tab, 5) == 0
  expect becomes_true(7s, () => stars(tab, 5) == 3)
  tab.reload()
  tab.click("New tower")
  tap_and_race(tab, [(8.0, 6.0)])
  expect [4, 5, 6].map(round => stars(tab, round)) == [0, 3, 0]
}

test "a race that's cut short counts for its own round and tower" {
  tab = open_barrel()
  tap_the_true_curve(tab)
  tab.click("Race!")
  tab.click(each("Skip", "New tower", round_tab("Oddball")))
  expect [4, 5].map(round => stars(tab, round)) == [0, 3]
}

test "neither an impossible curve nor practice earns stars" {
  tab = open_barrel()
  draw(tab, [(7.0, 10.0), (8.0, 4.0), (9.75, 0.5), (10.0, 0.5)])
  race_to_the_end(tab)
  tap_the_true_curve(tab)
  tab.click("Replay")
  tab.click("Skip")
  expect stars(tab, 5) == 0
}

test "two windows that race different towers at once keep the better result" {
  (first, second) = (open_barrel(), open_tab("/?round=5&tower=2"))
  tap_the_true_curve(first)
  draw(second, [(8.0, 6.0)])
  first.click("Race!")
  second.click("Race!")
  first.click("Skip")
  second.click("Skip")
  expect stars(first, 5) == 3 and stars(second, 5) == 3
}

test "saved progress is shown, unless it can't be read" {
  (saved, expected) = each((`{"best":{"funnel":75}}`, 2), (`{"best":{"funnel":750}}`, 0), ("?", 0))
  tab = open_blank_tab()
  tab.store(:local, "progress", saved)
  tab.visit("/")
  expect stars(tab, 2) == expected
}

test "in a low window, all nine tabs still fit beside the heading" {
  tab = open_barrel()
  tab.resize(1366, 600)
  heading = tab.bounding_box(css("h1"))
  expect tab.bounding_box(css(".rounds")).x > heading.x + heading.width
}
