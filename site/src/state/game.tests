import test_tabs { css, open_tab, wait }
import ../steps {
  aim, draw, hourly_levels, liters, open_barrel, round_tab, scores, stars, tap_and_race,
  tap_the_true_curve,
}

with test_tabs

test "a sketch outlasts a reload in another round, and a reload in mid-race acts as Skip" {
  tab = open_barrel()
  tap_the_true_curve(tab)
  tab.click(round_tab("Oddball"))
  tab.reload()
  tab.click(round_tab("Breakfast rush"))
  expect tab.address() == "/?round=5&tower=1" and tab.count(css(".dot")) == 2
  expect hourly_levels(tab) == [10.0, 4.0, 2.0] and tab.count(css(".traced")) == 0
  tab.click("Race!")
  wait(3s)
  tab.reload()
  expect tab.texts(css(".clock")) == ["10:00"] and scores(tab) == ["100"] and stars(tab, 5) == 3
}

test "a reload doesn't buy a second first race" {
  tab = open_barrel()
  tap_and_race(tab, [(8.0, 6.0)])
  tab.reload()
  expect scores(tab) == ["39"] and hourly_levels(tab, ".traced") == [10.0, 4.0, 2.0]
  expect tab.texts(css(".key text")) == ["Real", "Yours"]
  tap_the_true_curve(tab)
  tab.click("Replay")
  tab.click("Skip")
  expect scores(tab) == ["39", "Practice: 100"] and stars(tab, 5) == 0
}

test "of two windows, the race that started first counts, and the later sketch is kept" {
  (first, second) = (open_barrel(), open_barrel())
  draw(first, [(8.0, 6.0)])
  tap_the_true_curve(second)
  first.click("Race!")
  second.click("Race!")
  second.click("Skip")
  first.click("Skip")
  expect scores(first) == ["39"] and scores(second) == ["39", "Practice: 100"]
  expect stars(first, 5) == 0 and stars(second, 5) == 0
  reloaded = each(first, second)
  reloaded.reload()
  expect scores(reloaded) == ["39", "Practice: 100"] and stars(reloaded, 5) == 0
}

test "a stroke that's under way outlasts a reload" {
  tab = open_barrel()
  aim(tab, 8.0, 4.0)
  tab.pointer_down()
  tab.reload()
  expect hourly_levels(tab) == [8.0, 4.0, 2.0]
}

test "a round reopens on its last tower, unless the address names another" {
  tab = open_tab("/?round=1&tower=7")
  tab.visit("/")
  expect tab.address() == "/?round=1&tower=7"
  tab.visit("/?round=1&tower=8")
  tab.visit("/?round=1")
  expect tab.address() == "/?round=1&tower=8"
}

test "Back and Forward go through each new tower, and leaving a race that way acts as Skip" {
  tab = open_barrel()
  tap_the_true_curve(tab)
  tab.click("Race!")
  tab.press_in("New tower", "enter")
  second = tab.address()
  tab.press("enter")
  tab.back()
  expect tab.address() == second
  draw(tab, [(8.0, 6.0)])
  tab.click("Race!")
  tab.back()
  expect tab.address() == "/?round=5&tower=1" and scores(tab) == ["100"]
  tab.forward()
  expect tab.address() == second and scores(tab).size == 1 and tab.texts(css(".clock")) == ["10:00"]
}

test "another number of the barrel has its sketch and its first race, and keeps its address" {
  tab = open_barrel()
  tap_and_race(tab, [(8.0, 6.0)])
  tab.visit("/?round=5&tower=59")
  expect scores(tab) == ["39"] and hourly_levels(tab) == [9.0, 6.0, 3.0]
  expect tab.address() == "/?round=5&tower=59"
  tap_the_true_curve(tab)
  expect scores(tab) == ["39", "Practice: 100"] and stars(tab, 5) == 0
  tab.visit("/?round=5&tower=2")
  expect tab.count(css(".sketched, .traced")) == 0 and liters(tab) == "380,800 L"
}
