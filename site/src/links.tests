// Made towers, as their links open them.
import test_tabs { css, open_tab }
import ./steps { hourly_levels, liters, round_tab, scores, tap_and_race }

with test_tabs

const barrel = "/?wall=3,3,3,3,3,3,3"

test "a made tower is raced and scored, but its stars are on no tab" {
  tab = open_tab(barrel)
  expect liters(tab) == "339,360 L" and tab.count(css(".sketched, .traced")) == 0
  expect tab.texts(css(".tools button")) == ["Numbers", "Copy link", "Start over", "Help"]
  tap_and_race(tab, [(8.0, 6.0)])
  if each(false, true) { tab.reload() }
  expect scores(tab) == ["100"] and tab.name_of(css(".score .stars")) == "3 stars"
  expect tab.count(css("[role=tab] .earned")) == 0 and not tab.is_visible("Next round")
}

test "however a design is spelled, it has one sketch and one first race" {
  tab = open_tab("/?wall=2,2,2,2,2,2,2&rush=7:00-7:20x5")
  expect liters(tab) == "150,720 L"
  expect tab.texts(css(".rate, .rush-rate"))
    == ["The town draws 471 L/min", "Rush ×5", "2,355 L/min"]
  tap_and_race(tab, [(8.0, 6.0)])
  expect scores(tab) == ["42"]
  for address in [
    "/?rush=7:00-7:20x5&from=mail&round=2&shaft=0,0&wall=2.0,2,2,2,2,2,2.0",
    "/?wall=2,2,2,2,2,2,2&rush=7:00-7:20x5&curved=1&round=5&tower=1#top",
  ] {
    tab.visit(address)
    expect hourly_levels(tab) == [9.0, 6.0, 3.0] and scores(tab) == ["42"]
    expect not tab.is_visible("Race!")
  }

  tab.visit("/?wall=2,2,2,2,2,2,2&rush=7:00-7:20x4")
  expect tab.count(css(".sketched, .traced")) == 0 and tab.is_visible("Race!")
}

test "curves make another tower of a wall that isn't upright" {
  tab = open_tab("/?wall=4,1,4,1,4,1,4&curved=1")
  tap_and_race(tab, [(8.0, 6.0)])
  expect tab.stored_keys(:local).has("race/made/wall=4,1,4,1,4,1,4&curved=1")
  tab.visit("/?wall=4,1,4,1,4,1,4")
  expect tab.count(css(".sketched, .traced")) == 0
}

test "a bad link opens no tower, names its part, keeps its address and leaves the tabs working" {
  (address, part) = each(
    ("/?wall=3,3,3", "wall"),
    ("/?wall=3,3,3,3,3,3,4.1", "wall"),
    ("/?wall=3,3,3,3,3,3,2.55", "wall"),
    ("/?rush=7:00-8:00x3", "rush"),
    ("{barrel}&shaft=0,2.8", "shaft"),
    ("{barrel}&rush=7:10-8:10x3", "rush"),
    ("{barrel}&rush=6:00-8:20x2", "rush"),
    ("{barrel}&rush=7:00-8:00x6", "rush"),
    ("{barrel}&curved=maybe", "curved"),
    ("{barrel}&curved=1&curved=1&round=5&tower=1", "curved"),
  )

  tab = open_tab(address)
  expect tab.texts(css(".bad-link p"))[0].split_text("“").list()[1].starts_with("{part}”")
  expect tab.count(css(".wall, .chart")) == 0 and tab.address() == address
  tab.click(round_tab("Two drums"))
  expect tab.address().starts_with("/?round=1&tower=") and tab.count(css(".bad-link")) == 0
  tab.back()
  expect tab.address() == address and tab.count(css(".bad-link")) == 1
}

test "a part that's repeated or has no wall is explained, and only two tools are left" {
  (address, complaint) = each(
    ("{barrel}&shaft=1,1&shaft=1,1", "Its “shaft” part comes more than once."),
    ("/?curved=1", "It has a “curved” part, but no “wall” part to go with it."),
  )

  tab = open_tab(address)
  expect tab.texts(css(".bad-link p")) == [complaint]
  expect tab.texts(css(".brief p")) == ["Mend the address, or pick a tab."]
  expect tab.texts(css(".tools > *")) == ["Start over", "Help"]
}

test "a link that's just within the limits opens, and so does an old one" {
  expect liters(open_tab("{barrel}&shaft=0,2.7")) == "247,680 L"
  expect liters(open_tab(each("/?round=5&tower=1", "/?round=5&tower=1&round=2&tower=7&from=mail")))
    == "280,800 L"
}

test "the keys reach the tabs from a made tower and from a bad link" {
  tab = open_tab(each(barrel, "/?wall=3"))
  tab.press("tab")
  expect tab.count(css("[role=tab]:focus")) == 1
  tab.press("enter")
  expect tab.address().starts_with("/?round=1&")
}
