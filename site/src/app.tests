import test_tabs { BrowserTab, css, open_tab }
import ./steps { draw, hourly_levels, open_barrel, round_tab, tap_and_race }

with test_tabs

fn outline(tab: BrowserTab) -> Text? { tab.attribute(css(".real .wall"), "points") }

test "a later round shows a tower with a shaft" {
  tab = open_tab("/")
  expect tab.count(css(".real .wall")) == 1 and tab.count(css(".real .shaft")) == 0
  tab.click(round_tab("Hollow heart"))
  expect tab.count(css(".real .shaft")) == 1
}

test "the address gives someone else the same tower" {
  tab = open_tab("/?round=4&tower=12")
  before = outline(tab)
  tab.click("New tower")
  expect outline(tab) != before and tab.address().starts_with("/?round=4&tower=")
  expect outline(open_tab(tab.address(), browser: "friend")) == outline(tab)
}

// dealt.tests pins every tower. This pins the way from an address to one, in the page's own code.
test "an old link opens the tower that it always has" {
  (round, liters, area) = each(
    (1, "391,200 L", "43.1"),
    (2, "218,400 L", "5.2"),
    (3, "247,200 L", "29.6"),
    (4, "232,800 L", "5.5"),
    (5, "367,200 L", "30.6"),
    (6, "259,200 L", "5.4"),
    (7, "309,600 L", "36.3"),
    (8, "217,600 L", "37.0"),
  )

  tab = open_tab("/?round={round}&tower=494")
  expect tab.texts(css(".amount b")) == ["0 L", liters, liters]
  expect tab.texts(css(".real .reading")) == ["Level 12.00 m Area {area} m²"]
}

test "a round keeps its tower while another is showing" {
  tab = open_tab("/?round=4&tower=12")
  tab.click(round_tab("The funnel"))
  expect tab.address().starts_with("/?round=2&tower=")
  tab.click(round_tab("Oddball"))
  expect tab.address() == "/?round=4&tower=12"
}

test "an address that makes no sense opens the first round" {
  tab = open_tab(each("/?round=9&tower=1000", "/?round=x&tower=-1", "/?round=&tower="))
  expect tab.address().starts_with("/?round=1&tower=") and outline(tab) is not none
}

test "the keys undo and redo, but not during a race" {
  tab = open_barrel()
  draw(tab, [(8.0, 4.0)])
  tab.press("ctrl+z")
  expect tab.count(css(".sketched")) == 0
  tab.press("ctrl+shift+z")
  tab.click("Race!")
  tab.press("ctrl+z")
  expect hourly_levels(tab) == [8.0, 4.0, 2.0]
}

test "a phone shows all of the page's width, with the race button in reach" {
  tab = open_barrel()
  tab.resize(360, 740)
  tab.scroll_by(css("h1"), 0.0, 5000.0)
  button = tab.bounding_box("Race!")
  expect button.y + button.height <= 740.0 and tab.bounding_box(css(".real .scene")).y >= 0.0
  tap_and_race(tab, [(8.0, 4.0)])
  expect hourly_levels(tab) == [8.0, 4.0, 2.0]
  expect not tab.overflows_horizontally(css("html"))
}

test "random clicks and keys break nothing" {
  set_time_limit(120s)
  tab = open_barrel()
  draw(tab, [(8.0, 4.0)])
  tab.run_random_steps(60)
}
