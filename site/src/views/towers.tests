import test_tabs { BrowserTab, css, open_tab }
import ../steps {
  chart, draw, number_in, open_barrel, points_of, race_to_the_end, tap_and_race, tap_points,
  wind_clock, y_at,
}

with test_tabs

// The radius in meters of a drawn wall, at its corner that's nearest to a level.
fn radius_at(tab: BrowserTab, selector: Str, meters: F64) -> F64 {
  nearest = points_of(tab, selector).min_by(((_, y)) => (y - y_at(meters)).abs())
  ((nearest else panic("a wall has corners")).0.abs() / 32.0).round_to(1)
}

test "the real tower is drawn as wide as its liters need" {
  // 280.8 m³ over 12 m is 23.4 m², which is a circle of radius 2.73 m.
  tab = open_barrel()
  expect [1.0, 11.0].map(meters => radius_at(tab, ".real .wall", meters)) == [2.7, 2.7]
  expect tab.texts(css(".real .reading")) == ["Level 12.00 m Area 23.4 m²"]
}

test "the race builds the tower that the curve describes, and drains it along the curve" {
  // 187.2 m³ leave as the curve falls its first 4 m, and 93.6 m³ as it falls the other 8 m.
  tab = open_barrel()
  tap_points(tab, [(7.0, 11.0), (8.0, 8.0)])
  expect tab.count(css(".yours .wall")) == 0
  race_to_the_end(tab)
  expect [11.5, 9.0, 4.0].map(meters => radius_at(tab, ".yours .wall", meters)) == [3.9, 3.9, 1.9]
  expect radius_at(tab, ".yours .outline", 4.0) == 2.7
  wind_clock(tab, 90)
  expect number_in(tab, ".yours .water", "y") == y_at(9.5)
  expect tab.texts(css(".reading")) == ["Level 7.00 m Area 23.4 m²", "Level 9.50 m Area 46.8 m²"]
}

test "a curve that stays flat gets no tower, until it's mended" {
  tab = open_barrel()
  draw(tab, [(7.0, 6.0), (8.0, 6.0)])
  race_to_the_end(tab)
  expect tab.count(css(".yours .wall")) == 0 and tab.is_visible("Can't be built")
  draw(tab, [(7.0, 6.0), (8.0, 5.0)])
  expect tab.count(css(".yours .wall")) == 1 and not tab.is_visible("Can't be built")
}

test "a gentle slope gets the same tower when a slow mouse reports it in whole pixels" {
  tab = open_tab("/?round=1&tower=494")
  tab.point_at(chart(), 44.0, 56.0)
  tab.pointer_down()
  stride = each(144, 4)
  for x in stride..=144 by stride {
    tab.point_at(chart(), F64(44 + x), (56.0 + F64(x) * 10.0 / 144.0).round())
  }

  tab.point_at(chart(), 620.0, 440.0)
  tab.pointer_up()
  race_to_the_end(tab)
  expect tab.count(css(".impossible")) == 0 and tab.count(css(".yours .wall")) == 1
  expect tab.texts(css(".points")) == ["24"] and tab.texts(css(".too-wide")) == ["↔ 20 m wide!"]
}

test "a tower that's too wide for its picture says how wide it is" {
  // At its slowest the curve falls 20 mm in a step, as 3,900 liters leave. That takes 195 m², which
  // is 15.8 m across.
  tab = open_barrel()
  tap_and_race(tab, [(7.0, 10.0)])
  expect tab.count(css(".too-wide")) == 0
  draw(tab, [(7.0, 11.75)])
  expect tab.texts(css(".too-wide")) == ["↔ 16 m wide!"]
}

test "a hollow tower's surface is a ring, and the sketched tower has the same shaft" {
  tab = open_tab("/?round=7&tower=1")
  (outer, inner) = (number_in(tab, ".real .ring", "r"), number_in(tab, ".real .hole", "r"))
  area = 3.14159 * (outer * outer - inner * inner)
  expect tab.texts(css(".real .reading")) == ["Level 12.00 m Area {area.to_fixed(1)} m²"]
  expect radius_at(tab, ".real .shaft", 12.0) == inner.round_to(1)
  expect radius_at(tab, ".real .wall", 12.0) == outer.round_to(1)
  tap_and_race(tab, [(8.0, 5.0)])
  expect points_of(tab, ".yours .shaft") == points_of(tab, ".real .shaft")
}

test "the site says that no tower fits just when the curve is marked impossible, in every phase" {
  tab = open_barrel()
  tap_points(tab, [(7.0, 6.0), (8.0, each(4.0, 6.0, 8.0))])
  for step in ["Undo", "Redo", "Race!", "Skip", "Clear", "Undo", "Replay", "New tower", "Help"] {
    is_marked = tab.count(css(".impossible")) > 0
    expect (tab.count(css(".sign"), showing: "No tower fits") == 1) == is_marked
    expect tab.is_visible("Can't be built") == is_marked
    if is_marked { expect tab.count(css(".yours .wall")) == 0 }
    tab.click(step)
  }
}
