import random { Rng }
import test_tabs { BrowserTab, css, open_tab }
import ../rules/dealt
import ../rules/made
import ../rules/rounds { Round }
import ../rules/samples { designed, random_design }
import ../rules/sketch { Sketch }
import ../steps {
  draw, number_in, open_barrel, race_to_the_end, tap_and_race, tap_points, true_taps, x_at,
}

with test_tabs

fn remark(tab: BrowserTab) -> Text { tab.texts(css(".coach")).join("") }

test "the coach names the hours of an impossible stretch, and says why" {
  (corners, expected) = each(
    ([(7.0, 6.0), (8.0, 8.0)], "Impossible from 7:00 to 8:00. The level can't rise"),
    ([(7.0, 6.0), (7.5, 6.0)], "Impossible from 7:00 to 7:30. The level can't stand still"),
    ([(8.0, 4.0), (9.0, 0.0)], "Impossible from 9:00 to 10:00. The water has to last"),
    ([(7.0, 12.0), (9.0, 0.0)], "Impossible from 6:00 to 7:00, and in 1 more place. The level"),
  )

  tab = open_barrel()
  draw(tab, corners)
  expect remark(tab).starts_with(expected)
}

test "the coach explains the first of three impossible stretches, and counts the others" {
  tab = open_barrel()
  tap_points(tab, [(6.5, 9.0), (7.0, 9.0), (7.5, 5.0), (8.0, 6.0), (8.5, 2.0), (9.0, 2.0)])
  expect tab.count(css(".impossible")) == 3
  expect remark(tab)
    == [
      "Impossible from 6:30 to 7:00, and in 2 more places.",
      "The level can't stand still, since water is always leaving.",
      "Draw over it, or smooth out a wobble.",
    ].join(" ")
}

test "the true curve is praised, and no part of it is framed" {
  tab = open_barrel()
  tap_and_race(tab, true_taps)
  expect remark(tab).starts_with("You read that tower") and tab.count(css(".spotlight")) == 0
}

test "a curve that misses the rush is shown where it went wrong" {
  tab = open_barrel()
  tap_and_race(tab, [(8.0, 6.0)])
  expect remark(tab)
    .starts_with("The level fell 2.00 m, and yours fell 1.00 m, from 7:00 to 7:20. The rush was")
  expect number_in(tab, ".spotlight rect", "x") == x_at(7.0)
}

test "a curve that's too steep is told that the tank is wider" {
  tab = open_barrel()
  draw(tab, [(7.0, 10.0), (8.0, 4.0), (9.0, 2.0), (9.0 + 1.0 / 3.0, 0.5)])
  race_to_the_end(tab)
  expect remark(tab).starts_with(
    "The level fell 0.67 m, and yours fell 1.50 m, from 9:00 to 9:20. The tank is wider"
  )
}

test "in a hollow tower, the lesson is about the ring of water" {
  // This tower's shaft is widest at the brim, so its level starts far faster than a straight line.
  tab = open_tab("/?round=7&tower=2")
  tap_and_race(tab, [(8.0, 6.0)])
  expect remark(tab).contains("from 6:00 to 6:20. The ring of water is thinner")
}

test "the lesson says which way the tank differs from the sketch" {
  // The barrel falls 2 m in its last hour, and the hollow tower less than that.
  (address, corners, expected) = each(
    (
      "/?round=5&tower=1",
      [(7.0, 10.0), (8.0, 4.0), (9.0 + 2.0 / 3.0, 0.1)],
      "The tank is narrower",
    ),
    (
      "/?round=7&tower=2",
      [(7.0, 7.0), (8.0, 6.0), (9.0 + 2.0 / 3.0, 5.0)],
      "The ring of water is broader",
    ),
  )

  tab = open_tab(address)
  draw(tab, corners)
  race_to_the_end(tab)
  expect remark(tab).contains("from 9:40 to 10:00. {expected}")
}

test "the lesson gives the tower's own rush" {
  (address, fall, times) = each(
    ("/?wall=2,2,2,2,2,2,2&rush=7:00-7:20x5", "3.75", "five times"),
    ("/?wall=2,2,2,2,2,2,2&rush=7:00-7:20x2", "1.85", "twice"),
    ("/?round=5&tower=1", "2.00", "three times"),
  )

  tab = open_tab(address)
  tap_and_race(tab, [(8.0, 6.0)])
  expect remark(tab)
    .starts_with("The level fell {fall} m, and yours fell 1.00 m, from 7:00 to 7:20.")
  expect remark(tab).ends_with(
    "The rush was draining it {times} as fast. Redraw that part, and watch your tower change."
  )
}

test "a neck that's missed during the rush is named beside it" {
  tab = open_tab("/?wall=3,3,3,1,3,3,3&rush=7:00-9:00x2")
  tap_and_race(tab, [(7.0, 10.0), (9.0, 2.0)])
  expect tab.texts(css(".points")) == ["69"]
  expect remark(tab).contains(
    "from 7:40 to 8:00. The rush was draining it twice as fast. The tank is narrower there than"
  )
}

test "in a rush, levels that were at different heights are named beside it" {
  tab = open_tab("/?round=8&tower=2")
  tap_and_race(tab, [(7.0, 6.0), (8.0, 2.0)])
  expect tab.texts(css(".points")) == ["0"]
  expect remark(tab)
    == [
      "The level fell 3.34 m, and yours fell 0.33 m, from 8:00 to 8:20.",
      "The rush was draining it three times as fast.",
      "The levels were at different heights, and your surface was the wider.",
      "Redraw that part, and watch your tower change.",
    ].join(" ")
}

test "the tank is called wider only if it holds more at the heights that its level passed" {
  // From 7.15 m down to 6.34 m it holds 23,000 L, and these two towers hold 62,000 and 9,000.
  (taps, points, fall, reason) = each(
    (
      [(7.0, 7.0), (8.0 + 1.0 / 3.0, 6.0)],
      "21",
      "1.67",
      "The levels were at different heights, and the real surface was the wider.",
    ),
    ([(7.0, 6.0), (8.0, 2.0)], "33", "2.00", "The tank is wider there than you drew it."),
  )

  tab = open_tab("/?round=1&tower=9")
  tap_and_race(tab, taps)
  expect tab.texts(css(".points")) == [points]
  expect remark(tab)
    .starts_with("The level fell 0.81 m, and yours fell {fall} m, from 6:40 to 7:00. {reason}")
}

// A tower of any kind, and whether its water has one area at every height, going by its outline.
fn random_tower(edit rng: Rng) -> (Tower, Bool) {
  if rng.chance(0.6) {
    round = if rng.chance(0.3) { Round.drums } else { Round.all[rng.below(8)] }
    return (dealt.tower_of(round, rng.between(1, 999)), round == :rush)
  }

  var plan = random_design(edit rng)
  if rng.chance(0.4) {
    wall = List.filled(7, rng.between(10, 40))
    plan = designed(wall, shaft: (rng.below(3), rng.below(3)), rush: plan.rush)
  }

  (made.tower_of(plan), plan.is_upright() and plan.shaft.floor == plan.shaft.brim)
}

fn random_taps(edit rng: Rng) -> Curve {
  var drawing = Sketch(), step = 0, level = 12_000
  for _ in 0..rng.between(1, 4) {
    (step, level) = (step + rng.between(1, 20), level * rng.between(20, 95) / 100)
    if step < 48 { drawing.place(step, level) }
  }

  drawing.curve()
}

fn liters_between(shown: Tower, low: Int, high: Int) -> F64 {
  shown.tank.bands().sum(band => {
    band.area() * F64(max(min(band.top.level, high) - max(band.bottom.level, low), 0))
  })
}

// README.md's rule, in the coach's words.
fn right_reasons(span: Span, real: Tower, built: Tower, has_one_area: Bool) -> List<Text> {
  (start, end) = (time_of(span.from), time_of(span.until))
  (high, low) = (real.level_at(start), real.level_at(end))
  real_fall = high - low
  your_fall = built.level_at(start) - built.level_at(end)
  excess = liters_between(real, low, high) - liters_between(built, low, high)
  (subject, less, more) = if real.shaft.exists() {
    ("ring of water", "thinner", "broader")
  } else {
    ("tank", "narrower", "wider")
  }

  var given = List<Text>()
  if real_fall > your_fall and real.demand.rush is some(rush) and rush.from <= start < rush.until {
    given.push("The rush was draining it {times_text(real.demand.factor())} as fast.")
    if has_one_area { return given }
  }

  // The same water left both, so the one that fell less had the wider surface.
  wider = if real_fall < your_fall { "the real" } else { "your" }
  if real_fall > your_fall and excess < -0.000001 {
    given.push("The {subject} is {less} there than you drew it.")
  } else if real_fall < your_fall and excess > 0.000001 {
    given.push("The {subject} is {more} there than you drew it.")
  } else {
    given.push("The levels were at different heights, and {wider} surface was the wider.")
  }

  given
}

test "on towers and sketches of every kind, the coach's reasons agree with the two towers" {
  set_time_limit(120s)
  var rng = random.new(1), details = Set<Text>(), wrong = List<Text>()
  for _ in 0..3000 {
    (real, has_one_area) = random_tower(edit rng)
    sketched = random_taps(edit rng)
    built = sketched.tower_like(real) else continue
    span = score.worst_span(sketched, curve.traced_by(real)) else continue
    expected = right_reasons(span, real, built, has_one_area).join(" ")
    detail = lesson(span, real, built).detail
    details.add(expected)
    if detail != "{expected} Redraw that part, and watch your tower change." {
      wrong.push("{detail} in place of {expected}")
    }
  }

  expect (wrong.size, wrong.first()) == (0, none)

  // Each reason has come up, and each that can follow the rush has done so.
  for words in [
    "narrower", "thinner", "is wider", "broader", "your surface", "real surface", "fast. The tank",
    "fast. The ring", "fast. The levels",
  ] {
    expect details.any(it => it.contains(words))
  }

  expect details.any(it => it.ends_with("as fast."))
}
