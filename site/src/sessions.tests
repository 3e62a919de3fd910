// Long sessions in two windows of one browser, compared with a plain account of what's kept.
import random
import test_tabs { BrowserTab, css, open_tab }
import ./rules/curve { Curve }
import ./rules/rounds { Round }
import ./rules/score
import ./rules/sketch { Sketch }
import ./steps { draw, hourly_levels, round_tab, scores, stars, start_over }

type Place = (Round, Int)

// Each sketch is one point at 8:00, so its height in meters stands for it.
data Browser {
  sketches: Map<Place, Int?> = Map(),
  first_races: Map<Place, Int> = Map(),
  last_towers: Map<Round, Int> = Map(),
}

// `left` has the towers that Back returns to, since the last link was followed.
data Screen {
  place: Place,
  sketch: Int? = none,
  entry: Int? = none,
  is_racing: Bool = false,
  left: List<Place> = [],
}

type Move = tap(Int) | clear | race | reload | follow(Place) | switch_to(Round) | new_tower | back

const moves: List<Move> = [
  :tap(4), :tap(5), :tap(6), :clear, :race, :race, :race, :reload, :follow((:rush, 1)),
  :follow((:rush, 2)), :switch_to(:rush), :switch_to(:oddball), :new_tower, :back, :back,
]

fn link(place: Place) -> Text { "/?round={place.0.number()}&tower={place.1}" }

fn tower_in_address(tab: BrowserTab) -> Int {
  tab.address().cut_last('=').1?.to_int() else panic("the address names a tower")
}

fn curve_of(meters: Int) -> Curve {
  var drawing = Sketch()
  drawing.place(24, meters * 1000)
  drawing.curve()
}

fn points(place: Place, meters: Int) -> Int {
  score.compare(curve_of(meters), curve.traced_by(place.0.tower(place.1))).points
}

fn Browser.open(edit self, place: Place, left: [Place] = []) -> Screen {
  @last_towers[place.0] = place.1
  Screen { place, sketch: @sketches.get(place) else none, entry: @first_races.get(place), left }
}

fn Browser.stars_in(self, round: Round) -> Int {
  raced = @first_races.filter((place, _) => place.0 == round)
  raced.map((place, meters) => score.stars_for(points(place, meters))).max() else 0
}

fn Browser.sketch(edit self, edit screen: Screen, meters: Int?) {
  if screen.is_racing or screen.sketch == meters { return }
  screen.sketch = meters
  @sketches[screen.place] = meters
}

fn Browser.play(edit self, edit screen: Screen, tab: BrowserTab, move: Move) {
  match move {
    :tap(meters) => {
      draw(tab, [(8.0, F64(meters))])
      @sketch(edit screen, meters)
    }
    :clear => if screen.sketch is not none and not screen.is_racing {
      tab.click("Clear")
      @sketch(edit screen, none)
    }
    :race => if screen.sketch is some(meters) {
      tab.click(css(".race"))
      screen.entry = @first_races.get_or_insert(screen.place, meters)
      screen.is_racing = not screen.is_racing
    }
    :reload => {
      tab.reload()
      screen = @open(screen.place, left: screen.left)
    }
    :follow(place) => {
      tab.visit(link(place))
      screen = @open(place)
    }
    :switch_to(round) => if round != screen.place.0 {
      tab.click(round_tab(round.title))
      @last_towers[screen.place.0] = screen.place.1
      screen = @open((round, @last_towers.get(round) else tower_in_address(tab)), left: screen.left)
    }
    :new_tower => {
      tab.click("New tower")
      place = (screen.place.0, tower_in_address(tab))
      expect place != screen.place and not @first_races.has(place)
      screen = @open(place, left: screen.left + [screen.place])
    }
    :back => if screen.left.pop() is some(place) {
      tab.back()
      if place.0 != screen.place.0 { @last_towers[screen.place.0] = screen.place.1 }
      if place != screen.place { screen = @open(place, left: screen.left) }
    }
  }
}

fn Browser.expect_to_see(self, screen: Screen, tab: BrowserTab) {
  expect tab.address() == link(screen.place)
  drawn = if tab.count(css(".sketched")) == 0 { none } else { some(hourly_levels(tab)[1]) }
  expect drawn == screen.sketch.map(meters => F64(meters))
  expect (tab.count(css(".traced")) == 1) == (screen.entry is not none)
  expect tab.is_visible("Skip") == screen.is_racing
  if screen.is_racing { return }
  expect scores(tab).first() == screen.entry.map(meters => "{points(screen.place, meters)}")
  expect stars(tab, 4) == @stars_in(:oddball) and stars(tab, 5) == @stars_in(:rush)
}

test "no work is lost and only first races count, whatever two windows do" with test_tabs {
  set_time_limit(120s)
  var rng = random.new(each(1..=6))
  var browser = Browser {}
  tabs = [open_tab(link((:rush, 1))), open_tab(link((:rush, 1)))]
  var screens = [browser.open((:rush, 1)), browser.open((:rush, 1))]
  for _ in 0..40 {
    window = rng.below(2)
    if rng.chance(0.05) {
      start_over(tabs[window])
      browser = Browser { last_towers: browser.last_towers }
      for edit screen in screens { screen = Screen { place: screen.place, left: screen.left } }
    } else {
      browser.play(edit screens[window], tabs[window], moves[rng.below(moves.size)])
    }

    for i, tab in tabs { browser.expect_to_see(screens[i], tab) }
  }
}
