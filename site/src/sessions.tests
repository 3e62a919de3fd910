// Long sessions in two windows of one browser, compared with a plain account of what's kept.
import random { Rng }
import test_tabs { BrowserTab, css, open_tab }
import ./rules/curve { Curve }
import ./rules/dealt
import ./rules/made
import ./rules/rounds { Round }
import ./rules/samples { designed, numbers_like }
import ./rules/score
import ./rules/sketch { Sketch }
import ./steps {
  draw, handle, hourly_levels, round_tab, scores, stars, start_over, switch_unit, tower_in_address,
}

// Each design is a barrel but for its waist, so that radius in meters stands for it.
type Place = dealt(Round, Int) | made(Int) | workshop

// Each sketch is one point at 8:00, so its height in meters stands for it.
data Browser {
  sketches: Map<Place, Int?> = Map(),
  first_races: Map<Place, Int> = Map(),
  last_towers: Map<Round, Int> = Map(),
  draft: Int = 3,
  is_in_gallons: Bool = false,
}

// `left` has the places that Back returns to, since the last link was followed. `drafts` has those
// that Undo returns to, and then the window's own.
data Screen {
  place: Place,
  sketch: Int? = none,
  entry: Int? = none,
  is_racing: Bool = false,
  left: List<Place> = [],
  drafts: List<Int> = [3],
  is_in_gallons: Bool = false,
}

type Move =
  | tap(Int)
  | clear
  | race
  | reload
  | follow(Place)
  | switch_to(Round)
  | new_tower
  | back
  | to_workshop
  | shape(Int)
  | undo_shape
  | play_draft
  | reshape

const round_moves: List<Move> = [
  :tap(4), :tap(5), :tap(6), :clear, :race, :race, :race, :reload, :follow(:dealt(:rush, 1)),
  :follow(:dealt(:rush, 2)), :follow(:dealt(:rush, 59)), :follow(:dealt(:rush, 136)),
  :switch_to(:rush), :switch_to(:oddball), :new_tower, :back, :back,
]

const workshop_moves: List<Move> = [
  :tap(5), :tap(6), :tap(6), :race, :race, :race, :race, :reload, :follow(:made(1)),
  :switch_to(:rush), :back, :to_workshop, :to_workshop, :shape(1), :shape(4), :shape(1), :shape(4),
  :undo_shape, :undo_shape, :play_draft, :play_draft, :reshape, :reshape, :reshape,
]

fn link(place: Place) -> Text {
  match place {
    :dealt(round, number) => "/?round={round.number()}&tower={number}"
    :made(waist) => "/?wall=3,3,3,{waist},3,3,3"
    :workshop => "/?workshop"
  }
}

fn round_of(place: Place) -> Round? {
  if place is :dealt(round, _) { round } else { none }
}

// Of the numbers that give one tower, the lowest stands for it.
fn tower_at(place: Place) -> Place {
  if place is :dealt(round, number) { :dealt(round, numbers_like(round, number)[0]) } else { place }
}

fn curve_of(meters: Int) -> Curve {
  var drawing = Sketch()
  drawing.place(24, meters * 1000)
  drawing.curve()
}

fn points(place: Place, meters: Int) -> Int {
  real = match place {
    :dealt(round, number) => dealt.tower_of(round, number)
    :made(waist) => made.tower_of(designed([30, 30, 30, 10 * waist, 30, 30, 30]))
    :workshop => panic("nobody races there")
  }

  score.compare(curve_of(meters), curve.traced_by(real)).points
}

fn Browser.note_tower(edit self, place: Place) {
  if place is :dealt(round, number) { @last_towers[round] = number }
}

// `drafts` is empty if the page is loaded afresh.
fn Browser.open(edit self, place: Place, left: [Place] = [], drafts: [Int] = []) -> Screen {
  @note_tower(place)
  is_stale = drafts.is_empty() or (place == :workshop and drafts.last() != @draft)
  Screen {
    place,
    sketch: @sketches.get(tower_at(place)) else none,
    entry: @first_races.get(tower_at(place)),
    left,
    drafts: if is_stale { [@draft].list() } else { drafts.list() },
    is_in_gallons: @is_in_gallons,
  }
}

fn Browser.go(edit self, edit screen: Screen, place: Place, is_a_step: Bool) {
  @note_tower(screen.place)
  if is_a_step { screen.left.push(screen.place) }
  opened = @open(place, left: screen.left, drafts: screen.drafts)
  screen = Screen { ..opened, is_in_gallons: screen.is_in_gallons }
}

fn Browser.stars_in(self, round: Round) -> Int {
  raced = @first_races.filter((place, _) => round_of(place) == round)
  raced.map((place, meters) => score.stars_for(points(place, meters))).max() else 0
}

fn Browser.sketch(edit self, edit screen: Screen, meters: Int?) {
  if screen.is_racing or screen.sketch == meters { return }
  screen.sketch = meters
  @sketches[tower_at(screen.place)] = meters
}

fn Browser.shape(edit self, edit screen: Screen, waist: Int) {
  if screen.drafts.last() == waist { return }
  screen.drafts.push(waist)
  @draft = waist
}

fn Screen.draft(self) -> Int { @drafts.last() else panic("a window has a draft") }

fn Screen.allows(self, move: Move) -> Bool {
  match move {
    :tap(_) => @place != :workshop
    :clear => @sketch is not none and not @is_racing
    :race => @sketch is not none
    :switch_to(round) => round_of(@place) != round
    :new_tower => @place is :dealt(_, _)
    :back => not @left.is_empty()
    :to_workshop => @place != :workshop
    :shape(_) | :play_draft => @place == :workshop
    :undo_shape => @place == :workshop and @drafts.size > 1
    :reshape => @place is :made(_) and @entry is not none and not @is_racing
    :reload | :follow(_) => true
  }
}

fn Browser.play(edit self, edit screen: Screen, tab: BrowserTab, move: Move) {
  if not screen.allows(move) { return }
  is_made = screen.place is :made(_)
  match move {
    :tap(meters) => {
      draw(tab, [(8.0, F64(meters))])
      @sketch(edit screen, meters)
    }
    :clear => {
      tab.click("Clear")
      @sketch(edit screen, none)
    }
    :race => if screen.sketch is some(meters) {
      tab.click(css(".race"))
      screen.entry = @first_races.get_or_insert(tower_at(screen.place), meters)
      screen.is_racing = not screen.is_racing
    }
    :reload => {
      tab.reload()
      screen = @open(screen.place, left: screen.left)
    }
    :follow(place) => {
      tab.visit(link(place))
      screen = @open(place)
    }
    :switch_to(round) => {
      tab.click(round_tab(round.title))
      @go(edit screen, :dealt(round, @last_towers.get(round) else tower_in_address(tab)), is_made)
    }
    :new_tower => if screen.place is :dealt(round, _) {
      tab.click("New tower")
      place = Place.dealt(round, tower_in_address(tab))
      expect tower_at(place) != tower_at(screen.place) and not @first_races.has(tower_at(place))
      @go(edit screen, place, true)
    }
    :back => if screen.left.pop() is some(place) {
      tab.back()
      if place != screen.place { @go(edit screen, place, false) }
    }
    :to_workshop => {
      tab.click(round_tab("Workshop"))
      @go(edit screen, :workshop, is_made)
    }
    :shape(waist) => {
      tab.press_in(handle(6), if waist == 1 { "home" } else { "end" })
      @shape(edit screen, waist)
    }
    :undo_shape => {
      tab.click("Undo")
      _ = screen.drafts.pop()
      @draft = screen.draft()
    }
    :play_draft => {
      tab.click("Play it")
      @go(edit screen, :made(screen.draft()), true)
    }
    :reshape => if copy screen.place is :made(waist) {
      tab.click("Reshape")
      @go(edit screen, :workshop, true)
      @shape(edit screen, waist)
    }
  }
}

fn Browser.expect_to_see(self, screen: Screen, tab: BrowserTab) {
  expect tab.address() == link(screen.place)
  expect tab.texts(css(".rate"))[0]
    .ends_with(if screen.is_in_gallons { " gal/min" } else { " L/min" })
  if screen.place == :workshop {
    expect tab.attribute(handle(6), "aria-valuenow") == "{screen.draft()}"
    expect tab.is_enabled("Undo") == screen.allows(:undo_shape)
  } else {
    drawn = if tab.count(css(".sketched")) == 0 { none } else { some(hourly_levels(tab)[1]) }
    expect drawn == screen.sketch.map(meters => F64(meters))
    expect (tab.count(css(".traced")) == 1) == (screen.entry is not none)
  }

  expect tab.is_visible("Skip") == screen.is_racing
  expect tab.is_visible("Reshape") == screen.allows(:reshape)
  if screen.is_racing { return }
  expect scores(tab).first() == screen.entry.map(meters => "{points(screen.place, meters)}")
  expect stars(tab, 4) == @stars_in(:oddball) and stars(tab, 5) == @stars_in(:rush)
}

// `pick` chooses the next move in a window. The unit is switched now and then between the moves.
fn play_session(seed: Int, start: Place, pick: fn(edit Rng, Screen) -> Move) {
  var rng = random.new(seed), switches = random.new(seed + 100)
  var browser = Browser {}
  tabs = [open_tab(link(start)), open_tab(link(start))]
  var screens = [browser.open(start), browser.open(start)]
  for _ in 0..40 {
    window = rng.below(2)
    if switches.chance(0.15) {
      switch_unit(tabs[window])
      screens[window].is_in_gallons = not screens[window].is_in_gallons
      browser.is_in_gallons = screens[window].is_in_gallons
    }

    if rng.chance(0.05) {
      start_over(tabs[window])
      browser = Browser { last_towers: browser.last_towers, is_in_gallons: browser.is_in_gallons }
      for edit screen in screens {
        screen = Screen {
          place: screen.place,
          left: screen.left,
          is_in_gallons: screen.is_in_gallons,
        }
      }
    } else {
      move = pick(edit rng, screens[window])
      browser.play(edit screens[window], tabs[window], move)
    }

    for i, tab in tabs { browser.expect_to_see(screens[i], tab) }
  }
}

test "no work is lost and only first races count, whatever two windows do" with test_tabs {
  set_time_limit(120s)
  play_session(each(1..=6), :dealt(:rush, 1), (rng, _) => round_moves[rng.below(round_moves.size)])
}

test "the same goes for made towers, and the draft is the one that changed last" with test_tabs {
  set_time_limit(120s)
  play_session(each(1..=6), :workshop, (rng, screen) => {
    allowed = workshop_moves.filter(move => screen.allows(move))
    allowed[rng.below(allowed.size)]
  })
}
