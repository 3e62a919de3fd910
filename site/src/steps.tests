// What the page tests share: what a person does on the page, and how to read it back. The chart's
// measures are written out again here, so that a slip in the page's own scale shows up.
import test_tabs { BrowserTab, css, open_blank_tab, open_tab }

// A barrel of 280,800 liters, whose town draws 780 a minute, and three times that from seven to
// eight. So on the hours its level is 12, 10, 4, 2 and 0 meters.
pub fn open_barrel() -> BrowserTab {
  tab = open_tab("/?round=5&tower=1")
  tab.set_frame_rate(10)
  tab
}

// The buttons are larger there than they are for a mouse.
pub fn open_on_touch_screen(address: Str, is_storage_full: Bool = false) -> BrowserTab {
  tab = open_blank_tab()
  tab.add_touch_screen()
  tab.set_storage_full(is_storage_full)
  tab.visit(address)
  tab
}

pub fn round_tab(title: Str) -> Text { css("[role=tab]", showing: title) }

pub fn chart() -> Text { css(".chart") }

pub fn x_at(hour: F64) -> F64 { 44.0 + (hour - 6.0) * 144.0 }
pub fn y_at(meters: F64) -> F64 { 440.0 - meters * 32.0 }

pub fn aim(tab: BrowserTab, hour: F64, meters: F64) {
  tab.point_at(chart(), x_at(hour), y_at(meters))
}

// Each corner is an hour and a level in meters. With only one, this is a tap.
pub fn draw(tab: BrowserTab, corners: [(F64, F64)], pause: Duration = 0s) {
  for i, (hour, meters) in corners {
    aim(tab, hour, meters)
    if i == 0 { tab.pointer_down() }
    test_tabs.wait(pause)
  }

  tab.pointer_up()
}

pub fn tap_points(tab: BrowserTab, points: [(F64, F64)]) {
  for point in points { draw(tab, [point]) }
}

// These give the barrel's true curve.
pub const true_taps = [(7.0, 10.0), (8.0, 4.0)]

pub fn tap_the_true_curve(tab: BrowserTab) { tap_points(tab, true_taps) }

pub fn number_in(tab: BrowserTab, selector: Str, attribute: Str) -> F64 {
  tab.attribute(css(selector), attribute)?.to_float() else panic("{attribute} isn't a number")
}

pub fn points_of(tab: BrowserTab, selector: Str) -> List<(F64, F64)> {
  text = tab.attribute(css(selector), "points") else panic("it has no points")
  text.split(' ').list().map(pair => {
    (x, y) = pair.cut(',')
    (x.to_float() else panic("x isn't a number"), y?.to_float() else panic("y isn't a number"))
  })
}

// The levels of a line on the chart at 7:00, 8:00 and 9:00, to a tenth of a meter.
pub fn hourly_levels(tab: BrowserTab, selector: Str = ".sketched") -> List<F64> {
  points = points_of(tab, selector)
  [7.0, 8.0, 9.0].filter_map(hour => {
    (_, y) = try points.first_where(((x, _)) => x == x_at(hour))
    ((440.0 - y) / 32.0).round_to(1)
  })
}

pub fn race_to_the_end(tab: BrowserTab) {
  tab.click("Race!")
  tab.click("Skip")
}

pub fn tap_and_race(tab: BrowserTab, points: [(F64, F64)]) {
  tap_points(tab, points)
  race_to_the_end(tab)
}

pub fn wind_clock(tab: BrowserTab, minute: Int) { tab.type("Time of morning", "{minute}") }

// The clock, and then the water that's drawn, left and there in all.
pub fn ledger(tab: BrowserTab) -> List<Text> { tab.texts(css(".clock, .amount b")) }

// The score, and then the practice score if there's one.
pub fn scores(tab: BrowserTab) -> List<Text> { tab.texts(css(".points, .practice")) }

pub fn stars(tab: BrowserTab, round: Int) -> Int {
  tab.count(css("[role=tab]:nth-child({round}) .earned"))
}

pub fn start_over(tab: BrowserTab) {
  tab.click("Start over")
  tab.click("Forget it all")
}

pub fn tower_in_address(tab: BrowserTab) -> Int {
  tab.address().cut_last('=').1?.to_int() else panic("the address names a tower")
}

// The liters that the tower being played begins with.
pub fn liters(tab: BrowserTab) -> Text? { tab.texts(css(".amount b")).last() }

pub fn open_workshop() -> BrowserTab {
  tab = open_tab("/")
  tab.click(round_tab("Workshop"))
  tab
}

pub fn handle(height: Int) -> Text { "Wall at {height} m" }

// Points at a radius and a height in the workshop's tank, both in meters.
pub fn aim_at_wall(tab: BrowserTab, height: Int, radius: F64) {
  tab.point_at(css(".lathe svg"), radius * 32.0, y_at(F64(height)))
}

pub fn take_handle(tab: BrowserTab, height: Int) {
  radius = tab.attribute(handle(height), "aria-valuenow")?.to_float() else panic("it has a value")
  aim_at_wall(tab, height, radius)
  tab.pointer_down()
}

pub fn drag_wall(tab: BrowserTab, height: Int, radius: F64) {
  take_handle(tab, height)
  aim_at_wall(tab, height, radius + 0.2)
  aim_at_wall(tab, height, radius)
  tab.pointer_up()
}

// What the handles say, from the floor up.
pub fn wall(tab: BrowserTab) -> Text { tab.texts(css(".handle")).reversed().join(" ") }

pub const upright = "3.0 3.0 3.0 3.0 3.0 3.0 3.0"

pub fn draft_figures(tab: BrowserTab) -> Text { tab.texts(css(".holds, .rate")).join(". ") }

pub fn switch_unit(tab: BrowserTab) { tab.click("Gallons") }

pub fn says_unsaved(tab: BrowserTab) -> Bool {
  tab.count(css("[role=alert]"), showing: "Couldn't save") == 1
}
