// The towers and the chart stand side by side, and share these measures so that their levels line
// up.

import ../rules/morning
import ../rules/pen { Point }
import ../rules/stairs { Pixel }
import ../rules/tank

pub const picture_height = 540.0
pub const pixels_per_meter = 32.0
pub const floor_y = 440.0
pub const brim_y = floor_y - 12.0 * pixels_per_meter

pub const chart_width = 640.0
pub const plot_left = 44.0
pub const plot_width = 576.0
pub const plot_right = plot_left + plot_width

pub fn x_of(time: Int) -> F64 { plot_left + F64(time) * plot_width / F64(morning.length) }

pub fn y_of(level: Int) -> F64 { floor_y - F64(level) / 1000.0 * pixels_per_meter }

// The place on the chart that's drawn at `x` and `y`.
pub fn point_at(x: F64, y: F64) -> Point {
  time = (x - plot_left) * F64(morning.length) / plot_width
  level = (floor_y - y) * 1000.0 / pixels_per_meter
  Point { time: coordinate(time), level: coordinate(level) }
}

fn coordinate(exact: F64) -> pen.Coordinate { exact.round().to_int_clamped(-pen.reach, pen.reach) }

// The millimeters in a pixel, when the chart is shown `height` pixels tall. That's the chart's own
// pixel or the screen's, whichever is larger.
pub fn pixel_at(height: F64) -> Pixel {
  shrinking = max(picture_height / height, 1.0)
  (shrinking * 1000.0 / pixels_per_meter).ceil().to_int_clamped(1, tank.height)
}

expect [270.0, 540.0, 700.0].map(height => pixel_at(height)) == [63, 32, 32]

// The points of a polyline or a polygon, as SVG writes them.
pub fn points_text(points: [(F64, F64)]) -> Text {
  points.map(((x, y)) => "{x.round_to(2)},{y.round_to(2)}").join(" ")
}
