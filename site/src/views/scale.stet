// The towers and the chart stand side by side, and share these measures so that their levels line
// up.

pub const picture_height = 540.0
pub const pixels_per_meter = 32.0
pub const floor_y = 440.0
pub const brim_y = floor_y - 12.0 * pixels_per_meter

pub fn y_of(level: Int) -> F64 { floor_y - F64(level) / 1000.0 * pixels_per_meter }

// The points of a polyline or a polygon, as SVG writes them.
pub fn points_text(points: [(F64, F64)]) -> Text {
  points.map(((x, y)) => "{x.round_to(2)},{y.round_to(2)}").join(" ")
}
