import ./curve { Curve, Stretch }
import ./pen { Point }
import ./sketch { Sketch }

// These are the chart's own pixels, counted from its top left corner. Twelve across make a step.
fn point_at(across: Int, down: F64) -> Point {
  Point { time: across * 25, level: (12_000.0 - down * 31.25).round().to_int_clamped(0, 12_000) }
}

fn curve_through(path: [Point]) -> Curve { Sketch().with_stroke(path, 32).curve() }

fn drawn_quickly(corners: [(Int, Int)]) -> Curve {
  curve_through(corners.map(((across, down)) => point_at(across, F64(down))))
}

// The mouse reports the nearest whole pixel, every `stride` pixels across.
fn drawn_slowly(corners: [(Int, Int)], stride: Int) -> Curve {
  var path = List<Point>()
  for i in 1..corners.size {
    ((left, top), (right, bottom)) = (corners[i - 1], corners[i])
    for across in left..right by stride {
      down = F64(top) + F64((bottom - top) * (across - left)) / F64(right - left)
      path.push(point_at(across, down.round()))
    }

    path.push(point_at(right, F64(bottom)))
  }

  curve_through(path)
}

test "a gentle first hour is the same curve, whether it's three points or stairs" {
  quick = drawn_quickly([(0, 0), (144, 10), (576, 384)])
  first_hour = List.filled_by(37, i => point_at(4 * i, (F64(i) * 10.0 / 36.0).round()))
  expect curve_through(first_hour + [point_at(576, 384.0)]) == quick and quick.falls_throughout()
}

test "a slope that falls two pixels or more is possible at any speed, wherever it is" {
  set_time_limit(120s)
  stride = each(1, 4, 7)
  for width in 24..=480 by 24 {
    for fall in 2..=24 {
      at_the_start = [(0, 0), (width, fall), (576, 384)]
      in_the_middle = [(0, 0), (48, 150), (48 + width, 150 + fall), (576, 384)]
      at_the_end = [(0, 0), (576 - width, 384 - fall), (576, 384)]
      for corners in [at_the_start.list(), in_the_middle.list(), at_the_end.list()] {
        expect drawn_quickly(corners).falls_throughout()
        expect drawn_slowly(corners, stride).falls_throughout()
      }
    }
  }
}

test "a flat hour stays impossible at any speed, and so does a rise of one pixel" {
  (rise, fault) = each((0, curve.Fault.flat), (1, curve.Fault.rises))
  corners = [(0, 0), (144, 150), (288, 150 - rise), (576, 384)]
  for drawn in [drawn_quickly(corners), drawn_slowly(corners, 1), drawn_slowly(corners, 4)] {
    expect drawn.impossible_stretches() == [Stretch { from: 12, until: 24, fault }]
  }
}

test "a flat hour stays impossible when its corner is a pixel short of a step" {
  drawn = drawn_quickly([(0, 0), (144, 150), (287, 150), (576, 384)])
  expect drawn.impossible_stretches() == [Stretch { from: 12, until: 23, fault: :flat }]
}

test "a flat hour stays impossible when both of its corners are cut, or rounded" {
  corners = each(
    [(0, 0), (145, 150), (287, 150), (576, 384)].list(),
    [(0, 0), (132, 145), (144, 149), (156, 150), (276, 150), (288, 151), (576, 384)].list(),
  )

  for drawn in [drawn_quickly(corners), drawn_slowly(corners, 1)] {
    expect drawn.impossible_stretches() == [Stretch { from: 13, until: 23, fault: :flat }]
  }
}

type Start = Int where 72 <= it <= 240
type Width = Int where 72 <= it <= 240
type Depth = Int where 90 <= it <= 294
type Rounding = Int where 0 <= it <= 24

test "a flat half hour or more is marked, wherever it is and however its corners are rounded" (
  left: Start,
  width: Width,
  depth: Depth,
  rounding: Rounding,
) {
  // Each corner is a parabola that leaves the flat stretch at its end.
  (slope_in, slope_out) = (F64(depth) / F64(left), F64(384 - depth) / F64(576 - left - width))
  downs = List.filled_by(577, across => {
    F64(depth)
      - slope_in * eased(left - across, rounding)
      + slope_out * eased(across - left - width, rounding)
  })

  middle = (left + width / 2) / 12
  for reported in [downs, downs.map(down => down.round())] {
    drawn = curve_through(List.filled_by(577, across => point_at(across, reported[across])))
    expect drawn.impossible_stretches().any(it => it.covers(middle) and it.fault == :flat)
  }
}

// How far a slope of 1 has got, `distance` past a corner that takes `rounding` to turn.
fn eased(distance: Int, rounding: Int) -> F64 {
  if distance <= 0 { return 0.0 }
  if distance >= rounding { return F64(distance) - F64(rounding) / 2.0 }
  F64(distance * distance) / F64(2 * rounding)
}

// These two are the limits that README.md gives.
test "a fall of one pixel in ten minutes can't be told from a flat step" {
  corners = [(0, 0), (144, 150), (168, 151), (576, 384)]
  expect drawn_quickly(corners).falls_throughout()
  expect drawn_slowly(corners, 1).impossible_stretches()
    == [Stretch { from: 13, until: 14, fault: :flat }]
}

test "a flat stretch within a pixel of a gentle slope can't be told from that slope" {
  expect drawn_quickly([(0, 0), (48, 4), (72, 4), (120, 8), (576, 384)]).falls_throughout()
}
