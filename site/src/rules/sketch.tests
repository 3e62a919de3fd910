import ./samples { diagonal }

fn path(corners: [(Int, Int)]) -> List<Point> {
  corners.map(((time, level)) => Point { time, level })
}

fn stroked(points: [Point]) -> Sketch { Sketch().with_stroke(points, 32) }

fn levels_at(sketch: Sketch, steps: [Int]) -> List<Int> {
  steps.map(step => sketch.curve().levels[step])
}

test "a blank sketch is a straight line from full to empty" {
  expect Sketch().is_blank() and Sketch().curve() == diagonal()
}

test "a tap places one point where it ends, and straight lines join that to the ends" {
  sketch = stroked(path([(3700, 5000), (3790, 6000)]))
  expect levels_at(sketch, [6, 12, 30]) == [9000, 6000, 3000]
  expect sketch.has(12) and not sketch.has(13) and not sketch.is_blank()
}

test "a tap on an end, or off the grid, places nothing" {
  tap = each((100, 11_990), (14_300, 10), (3600, -500), (3600, 12_500), (-900, 6000))
  expect stroked(path([tap])).is_blank()
}

test "a stroke sets each step that it passes, whichever way it goes" {
  forward = stroked(path([(450, 9000), (1350, 6000)]))
  expect levels_at(forward, [2, 3, 4]) == [8500, 7500, 6500]
  expect not forward.has(1) and not forward.has(5)
  expect stroked(path([(1350, 6000), (450, 9000)])) == forward
}

test "going back over a stroke replaces it" {
  sketch = stroked(path([(600, 9000), (1500, 6000), (900, 4000)]))
  expect levels_at(sketch, [2, 3, 4, 5]) == [9000, 4000, 5000, 6000]
}

test "a stroke that leaves the chart keeps its slope, and can't move the ends" {
  sketch = stroked(path([(-600, 14_000), (20_400, -7000)]))
  expect levels_at(sketch, [0, 4, 5, 44, 45, 48]) == [12_000, 12_000, 11_900, 200, 0, 0]
}

type Pieces = Int where 1 <= it <= 6

// Each corner is a multiple of 60, so that the points in between are exactly on the line.
test "a stroke is the same however many points report it" (corners: [(u8, u8, Pieces)]) {
  var quick = List<Point>(), slow = List<Point>()
  for (x, y, pieces) in corners {
    corner = Point { time: (Int(x) - 5) * 60, level: (Int(y) - 20) * 60 }
    if quick.last() is some(last) {
      for piece in 1..pieces {
        time = last.time + (corner.time - last.time) * piece / pieces
        slow.push(Point { time, level: last.level + (corner.level - last.level) * piece / pieces })
      }
    }

    quick.push(corner)
    slow.push(corner)
  }

  expect stroked(slow) == stroked(quick)
}

test "smoothing mends a small wobble, and leaves a straight line alone" {
  var sketch = stroked(path([(2700, 9750), (3000, 9750), (3300, 9250)]))
  expect not sketch.curve().falls_throughout()
  sketch.smooth()
  expect sketch.curve() == diagonal(except: [(9, 9812), (10, 9625), (11, 9312)])
}

test "one smoothing mends a flat step or a small rise at any time of the morning" {
  for step in 0..step_count {
    for rise in [0, 100] {
      var sketch = Sketch()
      level = if step == step_count - 1 { 0 } else { 12_000 - 250 * step }
      sketch.place(step, level)
      sketch.place(step + 1, level + rise)
      expect sketch.curve().impossible_stretches().map(it => it.from) == [step]
      sketch.smooth()
      expect sketch.curve().falls_throughout()
    }
  }
}
