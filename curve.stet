// A curve that never falls, drawn as straight lines between points. It's in whole numbers, so that
// rounding can't make it dip where two lines meet.

pub type Coordinate = Int where -1_000_000_000 <= it <= 1_000_000_000
pub data Point { x: Coordinate, y: Coordinate }

pub type Curve { pub readonly points: List<Point> }
  where points.size >= 2 and every j in 0..points.size {
    every i in 0..j { points[i].x < points[j].x and points[i].y <= points[j].y }
  }

// Returns none unless there are two points or more, in order, and none is lower than the one
// before.
pub fn Curve.through(take points: List<Point>) -> Curve? {
  if points.size < 2 { return none }
  for j in 0..points.size {
    if not points[..j].all(point => point.x < points[j].x and point.y <= points[j].y) {
      return none
    }
  }

  Curve { points }
}

// Returns the curve's height at x, rounded down. Past either end, the curve is level.
pub fn Curve.at(self, x: Int) -> Coordinate {
  claim @points[0].y <= result <= @points[@points.size - 1].y

  next = @points.partition_point(point => point.x <= x)
  if next == 0 { return @points[0].y }
  if next == @points.size { return @points[next - 1].y }
  between(@points[next - 1], @points[next], x)
}

fn between(left: Point, right: Point, x: Int) -> Coordinate {
  require left.x <= x < right.x, left.y <= right.y
  claim left.y <= result <= right.y

  left.y + (right.y - left.y) * (x - left.x) / (right.x - left.x)
}

pub proof fn never_falls(curve: Curve, low: Int, high: Int) {
  require low <= high
  claim curve.at(low) <= curve.at(high)
}
