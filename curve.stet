// A rising curve, drawn as straight lines between points. It's in whole numbers, so that rounding
// can't make it dip where two lines meet. Its slope is at least 1, so that rounding can't level it
// either.

pub type Coordinate = Int where -1_000_000_000 <= it <= 1_000_000_000
pub data Point { x: Coordinate, y: Coordinate }

pub type Curve { pub readonly points: List<Point> }
  where points.size >= 2 and every j in 0..points.size {
    every i in 0..j { is_steep(points[i], points[j]) }
  }

fn is_steep(left: Point, right: Point) -> Bool { 0 < right.x - left.x <= right.y - left.y }

// Returns none unless there are two points or more, in order, with a slope of at least 1 between
// them.
pub fn Curve.through(take points: List<Point>) -> Curve? {
  if points.size < 2 { return none }
  for j in 0..points.size {
    if not points[..j].all(point => is_steep(point, points[j])) { return none }
  }

  Curve { points }
}

// Returns the curve's height at x, rounded down. Past either end, the curve is level.
pub fn Curve.at(self, x: Int) -> Coordinate {
  claim @points[0].y <= result <= @points[@points.size - 1].y

  next = @points.partition_point(point => point.x <= x)
  if next == 0 { return @points[0].y }
  if next == @points.size { return @points[next - 1].y }
  between(@points[next - 1], @points[next], x)
}

fn between(left: Point, right: Point, x: Int) -> Coordinate {
  require left.x <= x < right.x, left.y <= right.y
  claim left.y <= result <= right.y

  left.y + (right.y - left.y) * (x - left.x) / (right.x - left.x)
}

pub proof fn never_falls(curve: Curve, low: Int, high: Int) {
  require low <= high
  claim curve.at(low) <= curve.at(high)
}

pub proof fn rises_between_its_ends(curve: Curve, low: Int, high: Int) {
  require curve.points[0].x <= low < high <= curve.points[curve.points.size - 1].x
  claim curve.at(low) < curve.at(high)
}
