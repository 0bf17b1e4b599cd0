// Lines that are made of straight edges. They stand in for curves where distances are needed.
import ./spline { Point, Segment, Spline }

pub data Edge { start: Point, end: Point }
pub data Polyline { points: List<Point> } where points.size >= 2

pub fn Edge.length(self) -> F64 { (@end - @start).length() }
pub fn Edge.heading(self) -> Point { (@end - @start).normalize_or_zero() }

pub fn Edge.nearest_to(self, point: Point) -> Point {
  step = @end - @start
  reach = (point - @start).dot(step)
  if reach <= 0 { return @start }
  if reach >= step.length_squared() { return @end }

  @start + step * (reach / step.length_squared())
}

pub fn Edge.distance_to(self, point: Point) -> F64 { (point - @nearest_to(point)).length() }

pub fn Polyline.edge_count(self) -> Size { @points.size - 1 }
pub fn Polyline.edge(self, index: Int) -> Edge { @chord(index, index + 1) }

pub fn Polyline.chord(self, from: Int, to: Int) -> Edge {
  Edge { start: @points[from], end: @points[to] }
}

pub fn Polyline.reversed(self) -> Polyline { Polyline { points: @points.reversed() } }

// Returns the index of the point whose y is greatest.
pub fn Polyline.highest(self) -> Int {
  @points.find_max_by(point => point.y) else panic("a polyline has points")
}

// Returns the point that's farthest from a chord, of those that it spans, and how far that is.
pub fn Polyline.bulge(self, from: Int, to: Int) -> (Int, F64) {
  chord = @chord(from, to)
  var farthest = from, greatest = 0.0
  for index in from + 1..to {
    distance = chord.distance_to(@points[index])
    if distance > greatest {
      farthest = index
      greatest = distance
    }
  }

  (farthest, greatest)
}

// Leaves out points, but keeps both ends and moves the line by no more than `within`.
pub fn Polyline.simplified(self, within: F64) -> Polyline {
  var kept: List<Point> = [@points[0]], from = 0
  var stops: List<Int> = [@edge_count()]
  while stops.pop() is some(to) {
    (farthest, distance) = @bulge(from, to)
    if distance > within {
      stops.extend([to, farthest])
    } else {
      kept.push(@points[to])
      from = to
    }
  }

  Polyline { points: kept }
}

// Returns a line through points of the curve, which is nowhere more than `within` from it.
pub fn following(curve: Spline, within: F64) -> Polyline {
  var points: List<Point> = [curve.start()]
  for segment in curve.segments() { add_chords(edit points, segment, within / 2) }

  Polyline { points }.simplified(within / 2)
}

fn add_chords(edit points: List<Point>, segment: Segment, within: F64) {
  chord = Edge { start: segment.start, end: segment.end }
  if segment.points().any(point => chord.distance_to(point) > within) {
    (first, second) = segment.halves()
    add_chords(edit points, first, within)
    add_chords(edit points, second, within)
  } else {
    points.push(segment.end)
  }
}
