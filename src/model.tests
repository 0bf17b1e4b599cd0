// Slow and obvious geometry to compare with, which calls none of the program's own.
import vectors { vec2 }
import ./spline { Point, Spline }

pub fn curve(points: [(F64, F64)]) -> Spline {
  Spline { points: points.map(((x, y)) => vec2(x, y)) }
}

// Points on a small grid often coincide or line up, which makes cusps, folds and loops.
pub type Coordinate = Int where -8 <= it <= 8
pub data GridPoint { x: Coordinate, y: Coordinate }
pub data Scribble { points: [GridPoint; 10], segment_count: SegmentCount }
pub type SegmentCount = Int where 1 <= it <= 3

pub fn Scribble.curve(self) -> Spline {
  Spline {
    points: @points[..3 * @segment_count + 1].map(point => vec2(F64(point.x), F64(point.y))),
  }
}

// Returns points along the curve, from the Bernstein polynomials. They weigh offsets from the
// start, so that rounding can't make a curve that stands still seem to move.
pub fn samples(shape: Spline, per_segment: Int = 4000) -> List<Point> {
  points = shape.points
  var found: List<Point> = [points[0]]
  for at in 0..points.size - 1 by 3 {
    for step in 1..=per_segment {
      t = F64(step) / F64(per_segment)
      s = 1 - t
      offset = (points[at + 1] - points[at]) * (3 * s * s * t)
        + (points[at + 2] - points[at]) * (3 * s * t * t)
        + (points[at + 3] - points[at]) * (t * t * t)
      found.push(points[at] + offset)
    }
  }

  found
}

pub fn length(shape: Spline) -> F64 {
  points = samples(shape)
  var sum = 0.0
  for at in 1..points.size { sum += (points[at] - points[at - 1]).length() }
  sum
}

// Walks along the samples. If the curve ends first, this is its end.
pub fn point_along(shape: Spline, distance: F64) -> Point {
  points = samples(shape)
  var left = distance
  for at in 1..points.size {
    step = points[at] - points[at - 1]
    if left < step.length() { return points[at - 1] + step * (left / step.length()) }
    left -= step.length()
  }

  points[points.size - 1]
}
