// Slow and obvious geometry to compare with, which calls none of the program's own.
import vectors { vec2 }
import ./spline { Point, Spline }

pub fn curve(points: [(F64, F64)]) -> Spline {
  Spline { points: points.map(((x, y)) => vec2(x, y)) }
}

// Joins the corners by straight segments, whose handles sit on their ends.
pub fn polyline(corners: [(F64, F64)]) -> Spline {
  var points: List<(F64, F64)> = [corners[0]]
  for at in 1..corners.size { points.extend([corners[at - 1], corners[at], corners[at]]) }
  curve(points)
}

pub fn straight(end: F64) -> Spline { polyline([(0, 0), (end, 0)]) }

// Points on a small grid often coincide or line up, which makes cusps, folds and loops.
pub type Coordinate = Int where -8 <= it <= 8
pub data GridPoint { x: Coordinate, y: Coordinate }
pub data Scribble { points: [GridPoint; 10], segment_count: SegmentCount }
pub type SegmentCount = Int where 1 <= it <= 3

pub fn Scribble.curve(self) -> Spline {
  Spline {
    points: @points[..3 * @segment_count + 1].map(point => vec2(F64(point.x), F64(point.y))),
  }
}

// Returns points along the curve, from the Bernstein polynomials. They weigh offsets from the
// start, so that noise can't make a curve that stands still seem to move.
pub fn samples(shape: Spline, per_segment: Int = 4000) -> List<Point> {
  points = shape.points
  var found: List<Point> = [points[0]]
  for at in 0..points.size - 1 by 3 {
    for step in 1..=per_segment {
      t = F64(step) / F64(per_segment)
      s = 1 - t
      offset = (points[at + 1] - points[at]) * (3 * s * s * t)
        + (points[at + 2] - points[at]) * (3 * s * t * t)
        + (points[at + 3] - points[at]) * (t * t * t)
      found.push(points[at] + offset)
    }
  }

  found
}

pub fn length(shape: Spline) -> F64 {
  points = samples(shape)
  var sum = 0.0
  for at in 1..points.size { sum += (points[at] - points[at - 1]).length() }
  sum
}

pub fn total_length(pieces: [Spline]) -> F64 {
  var sum = 0.0
  for piece in pieces { sum += length(piece) }
  sum
}

// Walks along the samples. If the curve ends first, this is its end.
pub fn point_along(shape: Spline, distance: F64) -> Point {
  points = samples(shape)
  var left = distance
  for at in 1..points.size {
    step = points[at] - points[at - 1]
    if left < step.length() { return points[at - 1] + step * (left / step.length()) }
    left -= step.length()
  }

  points[points.size - 1]
}

// This may miss a small loop. Long chords can also cut across a near miss, so short ones confirm
// it.
pub fn crosses(shape: Spline) -> Bool {
  [150, 10_000].all(per_segment => chords_cross(samples(shape, per_segment), _ => true))
}

// This looks closely, in one place.
pub fn crosses_near(shape: Spline, place: Point) -> Bool {
  chords_cross(samples(shape, 50_000), point => (point - place).length() < 0.002)
}

// Returns whether the curve turns back there to within half a degree, or all but stops, as it does
// in a hairpin that's too tight to tell from a cusp.
pub fn folds_near(shape: Spline, place: Point) -> Bool {
  // Beside a short handle, even these chords misjudge a corner, so the handles are asked first.
  for at in 3..shape.points.size - 1 by 3 {
    corner = shape.points[at]
    (back, on) = (shape.points[at - 1] - corner, shape.points[at + 1] - corner)
    is_fold = back.dot(on) > 0 and back.cross(on).abs().atan2(back.dot(on)).to_degrees() < 0.5
    if is_fold and (corner - place).length() < 0.002 { return true }
  }

  points = samples(shape, 50_000)
  for at in 1..points.size - 1 {
    (back, on) = (points[at - 1] - points[at], points[at + 1] - points[at])
    angle = back.cross(on).abs().atan2(back.dot(on))
    is_fold = angle.to_degrees() < 0.5 or on.length() * 50_000 < 0.01
    if is_fold and (points[at] - place).length() < 0.002 { return true }
  }

  false
}

pub fn line_crosses(corners: [Point]) -> Bool { chords_cross(corners, _ => true) }

// Tries every pair of the chords that end at a chosen point.
fn chords_cross(points: [Point], is_chosen: fn(Point) -> Bool) -> Bool {
  var ends = List<Int>()
  for one in 1..points.size {
    if not is_chosen(points[one]) { continue }
    for other in ends {
      (a, b, c, d) = (points[one - 1], points[one], points[other - 1], points[other])
      if other < one - 1 and straddles(a, b, c, d) and straddles(c, d, a, b) { return true }
    }

    ends.push(one)
  }

  false
}

// Returns whether c and d are on opposite sides of the line through a and b.
fn straddles(a: Point, b: Point, c: Point, d: Point) -> Bool {
  (b - a).cross(c - a) * (b - a).cross(d - a) < 0
}

// The curve is closed by the line between its ends. A ray from inside crosses that an odd number of
// times.
pub fn encloses(shape: Spline, point: Point) -> Bool {
  outline = samples(shape, 100) + [shape.points[0]]
  far_away = point + vec2(1e6, 123.456)
  var is_inside = false
  for at in 1..outline.size {
    (a, b) = (outline[at - 1], outline[at])
    if straddles(a, b, point, far_away) and straddles(point, far_away, a, b) {
      is_inside = not is_inside
    }
  }

  is_inside
}

pub fn height(shape: Spline) -> F64 {
  start = shape.points[0]
  line = shape.points[shape.points.size - 1] - start
  var highest = 0.0
  for point in samples(shape) {
    highest = max(highest, line.cross(point - start).abs() / line.length())
  }

  highest
}

// Turns the shape so that its ends are on the x axis, and scales y.
pub fn at_height(shape: Spline, wanted: F64) -> Spline {
  start = shape.points[0]
  line = shape.points[shape.points.size - 1] - start
  factor = wanted / height(shape)
  Spline {
    points: shape.points.map(
      point => vec2(line.dot(point - start), line.cross(point - start) * factor) / line.length()
    ),
  }
}

// Scales each point's distance from the line between the ends, and leaves the shape where it is.
pub fn stretched_to(shape: Spline, wanted: F64) -> Spline {
  start = shape.points[0]
  line = shape.points[shape.points.size - 1] - start
  factor = wanted / height(shape)
  Spline {
    points: shape.points.map(point => {
      foot = start + line * (line.dot(point - start) / line.dot(line))
      foot + (point - foot) * factor
    }),
  }
}

// Returns how far the point is from the nearest of the chords that join `corners`.
pub fn distance(corners: [Point], point: Point) -> F64 {
  var least = (point - corners[0]).length()
  for at in 1..corners.size {
    (a, b) = (corners[at - 1], corners[at])
    is_beside = (point - a).dot(b - a) > 0 and (point - b).dot(a - b) > 0
    away = if is_beside {
      (b - a).cross(point - a).abs() / (b - a).length()
    } else {
      (point - b).length()
    }

    least = min(least, away)
  }

  least
}

// Tries a cutting line's corners and the middle of each edge, in millimeters.
pub fn keeps_allowance(line: [Point], seam: Spline, allowance: F64) -> Bool {
  seam_points = samples(seam, 100)
  var tried = copy line
  for at in 1..line.size { tried.push((line[at - 1] + line[at]) / 2) }

  not line_crosses(line) and tried.all(point => {
    away = distance(seam_points, point)
    away > 0 and (away - allowance).abs() <= 0.1
  })
}
